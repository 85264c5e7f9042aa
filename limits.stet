// Stopping an audit after enough bad games.

part of scoring_log

pub data ZeroLimit {}

ZeroLimit is Shown {
  fn text(self) -> Text { "an audit's limit has to be at least 1" }
}

// Returns the same auditor, except that it stops at a log's first `limit` bad games.
pub fn Auditor.with_limit(self, limit: Size) -> Auditor fails ZeroLimit {
  claim succeeds == (limit > 0)
  claim if succeeds { result == Auditor { ..self, limit } }
  claim never panics
  claim terminates

  if limit == 0 { fail ZeroLimit {} }
  Auditor { ..self, limit }
}

fn Auditor.is_enough(self, bad_count: Size) -> Bool { @limit is some(limit) and bad_count >= limit }

// The parts that are read together can't see each other's bad games, so each may find a whole
// limit's worth. This many still keep the cores evenly busy.
const parts_per_batch = 64

// How many events to read between one look at the limit and the next.
fn Auditor.batch_size(self) -> Size {
  if @limit is none { Size.largest() } else { parts_per_batch * audit_part_size }
}

// Audits a whole log, `size` events at a time, and stops after a batch that brings enough bad
// games. Unlike a piece, a log is known to begin with a game, so that game counts too.
fn Auditor.audit_in_batches(self, log: [u8], size: Size) -> Report {
  require size > 0
  claim @is_audit(log, result)
  claim never panics

  var tally = @new_tally(), at: Size = 0
  while at < log.size and not @is_enough(tally.report.bad_games.size) {
    // `tally` covers the batches before `at`, unless it stopped in the last one.
    invariant at <= log.size and @has_tallied(log[..at], tally) and tally.fits()
    decreases log.size - at

    batch = log[at..].first_items(size)
    @extend(edit tally, @read_in_parts(batch, audit_part_size))
    at += batch.size
  }

  @finish(tally)
}

// About ten games of ordinary length. One core reads these while any others wait.
const sample_size = 16 * 1024

// A batch may hold a whole piece, so under a limit a piece begins with a sample of its games. But a
// piece of one part already stops as soon as it can.
fn Auditor.first_batch_size(self, piece_size: Size) -> Size {
  if @limit is none or piece_size <= audit_part_size { @batch_size() } else { sample_size }
}

// How many more events should bring enough bad games, if `read_size` events had `bad_count`.
fn Auditor.forecast(self, read_size: Size, bad_count: Size) -> i128 {
  some(limit) = @limit else return Size.largest()
  if bad_count == 0 { return Size.largest() }

  // The games that are cut off at each end weren't counted, and make about one more.
  expected = i128(read_size) * limit / (bad_count + 1)

  // It aims a quarter too far, so that it seldom falls short, and batches grow if it does.
  expected * 5 / 4 - read_size
}

// Audits a piece in the same way. After the first batch, each is as long as the bad games so far
// call for, up to `max_size`.
fn Auditor.read_in_batches(self, events: [u8], first_size: Size, max_size: Size) -> Stretch {
  require max_size > 0
  claim @has_read(events, result)
  claim never panics

  var at = min(first_size, events.size)
  var whole = @read_in_parts(events[..at], audit_part_size)
  while at < events.size and not @is_enough(whole.bad_count()) {
    // `whole` covers the batches before `at`, unless it stopped in the last one.
    invariant at <= events.size and @has_read(events[..at], whole)
    decreases events.size - at

    size = Size(@forecast(at, whole.bad_count()).clamp(1, max_size))
    batch = events[at..].first_items(size)
    stretch = @read_in_parts(batch, audit_part_size)
    prove @are_stretches(events[..at + stretch.size()], whole, stretch)
    @merge(edit whole, stretch)
    at += batch.size
  }

  whole
}

// Returns the report on a log. The tally covers all of it, or else enough bad games.
fn Auditor.finish(self, take tally: Tally) -> Report {
  proved require tally.size() <= Size.largest(), tally.fits()
  claim every log: [u8] {
    if @has_tallied(log, old tally) { @is_audit(log, result) }
  }

  claim never panics

  spec given = tally
  if not @is_enough(tally.report.bad_games.size) { @end_game(edit tally) }

  spec all = tally.report
  spec covered = tally.reported_size
  var bad_games = take tally.report.bad_games
  if @limit is some(limit) and bad_games.size >= limit {
    // What's left is the report on the log up to the end of the last game that's kept.
    prove every log: [u8] {
      if @has_tallied(log, given) {
        @boundary.is_between_games(log, bad_games[limit - 1].end())
          and @lists(
            log[..bad_games[limit - 1].end()],
            bad_games[limit - 1].number,
            bad_games[..limit],
          )
      }
    } by {
      lists_first_games(self, log[..covered], all.game_count, all.bad_games, limit)
    }

    bad_games.truncate(limit)
    return Report { game_count: bad_games[limit - 1].number, bad_games, is_limit_reached: true }
  }

  Report { game_count: tally.report.game_count, bad_games }
}
