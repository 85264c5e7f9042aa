// Stopping an audit after enough bad games.

part of scoring_log

pub data ZeroLimit {}

ZeroLimit is Shown {
  fn text(self) -> Text { "an audit's limit has to be at least 1" }
}

// Returns the same auditor, except that it stops at a log's first `limit` bad games.
pub fn Auditor.with_limit(self, limit: Size) -> Auditor fails ZeroLimit {
  claim succeeds == (limit > 0)
  claim if succeeds { result == Auditor { ..self, limit } }
  claim never panics
  claim terminates

  if limit == 0 { fail ZeroLimit {} }
  Auditor { ..self, limit }
}

fn Auditor.is_enough(self, bad_count: Size) -> Bool { @limit is some(limit) and bad_count >= limit }

// The parts that are read together can't see each other's bad games, so each may find a whole
// limit's worth. This many still keep the cores evenly busy.
const parts_per_batch = 64

// How many events to read between one look at the limit and the next.
fn Auditor.batch_size(self) -> Size {
  if @limit is none { Size.largest() } else { parts_per_batch * audit_part_size }
}

// Audits a whole log, `size` events at a time, and stops after a batch that brings enough bad
// games. Unlike a piece, a log is known to begin with a game, so that game counts too.
fn Auditor.audit_in_batches(self, log: [u8], size: Size) -> Report {
  require size > 0
  claim @is_audit(log, result)
  claim never panics

  var tally = @new_tally(), at: Size = 0
  while at < log.size and not @is_enough(tally.report.bad_games.size) {
    // `tally` covers the batches before `at`, unless it stopped in the last one.
    invariant at <= log.size and @has_tallied(log[..at], tally) and tally.fits()
    decreases log.size - at

    batch = log[at..].first_items(size)
    @extend(edit tally, @read_in_parts(batch, audit_part_size))
    at += batch.size
  }

  @finish(tally)
}

// Audits a piece in the same way.
fn Auditor.read_in_batches(self, events: [u8], size: Size) -> Stretch {
  require size > 0
  claim @has_read(events, result)
  claim never panics

  var at = min(size, events.size)
  var whole = @read_in_parts(events[..at], audit_part_size)
  while at < events.size and not @is_enough(whole.bad_count()) {
    // `whole` covers the batches before `at`, unless it stopped in the last one.
    invariant at <= events.size and @has_read(events[..at], whole)
    decreases events.size - at

    batch = events[at..].first_items(size)
    stretch = @read_in_parts(batch, audit_part_size)
    prove @are_stretches(events[..at + stretch.size()], whole, stretch)
    @merge(edit whole, stretch)
    at += batch.size
  }

  whole
}

// Returns the report on a log. The tally covers all of it, or else enough bad games.
fn Auditor.finish(self, take tally: Tally) -> Report {
  proved require tally.size() <= Size.largest(), tally.fits()
  claim every log: [u8] {
    if @has_tallied(log, old tally) { @is_audit(log, result) }
  }

  claim never panics

  spec given = tally
  if not @is_enough(tally.report.bad_games.size) { @end_game(edit tally) }

  spec all = tally.report
  spec covered = tally.reported_size
  var bad_games = take tally.report.bad_games
  if @limit is some(limit) and bad_games.size >= limit {
    // What's left is the report on the log up to the end of the last game that's kept.
    prove every log: [u8] {
      if @has_tallied(log, given) {
        @boundary.is_between_games(log, bad_games[limit - 1].end())
          and @lists(
            log[..bad_games[limit - 1].end()],
            bad_games[limit - 1].number,
            bad_games[..limit],
          )
      }
    } by {
      lists_first_games(self, log[..covered], all.game_count, all.bad_games, limit)
    }

    bad_games.truncate(limit)
    return Report { game_count: bad_games[limit - 1].number, bad_games, is_limit_reached: true }
  }

  Report { game_count: tally.report.game_count, bad_games }
}
