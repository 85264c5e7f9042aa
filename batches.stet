// Reading a log or a piece a batch at a time, so that an audit can stop at its limit.

part of scoring_log

// What's being read. A log is known to begin with a game, so that game counts toward the limit. A
// piece may begin in the middle of one.
type Source = log | piece

// Audits `events`, and stops after a batch that brings enough bad games.
fn Auditor.read_in_batches(self, events: [u8], source: Source, pace: Pace) -> Stretch {
  claim @has_read_as(source, events, result)
  claim never panics

  // A log's batches are all added to a new tally, and a piece's to its first batch.
  var at: Size = if source is :log { 0 } else { min(@batch_size(pace, 0, 0), events.size) }
  var whole = match source {
    :log => Stretch { lead: empty_lead, rest: @new_tally() }
    :piece => @read_in_parts(events[..at], audit_part_size)
  }

  while at < events.size and not @is_enough(whole.bad_count()) {
    // `whole` covers the batches before `at`, unless it stopped in the last one.
    invariant at <= events.size and @has_read_as(source, events[..at], whole) and whole.fits()
    decreases events.size - at

    batch = events[at..].first_items(@batch_size(pace, at, whole.bad_count()))
    stretch = @read_in_parts(batch, audit_part_size)
    spec both = events[..at + stretch.size()]
    prove if source is :piece { @are_stretches(both, whole, stretch) }
    prove if source is :log {
      whole.rest is some(tally) and @are_tally_and_stretch(both, tally, stretch)
    }

    @merge(edit whole, stretch)
    prove whole.size() == both.size and @has_read_as(source, both, whole)
    at += batch.size
  }

  whole
}

// The parts that are read together can't see each other's bad games, so each may find a whole
// limit's worth. This many still keep the cores evenly busy.
const parts_per_batch = 64

type BatchSize = Size where it > 0

// How long batches are under a limit. Without a sample, they're all as long as they may be. With
// one, that's the first batch, and each later one is as long as the bad games so far call for.
type Pace {
  sample_size: BatchSize? = none,
  max_size: BatchSize = parts_per_batch * audit_part_size,
}

// About ten games of ordinary length. One core reads these while any others wait.
const piece_sample_size = 16 * 1024

// A batch may hold a whole piece, so a piece begins with a sample of its games. But a piece of one
// part already stops as soon as it can.
fn Pace.for_piece(size: Size) -> Pace {
  if size <= audit_part_size { Pace {} } else { Pace { sample_size: piece_sample_size } }
}

// How many events to read before the next look at the limit, if the first `read_size` had
// `bad_count` bad games.
fn Auditor.batch_size(self, pace: Pace, read_size: Size, bad_count: Size) -> BatchSize {
  limit = @limit else return Size.largest()
  sample_size = pace.sample_size else return pace.max_size
  if read_size == 0 { return sample_size }
  if bad_count == 0 { return pace.max_size }

  // The games that are cut off at each end weren't counted, and make about one more.
  expected = i128(read_size) * limit / (bad_count + 1)

  // It aims a quarter too far, so that it seldom falls short, and batches grow if it does.
  BatchSize((expected * 5 / 4 - read_size).clamp(1, pace.max_size))
}
