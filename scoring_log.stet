// Finds impossible events in long scoring logs, such as a goal after the final whistle.
//
// Declare a sport with `Rules.new`, and pass a log with one byte for each event to `check`. For a
// log that comes in pieces, `summarize` each piece, `join` the summaries, and `locate` the event.

pub module

import parallel

part plain_reader, rules, state_maps, summaries

// Large enough that starting a chunk costs next to nothing, and small enough that a second pass
// through one takes under a millisecond.
const chunk_size = 256 * 1024

// Either the final state of a log that breaks no rule, or the earliest impossible event of a log
// that does. The final state of such a log is always the broken one.
pub type Verdict = possible(State) | impossible(Violation)

// Checks a whole log, on all cores.
pub fn Rules.check(self, log: [u8]) -> Verdict {
  chunk_count = log.size.ceil_div(chunk_size)
  @check_chunks(log, List.filled_by(chunk_count + 1, at => min(at * chunk_size, log.size)))
}

// Checks a log whose chunk number `k` runs from `bounds[k]` to `bounds[k + 1]`.
fn Rules.check_chunks(self, log: [u8], bounds: [Int]) -> Verdict {
  summaries = parallel.filled_by(bounds.size - 1, k => @summarize(log[bounds[k]..bounds[k + 1]]))
  match @join(summaries) {
    :possible(state) => :possible(state)
    :impossible_in(bad) => {
      chunk = log[bounds[bad.index]..bounds[bad.index + 1]]
      :impossible(@locate(bad, chunk) catch _ { panic("a chunk disagrees with its own summary") })
    }
  }
}
