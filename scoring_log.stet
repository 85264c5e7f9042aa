// Finds impossible events in long scoring logs, such as a goal after the final whistle.
//
// Declare a sport with `Rules.new`, and pass a log with one byte for each event to `check`. For a
// log that comes in pieces, `summarize` each piece, `join` the summaries, and `locate` the event.
// To list every bad game instead, make an `Auditor`, and `audit` the log.
//
// A piece is what a caller cuts from a log. A chunk is what one `Summary` covers, so it's either a
// piece or a slice that `check` cuts for itself. `check` takes its chunks a batch at a time, and
// can stop after each batch. A large chunk is cut into parts, for the cores to share. An audit has
// no chunks, and audits.stet says how its batches, parts and runs relate.

pub module

import parallel
import sha256

part audit_laws
part auditor
part audits
part batches
part coverage
part good_runs
part laws
part limits
part pair_proofs
part pairs
part pieces
part plain_auditor
part plain_reader
part rules
part settings
part slots
part state_maps
part stretch_proofs
part stretches
part summaries
part whole_games

// Large enough that starting a chunk costs next to nothing, and small enough that the cores finish
// a batch at nearly the same time.
const chunk_size = 64 * 1024
const chunks_per_batch = 512

// Either the final state of a log that breaks no rule, or the earliest impossible event of a log
// that does. The final state of such a log is always the broken one.
pub type Verdict = possible(State) | impossible(Violation)

// Checks a whole log, on all cores.
pub fn Rules.check(self, log: [u8]) -> Verdict {
  claim @is_verdict_from(@start, log, result)
  claim never panics
  claim terminates

  // A short log, such as one game, needs no threads and no lists, unless it turns out to be bad.
  if log.size <= max_unshared_size {
    end = @map_of(log)[@start]
    if end != @broken { return :possible(end) }
  }

  chunk_count = log.size.ceil_div(chunk_size)
  bounds =
    List.filled_by(chunk_count + 1, k => if k < chunk_count { k * chunk_size } else { log.size })
  @check_chunks(log, bounds, chunks_per_batch)
}

// Checks a log whose chunk number `k` runs from `bounds[k]` to `bounds[k + 1]`. It takes
// `batch_size` chunks at a time, and stops after a batch that breaks a rule.
fn Rules.check_chunks(self, log: [u8], bounds: [Int], batch_size: Size) -> Verdict {
  require batch_size > 0
  proved require are_bounds(bounds, log.size)
  claim @is_verdict_from(@start, log, result)
  claim never panics

  var state = @start
  for first in 0..bounds.size - 1 by batch_size {
    // `state` covers the batches before this one, none of which broke a rule.
    invariant state == @state_at(log, bounds[min(first, bounds.size - 1)]) and state != @broken

    batch = bounds[first..].first_items(batch_size + 1)
    summaries = parallel.filled_by(batch.size - 1, k => @summarize(log[batch[k]..batch[k + 1]]))
    prove are_summaries(self, log, batch, summaries)
    prove every count in 0..=summaries.size {
      summaries[..count].sum(summary => summary.size) <= log.size
    } by {
      summaries_follow_reader(self, log, batch, summaries, count)
    }

    match @join_from(state, summaries) {
      :possible(end) => {
        proof summaries_follow_reader(self, log, batch, summaries, summaries.size)
        state = end
      }
      :impossible_in(bad) => {
        chunk = log[batch[bad.index]..batch[bad.index + 1]]
        proof summaries_follow_reader(self, log, batch, summaries, bad.index)
        found = @locate(bad, chunk) catch _ { panic("a chunk disagrees with its own summary") }
        proof resumes_at(@tables, @start, log[..batch[0] + found.position], batch[bad.index])
        return :impossible(Violation { ..found, position: batch[0] + found.position })
      }
    }
  }

  :possible(state)
}

// Any way of cutting `size` events into chunks, which may be empty.
spec fn are_bounds(bounds: [Int], size: Int) -> Bool {
  bounds.size > 0
    and bounds[0] == 0
    and bounds[bounds.size - 1] == size
    and every k in 0..bounds.size - 1 { 0 <= bounds[k] <= bounds[k + 1] <= size }
}

// The summaries of some neighboring chunks, which may be just a part of the log.
spec fn are_summaries(rules: Rules, log: [u8], bounds: [Int], summaries: [Summary]) -> Bool {
  summaries.size == bounds.size - 1
    and 0 <= bounds[0] <= log.size
    and every k in 0..summaries.size {
      0 <= bounds[k] <= bounds[k + 1] <= log.size
        and summaries[k].size == bounds[k + 1] - bounds[k]
        and is_map_of(rules.tables, summaries[k].ends, log[bounds[k]..bounds[k + 1]])
    }
}

// Following the first `count` summaries leads to where the plain reader is after their chunks.
proof fn summaries_follow_reader(
  rules: Rules,
  log: [u8],
  bounds: [Int],
  summaries: [Summary],
  count: Int,
) {
  require are_summaries(rules, log, bounds, summaries), 0 <= count <= summaries.size

  claim summaries[..count].sum(summary => summary.size) == bounds[count] - bounds[0]
  claim state_through(rules.state_at(log, bounds[0]), summaries[..count])
    == rules.state_at(log, bounds[count])

  if count > 0 {
    summaries_follow_reader(rules, log, bounds, summaries, count - 1)
    resumes_at(rules.tables, rules.start, log[..bounds[count]], bounds[count - 1])
  }
}
