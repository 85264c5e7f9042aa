// What's proved about several of the public calls together. No caller's program holds any of this.

part of scoring_log

// Checks a log in pieces, just as README.md shows. Piece number `k` runs from `bounds[k]` to
// `bounds[k + 1]`, so the claims hold wherever the log is cut.
fn Rules.check_in_pieces(self, log: [u8], bounds: [Int]) -> Verdict fails WrongChunk {
  proved require are_bounds(bounds, log.size)
  claim succeeds and @is_verdict_from(@start, log, result)
  claim never panics
  claim terminates

  pieces = List.filled_by(bounds.size - 1, k => log[bounds[k]..bounds[k + 1]])
  summaries = pieces.map(piece => @summarize(piece))
  prove every count in 0..=summaries.size {
    summaries[..count].sum(summary => summary.size) <= log.size
  } by {
    summaries_follow_reader(self, log, bounds, summaries, count)
  }

  match @join(summaries) {
    :possible(state) => {
      proof summaries_follow_reader(self, log, bounds, summaries, summaries.size)
      :possible(state)
    }
    :impossible_in(bad) => {
      proof summaries_follow_reader(self, log, bounds, summaries, bad.index)
      violation = @locate(bad, pieces[bad.index])
      proof resumes_at(@tables, @start, log[..violation.position], bad.offset)
      :impossible(violation)
    }
  }
}

// Merging the summaries of two neighboring pieces gives the summary of both, so it can't change a
// verdict.
pub proof fn merging_undoes_a_cut(rules: Rules, log: [u8], cut: Size) {
  require cut <= log.size

  claim rules.summarize(log[..cut]).then(rules.summarize(log[cut..])) == rules.summarize(log)

  prove every start: State {
    state_after(rules.tables, start, log)
      == state_after(rules.tables, state_after(rules.tables, start, log[..cut]), log[cut..])
  }
}

// The earliest impossible event is the one reported: the plain reader is never broken before it,
// nor anywhere in a log that's possible.
pub proof fn no_impossible_event_is_passed_over(rules: Rules, log: [u8]) {
  spec good_size = if rules.check(log) is :impossible(found) { found.position } else { log.size }
  claim every count in 0..=good_size { rules.state_at(log, count) != rules.broken }

  never_was_broken(rules, log, good_size)
}

// Nothing that's added to a bad log makes it good, or changes which event is reported.
pub proof fn a_bad_log_stays_bad(rules: Rules, log: [u8], size: Size) {
  require size <= log.size

  claim if rules.check(log[..size]) is :impossible(_) {
    rules.check(log) == rules.check(log[..size])
  }

  verdict_of_prefix(rules, log, size, rules.check(log), rules.check(log[..size]))
}

// The right event is blamed: a log is good up to the event that's reported, and bad with it.
pub proof fn the_right_event_is_blamed(rules: Rules, log: [u8]) {
  claim if rules.check(log) is :impossible(found) {
    rules.check(log[..found.position]) == :possible(found.state)
      and rules.check(log[..found.position + 1]) == :impossible(found)
  }

  if rules.check(log) is :impossible(found) {
    at = found.position
    verdict_of_prefix(rules, log, at, rules.check(log), rules.check(log[..at]))

    // The same goes for the log that ends with that event.
    verdict_of_prefix(rules, log, at + 1, rules.check(log), rules.check(log[..at + 1]))
  }
}

// The verdict on a log decides the verdict on its first `size` events.
proof fn verdict_of_prefix(rules: Rules, log: [u8], size: Int, whole: Verdict, prefix: Verdict) {
  require 0 <= size <= log.size, rules.is_verdict_from(rules.start, log, whole)
  require rules.is_verdict_from(rules.start, log[..size], prefix)

  claim if whole is :impossible(found) and found.position < size {
    prefix == whole
  } else {
    prefix == :possible(rules.state_at(log, size))
  }

  never_was_broken(rules, log, if whole is :impossible(found) { found.position } else { log.size })
  if whole is :impossible(found) and found.position < size {
    ends_broken(rules, rules.start, log[..size], 0, found)
  }

  if prefix is :impossible(bad) {
    ends_broken(rules, rules.start, log[..size], 0, bad)
    if whole is :impossible(found) { breaks_once(rules, log, 0, bad, 0, found) }
  }
}
