// The plain reader that the claims are stated against. None of this is compiled.

part of scoring_log

// The state that `events` lead to from `start`, when they're taken one at a time.
spec fn state_after(tables: [StateMap; 256], start: State, events: [u8]) -> State {
  last = events.last() else return start
  tables[last][state_after(tables, start, events[..events.size - 1])]
}

// Reading can stop at any point, and carry on from the state that it has reached.
proof fn resumes_at(tables: [StateMap; 256], start: State, events: [u8], cut: Int) {
  require 0 <= cut <= events.size

  claim state_after(tables, start, events)
    == state_after(tables, state_after(tables, start, events[..cut]), events[cut..])

  if cut < events.size { resumes_at(tables, start, events[..events.size - 1], cut) }
}

// `map` has the plain reader's end for every start.
spec fn is_map_of(tables: [StateMap; 256], map: StateMap, events: [u8]) -> Bool {
  every start in 0..max_states { map[start] == state_after(tables, State(start), events) }
}

// The state after the first `count` events of a log.
spec fn Rules.state_at(self, log: [u8], count: Int) -> State {
  state_after(@tables, @start, log[..count.clamp(0, log.size)])
}

// The plain reader's verdict: it stops at the first event that takes it to the broken state.
spec fn Rules.is_verdict(self, log: [u8], verdict: Verdict) -> Bool {
  match verdict {
    :possible(state) => state == @state_at(log, log.size)
      and every count in 0..=log.size { @state_at(log, count) != @broken }
    :impossible(violation) => violation.position < log.size
      and violation.event == log[violation.position]
      and violation.state == @state_at(log, violation.position)
      and @state_at(log, violation.position + 1) == @broken
      and every count in 0..=violation.position { @state_at(log, count) != @broken }
  }
}

// A reader that isn't broken now never was.
proof fn never_was_broken(rules: Rules, log: [u8], count: Int) {
  require 0 <= count <= log.size, rules.state_at(log, count) != rules.broken

  claim every earlier in 0..=count { rules.state_at(log, earlier) != rules.broken }

  if count > 0 { never_was_broken(rules, log, count - 1) }
}

// Nothing that comes after an impossible event makes a log good again.
proof fn stays_broken(rules: Rules, events: [u8]) {
  claim state_after(rules.tables, rules.broken, events) == rules.broken
}
