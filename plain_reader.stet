// The plain reader that the claims are stated against. None of this is compiled.

part of scoring_log

// The state that `events` lead to from `start`, when they're taken one at a time.
spec fn state_after(tables: [StateMap; 256], start: State, events: [u8]) -> State {
  last = events.last() else return start
  tables[last][state_after(tables, start, events[..events.size - 1])]
}

// Reading can stop at any point, and carry on from the state that it has reached.
proof fn resumes_at(tables: [StateMap; 256], start: State, events: [u8], cut: Int) {
  require 0 <= cut <= events.size

  claim state_after(tables, start, events)
    == state_after(tables, state_after(tables, start, events[..cut]), events[cut..])

  if cut < events.size { resumes_at(tables, start, events[..events.size - 1], cut) }
}

// `map` has the plain reader's end for every start.
spec fn is_map_of(tables: [StateMap; 256], map: StateMap, events: [u8]) -> Bool {
  every start in 0..max_states { map[start] == state_after(tables, State(start), events) }
}

// The state after the first `count` events of a log.
spec fn Rules.state_at(self, log: [u8], count: Int) -> State {
  state_after(@tables, @start, log[..count.clamp(0, log.size)])
}

// `bad` is the first event to take the plain reader from `entry` to the broken state, if `offset`
// events come before these. It's the first because no event leads out of that state.
spec fn Rules.breaks_at(self, entry: State, events: [u8], offset: Int, bad: Violation) -> Bool {
  0 <= bad.position - offset < events.size
    and bad.event == events[bad.position - offset]
    and bad.state == state_after(@tables, entry, events[..bad.position - offset])
    and bad.state != @broken
    and @tables[bad.event][bad.state] == @broken
}

// The plain reader's verdict on `events`, if they're entered in `entry`.
spec fn Rules.is_verdict_from(self, entry: State, events: [u8], verdict: Verdict) -> Bool {
  match verdict {
    :possible(state) => state == state_after(@tables, entry, events) and state != @broken
    :impossible(violation) => @breaks_at(entry, events, 0, violation)
  }
}

// This is the same event as `bad`, as it's placed when `count` more come before it.
spec fn Violation.is_after(self, bad: Violation, count: Int) -> Bool {
  @position == count + bad.position and @event == bad.event and @state == bad.state
}

// A reader that isn't broken now never was.
proof fn never_was_broken(rules: Rules, log: [u8], count: Int) {
  require 0 <= count <= log.size, rules.state_at(log, count) != rules.broken

  claim every earlier in 0..=count { rules.state_at(log, earlier) != rules.broken }

  if count > 0 { never_was_broken(rules, log, count - 1) }
}

// Nothing that comes after an impossible event makes a log good again.
proof fn stays_broken(rules: Rules, events: [u8]) {
  claim state_after(rules.tables, rules.broken, events) == rules.broken
}

// An impossible event leaves the plain reader broken at the end.
proof fn ends_broken(rules: Rules, entry: State, events: [u8], offset: Int, bad: Violation) {
  require rules.breaks_at(entry, events, offset, bad)

  claim state_after(rules.tables, entry, events) == rules.broken
}

// Only one event breaks a log, however many events are said to come before the log.
proof fn breaks_once(
  rules: Rules,
  log: [u8],
  offset: Int,
  bad: Violation,
  other_offset: Int,
  other: Violation,
) {
  require rules.breaks_at(rules.start, log, offset, bad)
  require rules.breaks_at(rules.start, log, other_offset, other)

  claim other.is_after(bad, other_offset - offset)

  // The reader isn't broken before either event, and is broken just after it.
  never_was_broken(rules, log, bad.position - offset)
  never_was_broken(rules, log, other.position - other_offset)
  prove rules.state_at(log, bad.position - offset + 1) == rules.broken
  prove rules.state_at(log, other.position - other_offset + 1) == rules.broken
}
