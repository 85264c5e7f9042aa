// The plain reader that the claims are stated against. None of this is compiled.

part of scoring_log

// The state that `events` lead to from `start`, when they're taken one at a time.
spec fn state_after(tables: [StateMap; 256], start: State, events: [u8]) -> State {
  last = events.last() else return start
  tables[last][state_after(tables, start, events[..events.size - 1])]
}

// Reading can stop at any point, and carry on from the state that it has reached.
proof fn resumes_at(tables: [StateMap; 256], start: State, events: [u8], cut: Int) {
  require 0 <= cut <= events.size

  claim state_after(tables, start, events)
    == state_after(tables, state_after(tables, start, events[..cut]), events[cut..])

  if cut < events.size { resumes_at(tables, start, events[..events.size - 1], cut) }
}

// `map` has the plain reader's end for every start.
spec fn is_map_of(tables: [StateMap; 256], map: StateMap, events: [u8]) -> Bool {
  every start in 0..max_states { map[start] == state_after(tables, State(start), events) }
}
