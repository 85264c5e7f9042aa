// Maps from state to state, and the vector loop that takes one event with each shuffle. It runs
// short chunks, and sports whose events don't fit the slots. All others are run by pairs.stet.

part of scoring_log

// For each state, the state that it leads to.
type StateMap = [State; max_states]

const unchanged: StateMap = [0, 1, 2, 3, 4, 5, 6, 7, 8, 9, 10, 11, 12, 13, 14, 15]

// Each lookup has to wait for the one before it, so a chunk is run as several stripes, side by
// side. On x86-64, six were faster than two, four or eight.
const stripe_count = 6

// Returns the map that applies `first` and then `second`. In a `simd fn`, it's one byte shuffle.
inline fn compose(first: StateMap, second: StateMap) -> StateMap {
  claim every state in 0..max_states { result[state] == second[first[state]] }

  var both = unchanged
  for state in 0..max_states {
    // This is just `second[first[state]]`, since a state is under 16. The test and the mask spell
    // out what x86's shuffle does with other bytes. Without them the compiler adds a mask of its
    // own to each shuffle, and a chunk takes 40% longer.
    both[state] = if first[state] >= 128 { 0 } else { second[first[state] & 15] }
  }

  both
}

// Returns the state that `events` lead to from each state. An event picks its table, and one
// lookup advances every state.
simd fn run_from_every_state(tables: [StateMap; 256], events: [u8]) -> StateMap {
  claim is_map_of(tables, result, events)

  stripe_size = events.size / stripe_count
  var stripes = [unchanged; stripe_count]
  for at in 0..stripe_size {
    invariant every stripe in 0..stripe_count {
      is_map_of(tables, stripes[stripe], events[stripe * stripe_size..stripe * stripe_size + at])
    }

    for stripe in 0..stripe_count {
      stripes[stripe] = compose(stripes[stripe], tables[events[stripe * stripe_size + at]])
    }
  }

  var ends = unchanged
  for stripe in 0..stripe_count {
    // `ends` covers the stripes before this one.
    invariant is_map_of(tables, ends, events[..stripe * stripe_size])

    proof maps_compose(
      tables,
      ends,
      stripes[stripe],
      events,
      0,
      stripe * stripe_size,
      (stripe + 1) * stripe_size,
    )
    ends = compose(ends, stripes[stripe])
  }

  for at in stripe_count * stripe_size..events.size { ends = compose(ends, tables[events[at]]) }

  ends
}

// The maps of two neighboring runs of events compose into the map of both.
proof fn maps_compose(
  tables: [StateMap; 256],
  first: StateMap,
  second: StateMap,
  events: [u8],
  from: Int,
  cut: Int,
  to: Int,
) {
  require 0 <= from <= cut <= to <= events.size
  require is_map_of(tables, first, events[from..cut]), is_map_of(tables, second, events[cut..to])

  claim is_map_of(tables, compose(first, second), events[from..to])
}
