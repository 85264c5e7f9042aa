// Why the loop in pairs.stet gives the plain reader's answers. None of this is compiled.
//
// The proof goes through a reader that takes one slot at a time. Following a step's places leads to
// where that reader gets to, and it's the plain reader unless an event is marked as a stray.

part of scoring_log

// The state that `events` lead to from `start`, when their slots are taken one at a time.
spec fn PairTables.state_after(self, start: State, events: [u8]) -> State {
  last = events.last() else return start
  @end_from(@state_after(start, events[..events.size - 1]), @slots.slot_of(last), blank_slot)
}

spec fn place_of(first: Slot, second: Slot) -> Int { first * first_weight + second * second_weight }

// The slot in one of a step's lanes. Those past the end of its events are blank.
spec fn Slots.in_lane(self, step: [u8], lane: Int) -> Slot {
  if step.get(lane) is some(event) { @slot_of(event) } else { blank_slot }
}

// The `count` places from `at` on are those of the first pairs of `step`.
spec fn Slots.has_places(self, step: [u8], places: Places, at: Int, count: Int) -> Bool {
  0 <= at <= places.size - count and every k in 0..count {
    places[at + k] == place_of(@in_lane(step, 2 * k), @in_lane(step, 2 * k + 1))
  }
}

// The state that the `count` places from `at` on lead to from `start`.
spec fn PairTables.follow(self, start: State, places: Places, at: Int, count: Int) -> State {
  require 0 <= at <= places.size - count

  if count <= 0 { return start }
  @maps[places[at + count - 1] * place_unit + @follow(start, places, at, count - 1)]
}

// A step of the events from `from` to `to` takes the slot reader from one to the other.
proof fn places_follow_events(
  pairs: PairTables,
  events: [u8],
  from: Int,
  to: Int,
  places: Places,
  at: Int,
) {
  require pairs.are_composed(), 0 <= from <= to <= events.size, to <= from + step_size
  require pairs.slots.has_places(events[from..to], places, at, step_pairs)

  claim every start: State {
    pairs.follow(pairs.state_after(start, events[..from]), places, at, step_pairs)
      == pairs.state_after(start, events[..to])
  } by {
    prove every count in 0..=step_pairs {
      pairs.follow(pairs.state_after(start, events[..from]), places, at, count)
        == pairs.state_after(start, events[..min(from + 2 * count, to)])
    } by {
      if count > 0 {
        takes_two_lanes(pairs, start, events, from, to, 2 * count - 2)
      }
    }
  }
}

// One place stands for two lanes, whether they hold events or blanks.
proof fn takes_two_lanes(
  pairs: PairTables,
  start: State,
  events: [u8],
  from: Int,
  to: Int,
  lane: Int,
) {
  require pairs.are_composed(), 0 <= from <= to <= events.size, 0 <= lane

  spec step = events[from..to]
  spec place = place_of(pairs.slots.in_lane(step, lane), pairs.slots.in_lane(step, lane + 1))
  claim pairs.state_after(start, events[..min(from + lane + 2, to)])
    == pairs.maps[place * place_unit + pairs.state_after(start, events[..min(from + lane, to)])]

  prove every k in lane..lane + 2 {
    pairs.state_after(start, events[..min(from + k + 1, to)]) == pairs.end_from(
      pairs.state_after(start, events[..min(from + k, to)]),
      pairs.slots.in_lane(step, k),
      blank_slot,
    )
  }
}

// The slot reader is the plain reader, unless an event is marked.
proof fn slots_follow_reader(rules: Rules, pairs: PairTables, start: State, events: [u8]) {
  require pairs.agree_with(rules.tables, rules.broken)

  claim state_after(rules.tables, start, events)
    == if pairs.slots.marks_any(events) { rules.broken } else { pairs.state_after(start, events) }

  if events.size > 0 {
    slots_follow_reader(rules, pairs, start, events[..events.size - 1])
  }
}
