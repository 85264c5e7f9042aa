// The vector code for long runs, which advances all sixteen states by two events with one shuffle.
//
// Tables for all 65,536 pairs of bytes wouldn't fit in the processor's first cache. So each event
// that the sport allows has one of a few dozen slots, and there's a table for each pair of slots.

part of scoring_log

// A row of events fills a 256-bit vector, and a step takes two rows.
const row_size = 32
const step_size = 2 * row_size
const step_pairs = step_size / 2

type Row = [u8; row_size]

// Where a pair's table starts, in units of 8 bytes, since an x86 address can't scale by more.
const place_unit = 8
const second_weight = max_states / place_unit
const first_weight = slot_count * second_weight

type Place = u16 where it <= (slot_count - 1) * (first_weight + second_weight)

const pair_table_size = slot_count * slot_count * max_states

type SlotMaps = [StateMap; slot_count]
type PairMaps = [State; pair_table_size]

type PairTables { maps: PairMaps, slots: Slots }

// Returns none for a sport whose events don't fit in the slots.
simd fn PairTables.of(tables: [StateMap; 256], broken: State) -> PairTables? {
  proved require every event in 0..256 { tables[event][broken] == broken }
  claim if result is some(pairs) { pairs.agree_with(tables, broken) }

  (slots, owners) = try assign_slots(tables, broken)

  var singles: SlotMaps = [[broken; max_states]; slot_count], used: List<Slot> = [blank_slot]
  singles[blank_slot] = unchanged
  for slot, owner in owners {
    invariant singles[blank_slot] == unchanged

    if owner is some(event) {
      singles[slot] = tables[event]
      used.push(Slot(slot))
    }
  }

  prove every state in 0..max_states { unchanged[state] == state }
  PairTables { maps: compose_pairs(singles, used, broken), slots }
}

// Composes the maps of every two slots. Those that aren't `used` break every state.
inline fn compose_pairs(singles: SlotMaps, used: [Slot], broken: State) -> PairMaps {
  proved require every slot: Slot { singles[slot][broken] == broken }
  proved require every slot: Slot { used.has(slot) or is_stray(singles[slot], broken) }
  claim every first: Slot, second: Slot, start: State {
    end_of_pair(result, start, first, second) == singles[second][singles[first][start]]
  }

  var maps: PairMaps = [broken; pair_table_size]
  for row, first in used {
    for column, second in used {
      // A pair is right already, or else it hasn't been written, and so breaks every state.
      invariant every a: Slot, b: Slot, start: State {
        end_of_pair(maps, start, a, b) == singles[b][singles[a][start]]
          or (end_of_pair(maps, start, a, b) == broken
            and not (used[..row].has(a) and used.has(b))
            and not (a == first and used[..column].has(b)))
      }

      store_pair(edit maps, first, second, compose(singles[first], singles[second]))
    }
  }

  maps
}

inline fn store_pair(edit maps: PairMaps, first: Slot, second: Slot, map: StateMap) {
  claim every a: Slot, b: Slot, start: State {
    end_of_pair(maps, start, a, b)
      == if a == first and b == second { map[start] } else { end_of_pair(old maps, start, a, b) }
  }

  at = (Int(first) * slot_count + second) * max_states
  maps[at..at + max_states].copy_from(map)
}

spec fn end_of_pair(maps: PairMaps, start: Int, first: Int, second: Int) -> State {
  maps[(first * slot_count + second) * max_states + start]
}

spec fn PairTables.end_from(self, start: Int, first: Int, second: Int) -> State {
  end_of_pair(@maps, start, first, second)
}

// An event's slot does what the event does, unless it's marked, and so breaks every state.
spec fn PairTables.agree_with(self, tables: [StateMap; 256], broken: State) -> Bool {
  @are_composed() and every start in 0..max_states, event in 0..256 {
    tables[event][start]
      == if @slots.is_marked(u8(event)) {
        broken
      } else {
        @end_from(start, @slots.slot_of(u8(event)), blank_slot)
      }
  }
}

// Blanks change nothing, and a pair of slots does what one and then the other does.
spec fn PairTables.are_composed(self) -> Bool {
  every start in 0..max_states {
    @end_from(start, blank_slot, blank_slot) == start
      and every first in 0..slot_count, second in 0..slot_count {
        @end_from(start, first, second)
          == @end_from(@end_from(start, first, blank_slot), second, blank_slot)
      }
  }
}

// Returns the state that `events` lead to from each state.
simd fn PairTables.run_from_every_state(self, broken: State, events: [u8]) -> StateMap {
  require events.size >= step_size
  proved require @are_composed()
  claim every start: State {
    result[start] == if @slots.marks_any(events) { broken } else { @state_after(start, events) }
  }

  // Each case gets its own copy of the loop, which doesn't have to test for the other.
  var strays: Row = [0; row_size]
  match @slots {
    :window(window) => @run(:window(window), events, edit strays)
    :groups(groups) => {
      ends = @run(:groups(groups), events, edit strays)

      // A stray byte breaks every state, wherever it comes.
      var any_stray: u8 = 0
      for k in 0..row_size {
        invariant (any_stray != 0) == any done in 0..k { strays[done] != 0 }

        any_stray |= strays[k]
      }

      if any_stray != 0 { [broken; max_states] } else { ends }
    }
  }
}

// The places of two steps' pairs.
type Places = [Place; 2 * step_pairs]

const lane_numbers = numbered_lanes()

fn numbered_lanes() -> [u8; step_size] {
  var lanes = [u8(0); step_size]
  for k in 0..step_size { lanes[k] = u8(k) }
  lanes
}

// How far ahead of the events that are being run to ask for memory.
const prefetch_distance = 4096

// Each pass works out one step's places, and looks up those of the step before. Reading places that
// have only just been stored is much slower.
inline fn PairTables.run(self, slots: Slots, events: [u8], edit strays: Row) -> StateMap {
  require events.size >= step_size
  proved require @are_composed(), slots == @slots, not has_any(strays)
  claim every start: State { result[start] == @state_after(start, events) }
  claim has_any(strays) == slots.marks_any(events)

  // The first step is padded with blanks, so that the others are all whole.
  var places: Places = [0; 2 * step_pairs]
  head_size = u8((events.size - 1) & (step_size - 1)) + 1
  slots.place_head(events, head_size, edit places, edit strays)

  var ends = unchanged, latest = 0, at = Int(head_size)
  spec var done = 0
  while at <= events.size - step_size {
    // The two halves of `places` take turns.
    invariant latest == 0 or latest == step_pairs

    // Only whole steps are left.
    invariant (events.size - at) % step_size == 0

    // `ends` covers the events before `done`.
    invariant every start: State { ends[start] == @state_after(start, events[..done]) }

    // The latest places cover the step from there.
    invariant slots.has_places(events[done..at], places, latest, step_pairs)

    // The first step looks for strays in all of its lanes, even those that it then blanks.
    invariant has_any(strays) == slots.marks_any(events[..max(at, step_size)])

    // This looks past the end of `events` too, where a caller's next game usually is.
    events.prefetch(at + prefetch_distance)
    ready = latest
    latest ^= step_pairs
    slots.place_step(events, at, edit places, latest, edit strays)

    proof places_follow_events(self, events, done, at, places, ready)
    ends = @advance(ends, places, ready)
    spec done = at
    at += step_size
  }

  proof places_follow_events(self, events, done, at, places, latest)
  @advance(ends, places, latest)
}

// Stores the places of the first `size` events, and of enough blanks to make a step.
inline fn Slots.place_head(self, events: [u8], size: u8, edit places: Places, edit strays: Row) {
  require events.size >= step_size
  proved require size <= step_size
  claim @has_places(events[..size], places, 0, step_pairs)
  claim has_any(strays) == (has_any(old strays) or @marks_any(events[..step_size]))

  for lane in 0..step_size by row_size {
    var slots = @slots_of(row_at(events, lane), edit strays)
    for k in 0..row_size {
      slots[k] = if lane_numbers[lane + k] < size { slots[k] } else { blank_slot }
    }

    store_places(slots, edit places, lane / 2)
  }
}

// Stores the places of the step that begins at `from`, in the half of `places` that begins at `to`.
inline fn Slots.place_step(
  self,
  events: [u8],
  from: Int,
  edit places: Places,
  to: Int,
  edit strays: Row,
) {
  require 0 <= from <= events.size - step_size, 0 <= to <= step_pairs
  claim @has_places(events[from..from + step_size], places, to, step_pairs)
  claim every k in 0..places.size { to <= k < to + step_pairs or places[k] == (old places)[k] }
  claim has_any(strays) == (has_any(old strays) or @marks_any(events[from..from + step_size]))

  for lane in 0..step_size by row_size {
    store_places(@slots_of(row_at(events, from + lane), edit strays), edit places, to + lane / 2)
  }
}

inline fn row_at(events: [u8], at: Int) -> Row {
  require 0 <= at <= events.size - row_size
  claim every k in 0..row_size { result[k] == events[at + k] }

  var row: Row = [0; row_size]
  for k in 0..row_size { row[k] = events[at + k] }
  row
}

const weights = alternating_weights()

fn alternating_weights() -> [i8; row_size] {
  var row = [i8(second_weight); row_size]
  for k in 0..row_size by 2 { row[k] = first_weight }
  row
}

inline fn store_places(slots: SlotRow, edit places: Places, at: Int) {
  require 0 <= at <= places.size - row_size / 2
  claim every k in 0..row_size / 2 { places[at + k] == place_of(slots[2 * k], slots[2 * k + 1]) }
  claim every k in 0..places.size { at <= k < at + row_size / 2 or places[k] == (old places)[k] }

  var row: [Place; row_size / 2] = [0; row_size / 2]
  for k in 0..row_size / 2 {
    sum = i32(slots[2 * k]) * i32(weights[2 * k]) + i32(slots[2 * k + 1]) * i32(weights[2 * k + 1])

    // The sum is always a Place. The clamp only spells out what x86's multiply-add does with other
    // bytes, so that the compiler uses that one instruction in place of five.
    row[k] = u16(sum.clamp(-32768, 32767))
  }

  for k in 0..row_size / 2 { places[at + k] = row[k] }
}

inline fn PairTables.advance(self, ends: StateMap, places: Places, at: Int) -> StateMap {
  require 0 <= at <= step_pairs
  claim every start: State {
    result[start] == @follow(ends[start], places, at, step_pairs)
  }

  var later = ends
  for k in 0..step_pairs / 2 {
    // `later` covers the places before these two.
    invariant every start: State { later[start] == @follow(ends[start], places, at, 2 * k) }

    // Composing two tables first halves the chain of shuffles that wait for each other.
    later = compose(later, compose(@map_at(places[at + 2 * k]), @map_at(places[at + 2 * k + 1])))
  }

  later
}

inline fn PairTables.map_at(self, place: Place) -> StateMap {
  claim every state: State { result[state] == @maps[place * place_unit + state] }

  var map = unchanged
  for state in 0..max_states { map[state] = @maps[Int(place) * place_unit + state] }
  map
}
