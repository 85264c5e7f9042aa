// Gives each event that a sport allows a slot, in a way that vector code can look up.

part of scoring_log

// A pair's place is worked out by one multiply-add, whose weights have to fit in an i8.
const slot_count = 63

// This slot changes no state. It pads a run to a whole number of steps.
const blank_slot = slot_count - 1

type Slot = u8 where it < slot_count
type SlotRow = [Slot; row_size]

// The event that each slot stands for. A slot with no owner breaks every state.
type Owners = [u8?; blank_slot]

// A stray is a byte that the sport allows in no state.
fn is_stray(map: StateMap, broken: State) -> Bool { map == [broken; max_states] }

// A window is quicker to look up, and groups suit more sports.
type Slots = window(Window) | groups(Groups)

// Returns none if the sport's events don't fit.
fn assign_slots(tables: [StateMap; 256], broken: State) -> (Slots, Owners)? {
  claim if result is some((slots, owners)) { slots.fit(owners, tables, broken) }

  assign_window(tables, broken) else assign_groups(tables, broken)
}

spec fn Slots.slot_of(self, event: u8) -> Slot {
  match self {
    :window(window) => window.slot_of(event)
    :groups(groups) => groups.slot_of(event)
  }
}

// A marked byte is treated as a stray, whatever its slot is.
spec fn Slots.is_marked(self, event: u8) -> Bool {
  self is :groups(groups) and groups.is_marked(event)
}

spec fn Slots.marks_any(self, events: [u8]) -> Bool {
  any event in events { @is_marked(event) }
}

// Each event owns its slot. A stray is either marked, or has a slot that nothing owns.
spec fn Slots.fit(self, owners: Owners, tables: [StateMap; 256], broken: State) -> Bool {
  every event: u8 {
    @slot_of(event) < blank_slot
      and if not @is_marked(event) and owners[@slot_of(event)] is some(owner) {
        owner == event
      } else {
        is_stray(tables[event], broken)
      }
  }
}

// Returns the events' slots, and sets a bit in `strays` for any that's marked.
inline fn Slots.slots_of(self, events: Row, edit strays: Row) -> SlotRow {
  claim every k in 0..row_size { result[k] == @slot_of(events[k]) }
  claim has_any(strays) == (has_any(old strays) or @marks_any(events))

  match self {
    :window(window) => window.slots_of(events)
    :groups(groups) => groups.slots_of(events, edit strays)
  }
}

spec fn has_any(strays: Row) -> Bool {
  any k in 0..row_size { strays[k] != 0 }
}

// For events that are close together, as when they're numbered. The bytes from `first` on take the
// slots in order, and all the rest share `outside_slot`, which has no owner.
type Window { first: u8 }

const outside_slot = blank_slot - 1

// The bytes below `first` wrap around, and so are outside too.
inline fn Window.slot_of(self, event: u8) -> Slot { min(event -% @first, outside_slot) }

fn assign_window(tables: [StateMap; 256], broken: State) -> (Slots, Owners)? {
  claim if result is some((slots, owners)) { slots.fit(owners, tables, broken) }

  window = Window { first: u8(tables.find_where(map => not is_stray(map, broken)) else 0) }
  var owners: Owners = [none; blank_slot]
  for event, map in tables {
    invariant every slot in 0..blank_slot {
      if owners[slot] is some(owner) { slot != outside_slot and window.slot_of(owner) == slot }
    }

    // Each event so far owns its slot.
    invariant every done in 0..event {
      is_stray(tables[done], broken) or owners[window.slot_of(u8(done))] == u8(done)
    }

    if is_stray(map, broken) { continue }

    slot = window.slot_of(u8(event))
    if slot == outside_slot { return none }
    owners[slot] = u8(event)
  }

  (:window(window), owners)
}

inline fn Window.slots_of(self, events: Row) -> SlotRow {
  var slots: SlotRow = [0; row_size]
  for k in 0..row_size { slots[k] = @slot_of(events[k]) }
  slots
}

type Offset = u8 where it + 15 < blank_slot

// A shuffle only picks among sixteen bytes, so an event is looked up by halves. Its top four bits
// are its group, and its slot is its low four bits plus its group's offset. The groups overlap,
// with one's events in another's gaps, so a stray may share an event's slot.
//
// Strays are marked with their group's bit, under their low four bits. Those below 128 are in
// `low_strays`, and the rest are in `high_strays`.
type Groups { offsets: [Offset; 16], low_strays: [u8; 16], high_strays: [u8; 16] }

const group_bits: [u8; 16] = [1, 2, 4, 8, 16, 32, 64, 128, 1, 2, 4, 8, 16, 32, 64, 128]

spec fn Groups.is_marked(self, event: u8) -> Bool {
  marks = if event < 128 { @low_strays[event & 15] } else { @high_strays[event & 15] }
  (marks & group_bits[event >> 4]) != 0
}

spec fn Groups.slot_of(self, event: u8) -> Slot { (event & 15) + @offsets[event >> 4] }

inline fn Groups.mark(edit self, stray: u8) {
  claim every byte: u8 {
    @is_marked(byte) == (byte == stray or (old self).is_marked(byte))
  }

  if stray < 128 {
    @low_strays[stray & 15] |= group_bits[stray >> 4]
  } else {
    @high_strays[stray & 15] |= group_bits[stray >> 4]
  }
}

fn assign_groups(tables: [StateMap; 256], broken: State) -> (Slots, Owners)? {
  claim if result is some((slots, owners)) { slots.fit(owners, tables, broken) }

  var layout = Groups { offsets: [0; 16], low_strays: [0; 16], high_strays: [0; 16] }
  var groups = List.filled(16, List<u8>())
  for event, map in tables {
    // Each byte so far is marked if it's a stray, and is in its group if it isn't.
    invariant every byte: u8 {
      layout.is_marked(byte) == (byte < event and is_stray(tables[byte], broken))
    }

    invariant every byte: u8 {
      if byte < event and not is_stray(tables[byte], broken) { groups[byte >> 4].has(byte) }
    }

    if is_stray(map, broken) { layout.mark(u8(event)) } else { groups[event >> 4].push(u8(event)) }
  }

  (offsets, owners) = try overlap(groups)
  (:groups(Groups { ..layout, offsets }), owners)
}

// Finds an offset for each group, such that no two events share a slot.
fn overlap(groups: [List<u8>]) -> ([Offset; 16], Owners)? {
  require groups.size == 16
  proved require every top in 0..16 {
    every event in groups[top] { event >> 4 == top }
  }

  claim if result is some((offsets, owners)) {
    every top in 0..16 { owns_slots(groups[top], offsets[top], owners) }
  }

  // The largest groups are the hardest to fit, so they go first.
  var order = group_numbers
  order.sort_by(top => -groups[top].size)

  var offsets: [Offset; 16] = [0; 16], owners: Owners = [none; blank_slot]
  for at, top in order {
    invariant every done in order[..at] { owns_slots(groups[done], offsets[done], owners) }

    offset = try first_fit(owners, groups[top])
    offsets[top] = offset
    for k, event in groups[top] {
      invariant owns_slots(groups[top][..k], offset, owners)

      owners[offset + (event & 15)] = event
    }
  }

  (offsets, owners)
}

const group_numbers: [u8; 16] = [0, 1, 2, 3, 4, 5, 6, 7, 8, 9, 10, 11, 12, 13, 14, 15]

spec fn owns_slots(group: [u8], offset: Offset, owners: Owners) -> Bool {
  every event in group { owners[offset + (event & 15)] == event }
}

fn first_fit(owners: Owners, group: [u8]) -> Offset? {
  claim if result is some(offset) {
    every event in group { owners[offset + (event & 15)] is none }
  }

  for offset in 0..blank_slot - 15 {
    if group.all(event => owners[offset + (event & 15)] is none) { return Offset(offset) }
  }

  none
}

inline fn Groups.slots_of(self, events: Row, edit strays: Row) -> SlotRow {
  claim every k in 0..row_size { result[k] == @slot_of(events[k]) }
  claim every k in 0..row_size {
    (strays[k] != 0) == ((old strays)[k] != 0 or @is_marked(events[k]))
  }

  var groups: Row = [0; row_size], flipped: Row = [0; row_size]
  for k in 0..row_size { groups[k] = events[k] >> 4 }
  for k in 0..row_size { flipped[k] = events[k] ^ 128 }

  low = shuffled(@low_strays, events)
  high = shuffled(@high_strays, flipped)
  bits = shuffled(group_bits, groups)
  for k in 0..row_size { strays[k] |= (low[k] | high[k]) & bits[k] }

  var slots: SlotRow = [0; row_size]
  for k in 0..row_size {
    // This is just `@offsets[groups[k]]`, spelled out for the same reason as in `compose`.
    offset = if groups[k] >= 128 { 0 } else { @offsets[groups[k] & 15] }
    slots[k] = (events[k] & 15) + offset
  }

  slots
}

// x86's byte shuffle, which gives 0 for an index of 128 or more.
inline fn shuffled(items: [u8; 16], indexes: Row) -> Row {
  var row: Row = [0; row_size]
  for k in 0..row_size {
    row[k] = if indexes[k] >= 128 { 0 } else { items[indexes[k] & 15] }
  }

  row
}
