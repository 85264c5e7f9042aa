// Sets of events that lie at the limits of each way of finding a slot. pairs.tests makes sure that
// each one still gets the lookup that it's here for.

pub type Lookup = window | groups | no_pairs

// Each has all the bytes from `first` to `last`.
pub table Alphabet  | first: u8 | last: u8 | lookup: Lookup {
  in_middle         | 110       | 145      | :window
  from_zero         | 0         | 35       | :window
  // The window runs past 255, and wraps around to the lowest bytes.
  to_top            | 220       | 255      | :window
  only_zero         | 0         | 0        | :window
  only_top          | 255       | 255      | :window
  // These fill every slot of a window.
  full_from_zero    | 0         | 60       | :window
  full_in_middle    | 100       | 160      | :window
  full_to_top       | 195       | 255      | :window
  // One more is too many for a window, and fills every slot of the groups.
  groups_from_two   | 2         | 63       | :groups
  groups_to_top     | 194       | 255      | :groups
  // These only just miss the slots.
  awkward_from_zero | 0         | 61       | :no_pairs
  one_too_many      | 193       | 255      | :no_pairs
  every_byte        | 0         | 255      | :no_pairs
}

pub fn Alphabet.events(self) -> List<u8> {
  List.filled_by(Int(@last) - @first + 1, k => u8(@first + k))
}
