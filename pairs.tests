import random
import ./model { any_alphabet, any_log_of, any_sport_of }
import ./stress/alphabets { Alphabet, Lookup }

test "a summary is the plain reader's, whichever bytes the sport uses" (
  seed: u32,
  kinds: u8,
  size: u8,
) {
  var rng = random.new(seed)
  alphabet = any_alphabet(edit rng, kinds % 70 + 1)
  sport = any_sport_of(edit rng, alphabet)
  chunk = any_log_of(edit rng, alphabet, step_size + Int(size))

  summary = sport.rules().summarize(chunk)
  for start in 0..16 {
    expect summary.end_from(State(start)) == sport.state_after(State(start), chunk)
  }
}

// Each event adds its own position in `alphabet` to the state, and 15 is the broken state.
fn adder(alphabet: [u8]) -> Rules {
  var moves = List<Move>()
  for from in 0..15 {
    for amount, event in alphabet {
      moves.push(Move { from: State(from), event, to: State((from + amount) % 15) })
    }
  }

  Rules.new(0, 15, moves)
}

fn scattered_bytes(seed: Int) -> List<u8> {
  var bytes = List.filled_by(256, byte => u8(byte)), rng = random.new(seed)
  rng.shuffle(edit bytes)
  copy bytes[..36]
}

fn three_dozens() -> List<List<u8>> {
  [
    List.filled_by(36, byte => u8(byte)),
    List.filled_by(36, byte => u8(255 - byte)),
    // It just fits a window.
    List.filled_by(36, byte => u8(if byte == 0 { 96 - outside_slot } else { 60 + byte })),
    copy "0123456789abcdefghijklmnopqrstuvwxyz".bytes,
    scattered_bytes(1),
  ]
}

test "sports with three dozen kinds of event get tables for pairs" {
  for alphabet in three_dozens() { expect adder(alphabet).pairs is not none }
  for seed in 0..100 { expect adder(scattered_bytes(seed)).pairs is not none }
}

test "events that are close enough together get a window" {
  first = each(0, 100, 255 - outside_slot)
  expect adder([u8(first), u8(first + outside_slot - 1)]).pairs?.slots is some(:window(_))
  expect adder([u8(first), u8(first + outside_slot)]).pairs?.slots is some(:groups(_))
}

test "each sport of the stress test gets the lookup that it's there for" {
  alphabet = each(Alphabet.all)
  lookup: Lookup = match adder(alphabet.events()).pairs?.slots {
    some(:window(_)) => :window
    some(:groups(_)) => :groups
    none => :no_pairs
  }

  expect lookup == alphabet.lookup
}

test "a sport may allow nothing at all" {
  expect adder([]).summarize([u8(0); step_size]).ends.all(end => end == 15)
}

test "each event counts once, in a run of any size" {
  alphabet = each(three_dozens())
  rules = adder(alphabet)
  var chunk = List<u8>(), total = 0
  for size in 0..4 * step_size {
    expect rules.summarize(chunk).end_from(0) == total % 15
    chunk.push(alphabet[size * 7 % 36])
    total += size * 7 % 36
  }
}

test "a byte that's no event breaks every state, and no other byte does" {
  alphabet = each(three_dozens())
  rules = adder(alphabet)
  for byte in 0..256 {
    var chunk = List.filled(step_size + 7, alphabet[0])
    chunk[byte % chunk.size] = u8(byte)
    ends = rules.summarize(chunk).ends
    if alphabet.find(u8(byte)) is some(amount) {
      expect ends[0] == amount % 15
    } else {
      expect ends.all(end => end == 15)
    }
  }
}

test "a byte that's no event is noticed at every place in a run" {
  alphabet = each(three_dozens())
  rules = adder(alphabet)
  size = each(step_size, 2 * step_size + 5)
  expect not alphabet.has(128)
  for at in 0..size {
    var chunk = List.filled(size, alphabet[1])
    chunk[at] = 128
    expect rules.summarize(chunk).end_from(0) == 15
  }
}
