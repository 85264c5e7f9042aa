import random
import ./model { any_log, any_sport, bounds_of }

test "the verdict is the plain reader's, wherever the log is cut" (
  seed: u32,
  size: u8,
  cuts: [u8],
  batch_size: u8,
) {
  var rng = random.new(seed)
  sport = any_sport(edit rng)
  log = any_log(edit rng, size)
  bounds = bounds_of(cuts, log.size)

  rules = sport.rules()
  expect rules.check_chunks(log, bounds, batch_size % 5 + 1) == sport.read(log)
  expect rules.check_in_pieces(log, bounds) == sport.read(log)
  expect rules.check(log) == sport.read(log)
}

// Counts the events '.' in threes, and allows no others.
fn counter() -> Rules {
  Rules.new(0, 3, List.filled_by(3, n => Move {
    from: State(n),
    event: '.',
    to: State((n + 1) % 3),
  }))
}

test "a log may be empty, or end on either side of a chunk's end" {
  // Only a log of more than two chunks is cut up.
  size = each(
    0,
    1,
    chunk_size - 1,
    chunk_size,
    chunk_size + 1,
    2 * chunk_size,
    2 * chunk_size + 1,
    3 * chunk_size - 1,
    3 * chunk_size,
  )
  expect counter().check(List<u8>.filled(size, '.')) == :possible(State(size % 3))
}

test "the earliest impossible event is reported, on either side of a chunk's end" {
  position = each(0, chunk_size - 1, chunk_size, chunk_size + 1, 2 * chunk_size)
  var log = List<u8>.filled(2 * chunk_size + 1, '.')
  log[log.size - 1] = '?'
  log[position] = '!'

  violation = Violation { position, event: '!', state: State(position % 3) }
  expect counter().check(log) == :impossible(violation)
}

test "a batch is judged from the state that the batches before it end in" {
  log = "........!..!"
  bounds = [0, 1, 2, 2, 4, 7, 10, 12]
  batch_size = each(1..9)
  expect counter().check_chunks(log[..7], bounds[..6], batch_size) == :possible(1)

  violation = Violation { position: 8, event: '!', state: 2 }
  expect counter().check_chunks(log, bounds, batch_size) == :impossible(violation)
}
