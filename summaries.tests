import random
import ./model { any_log, any_sport }

test "a summary has the plain reader's end for every start" (seed: u32, size: u8) {
  var rng = random.new(seed)
  sport = any_sport(edit rng)
  chunk = any_log(edit rng, size)

  summary = Rules.new(sport.start, sport.broken, sport.moves).summarize(chunk)
  expect summary.size == size
  for start in 0..16 {
    expect summary.end_from(State(start)) == sport.state_after(State(start), chunk)
  }
}

test "every byte is an event, at every place in a chunk" {
  // This sport counts events up to 15 and starts over. Only the byte `banned` is impossible.
  banned = u8(each(0, 1, 128, 255))
  var moves = List<Move>()
  for from in 0..15 {
    for event in 0..256 {
      if event != banned {
        moves.push(Move { from: State(from), event: u8(event), to: State((from + 1) % 15) })
      }
    }
  }

  rules = Rules.new(0, 15, moves)
  allowed = List.filled_by(256, event => u8(event)).filter(event => event != banned)
  for size in 0..=allowed.size {
    expect rules.summarize(allowed[..size]).end_from(0) == size % 15
  }

  for size in 1..20 {
    for at in 0..size {
      var chunk = copy allowed[..size]
      chunk[at] = banned
      expect rules.summarize(chunk).end_from(0) == 15
    }
  }
}

test "two summaries make the summary of both chunks, at every cut" (seed: u32) {
  var rng = random.new(seed)
  sport = any_sport(edit rng)
  rules = Rules.new(sport.start, sport.broken, sport.moves)
  log = any_log(edit rng, 30)

  for cut in 0..=log.size {
    expect rules.summarize(log[..cut]).then(rules.summarize(log[cut..])) == rules.summarize(log)
  }
}
