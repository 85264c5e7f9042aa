import random
import ./model { any_log, any_log_of, any_sport, any_sport_of, goal_sport }

test "a summary has the plain reader's end for every start" (seed: u32, size: u8) {
  var rng = random.new(seed)
  sport = any_sport(edit rng)
  chunk = any_log(edit rng, size)

  summary = sport.rules().summarize(chunk)
  expect summary.size == size
  for start in 0..16 {
    expect summary.end_from(State(start)) == sport.state_after(State(start), chunk)
  }
}

test "every byte is an event, at every place in a chunk" {
  // This sport counts events up to 15 and starts over. Only the byte `banned` is impossible.
  banned = u8(each(0, 1, 128, 255))
  var moves = List<Move>()
  for from in 0..15 {
    for event in 0..256 {
      if event != banned {
        moves.push(Move { from: State(from), event: u8(event), to: State((from + 1) % 15) })
      }
    }
  }

  rules = Rules.new(0, 15, moves)
  allowed = List.filled_by(256, event => u8(event)).filter(event => event != banned)
  for size in 0..=allowed.size {
    expect rules.summarize(allowed[..size]).end_from(0) == size % 15
  }

  for size in 1..20 {
    for at in 0..size {
      var chunk = copy allowed[..size]
      chunk[at] = banned
      expect rules.summarize(chunk).end_from(0) == 15
    }
  }
}

test "two summaries make the summary of both chunks, at every cut" (seed: u32) {
  var rng = random.new(seed)
  sport = any_sport(edit rng)
  rules = sport.rules()
  log = any_log(edit rng, 30)

  for cut in 0..=log.size {
    expect rules.summarize(log[..cut]).then(rules.summarize(log[cut..])) == rules.summarize(log)
  }
}

fn join_chunks(rules: Rules, chunks: [Str]) -> Joined {
  rules.join(chunks.map(chunk => rules.summarize(chunk)))
}

test "a chunk is judged from the state that the chunks before it end in" {
  rules = goal_sport().rules()
  expect join_chunks(rules, []) == :possible(0)
  expect join_chunks(rules, ["(G", "", "GG", ")("]) == :possible(1)
  expect join_chunks(rules, ["(G)", "GG"]) is :impossible_in(BadChunk { index: 1, .. })
}

test "the earliest impossible event is found in its chunk, and placed in the whole log" {
  rules = goal_sport().rules()
  chunks: [Str; 4] = ["(G", "", "G)GG", "))"]
  :impossible_in(bad) = join_chunks(rules, chunks) else panic("the log is bad")
  expect bad == BadChunk { index: 2, offset: 2, size: 4, entry: 1 }
  expect rules.locate(bad, chunks[2]) == Violation { position: 4, event: 'G', state: 0 }
}

test "merged summaries count as one chunk, so the events of both are needed again" {
  rules = goal_sport().rules()
  summaries = [rules.summarize("(G"), rules.summarize("G)(").then(rules.summarize("G)G"))]
  :impossible_in(bad) = rules.join(summaries) else panic("the log is bad")
  expect bad == BadChunk { index: 1, offset: 2, size: 6, entry: 1 }
  expect rules.locate(bad, "G)(G)G") == Violation { position: 7, event: 'G', state: 0 }
  expect rules.locate(bad, "G)G") fails WrongChunk { index: 1 }
  expect "{WrongChunk { index: 1 }}" == "these aren't the events that were summarized as chunk 1"
}

test "a chunk of another size, or with nothing wrong in it, is refused" {
  rules = goal_sport().rules()
  :impossible_in(bad) = join_chunks(rules, ["(", "G)G"]) else panic("the log is bad")
  expect rules.locate(bad, each("G)GG", "GG)")) fails WrongChunk { index: 1 }
}

test "the earliest impossible event is found on either side of a block's end" {
  rules = goal_sport().rules()
  position = each(1, block_size - 1, block_size, block_size + 1, 2 * block_size, 3 * block_size - 1)
  var chunk = List<u8>.filled(3 * block_size, 'G')
  chunk[0] = '('
  chunk[chunk.size - 1] = '?'
  chunk[position] = '('

  :impossible_in(bad) = rules.join([rules.summarize(chunk)]) else panic("the log is bad")
  expect rules.locate(bad, chunk) == Violation { position, event: '(', state: 1 }

  chunk[1..].fill('G')
  expect rules.locate(bad, chunk) fails WrongChunk { index: 0 }
}

test "a chunk that's run in parts has the plain reader's end for every start" (
  seed: u32,
  size: u8,
  part: u8,
) {
  var rng = random.new(seed)
  sport = any_sport(edit rng)
  chunk = any_log(edit rng, size)

  ends = sport.rules().map_of_parts(chunk, Int(part) + 1)
  for start in 0..16 { expect ends[start] == sport.state_after(State(start), chunk) }
}

test "a chunk that would have too many parts is run in larger ones" {
  var rng = random.new(1)
  sport = any_sport_of(edit rng, "abcd", max_left_out: 0)
  chunk =
    any_log_of(edit rng, "abcd", each(max_held_maps, max_held_maps + 1, 3 * max_held_maps - 1))

  ends = sport.rules().map_of_parts(chunk, 1)
  expect ends.any(end => end != sport.broken)
  for start in 0..16 { expect ends[start] == sport.state_after(State(start), chunk) }
}

test "a large chunk's first and last events count" {
  var chunk = List<u8>.filled(each(max_unshared_size, max_unshared_size + 1), 'G')
  chunk[0] = ')'
  chunk[1] = '('
  chunk[chunk.size - 1] = ')'
  summary = goal_sport().rules().summarize(chunk)
  expect summary.end_from(0) == 2 and summary.end_from(1) == 0
}
