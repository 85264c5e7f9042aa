// Compares the built package with a plain reader, on logs of full size. Ordinary tests run vector
// code a lane at a time and on one thread, so only this reaches the real shuffles and threads.

import parallel
import random
import scoring_log { Move, Rules, State, Verdict, Violation }
import /demo/football { Event }
import /demo/games
import ./alphabets { Alphabet }
import ./audits
import ./samples { broken, random_bounds, shuffling_moves, start }

const log_size = 300_000_000

// This is a little more than `check` takes in one batch.
const smaller_log_size = 40_000_000

// This has its own table, so it shares nothing with the package but the moves.
fn read_plainly(moves: [Move], log: [u8], from: State = start) -> Verdict {
  var next = [[broken; 256]; 16]
  for move in moves { next[move.from][move.event] = move.to }

  var state = from
  for position, event in log {
    if next[state][event] == broken { return :impossible(Violation { position, event, state }) }
    state = next[state][event]
  }

  :possible(state)
}

// Checks a log as a caller would who holds it in pieces of any size.
fn check_in_pieces(rules: Rules, log: [u8], cut_count: Size, edit rng: random.Rng) -> Verdict {
  bounds = random_bounds(log.size, cut_count, edit rng)
  pieces = List.filled_by(bounds.size - 1, k => log[bounds[k]..bounds[k + 1]])
  match rules.join(parallel.map(pieces, piece => rules.summarize(piece))) {
    :possible(state) => :possible(state)
    :impossible_in(bad) => :impossible(rules.locate(bad, pieces[bad.index]))
  }
}

fn compare(moves: [Move], log: [u8], edit rng: random.Rng, first_bad: Int?) {
  plain = read_plainly(moves, log)
  found: Int? = if plain is :impossible(violation) { violation.position } else { none }
  if found != first_bad { panic("the plain reader unexpectedly says {plain}") }

  rules = Rules.new(start, broken, moves)

  // With few pieces, the cores also share the work on each one.
  in_few = check_in_pieces(rules, log, 1, edit rng)
  in_many = check_in_pieces(rules, log, 1000, edit rng)
  for verdict in [rules.check(log), in_few, in_many] {
    if verdict != plain {
      panic("the package says {verdict}, but the plain reader says {plain}")
    }
  }
}

fn compare_football(edit rng: random.Rng) {
  moves = football.moves()
  var log = games.invent(2, log_size)
  compare(moves, log, edit rng, first_bad: none)

  // Each goal comes after a final whistle, and earlier than those that were planted before it.
  for from in [log.size - 1, log.size / 2, 0] {
    position = from + log[from..].find_or_end(Event.line_end.byte)
    log[position] = Event.goal.byte
    compare(moves, log, edit rng, first_bad: position)
  }
}

// A verdict only shows where one start leads, so this looks at all sixteen lanes of a summary.
fn compare_every_start(moves: [Move], chunk: [u8]) {
  summary = Rules.new(start, broken, moves).summarize(chunk)
  for lane in 0..16 {
    from = State(lane)
    plain = if read_plainly(moves, chunk, from) is :possible(end) { end } else { broken }
    if summary.end_from(from) != plain {
      panic("from {from}, {chunk} leads to {plain}, but the package says {summary.end_from(from)}")
    }
  }
}

fn compare_shuffles(alphabet: [u8], size: Size, edit rng: random.Rng) {
  moves = shuffling_moves(alphabet, edit rng)
  var log = rng.bytes(size)
  for edit byte in log { byte = alphabet[Int(byte) * alphabet.size / 256] }
  compare(moves, log, edit rng, first_bad: none)
  for short in 0..200 {
    compare(moves, log[..short], edit rng, first_bad: none)
    compare_every_start(moves, log[short..2 * short])
  }

  compare_strays(moves, alphabet, log, edit rng)
  compare_banned_events(moves, alphabet, log, edit rng)
}

// Plants bytes that aren't events.
fn compare_strays(moves: [Move], alphabet: [u8], log: [u8], edit rng: random.Rng) {
  for byte in 0..256 {
    stray = u8(byte)
    if alphabet.has(stray) { continue }

    game = log[..rng.between(1, 2000)]
    compare_planted(moves, game, rng.below(game.size), stray, edit rng)

    // The nearest strays go in every lane of a padded step and a whole one.
    if stray == alphabet[0] -% 1 or stray == alphabet[alphabet.size - 1] +% 1 {
      for position in 0..127 {
        compare_planted(moves, log[..127], position, stray, edit rng)
      }
    }
  }
}

fn compare_planted(moves: [Move], log: [u8], position: Int, stray: u8, edit rng: random.Rng) {
  var game = copy log
  game[position] = stray
  compare(moves, game, edit rng, first_bad: position)
}

// Takes out one move at a time, so that each event is impossible in just one state.
fn compare_banned_events(moves: [Move], alphabet: [u8], log: [u8], edit rng: random.Rng) {
  before = log[..1500]
  :possible(state) = read_plainly(moves, before) else panic("the log should be good")
  for event in alphabet {
    game = concat([before, [event], log[..500]])
    fewer = moves.filter(move => move.from != state or move.event != event)
    :impossible(violation) = read_plainly(fewer, game) else panic("the game should be bad")
    compare(fewer, game, edit rng, first_bad: violation.position)
    compare_every_start(fewer, game[1450..1550])
  }
}

fn main() {
  var rng = random.new(1)
  compare_football(edit rng)

  // How a sport's events are looked up depends on how many there are, and how they're spread.
  for alphabet in Alphabet.all {
    Console.print(alphabet.name)
    size = if alphabet is :in_middle | :every_byte { log_size } else { smaller_log_size }
    compare_shuffles(alphabet.events(), size, edit rng)
  }

  Console.print("scattered")
  var bytes = Alphabet.every_byte.events()
  rng.shuffle(edit bytes)
  compare_shuffles(bytes[..36], log_size, edit rng)

  Console.print("audits")
  audits.compare_all(edit rng)
}
