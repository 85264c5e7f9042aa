// Compares the built package with a plain reader, on logs of full size. Ordinary tests run vector
// code a lane at a time and on one thread, so only this reaches the real shuffles and threads.

import parallel
import random
import scoring_log { Move, Rules, State, Verdict, Violation }
import /demo/football { Event }
import /demo/games

const log_size = 300_000_000
const start: State = 0
const broken: State = 15

// This has its own table, so it shares nothing with the package but the moves.
fn read_plainly(moves: [Move], log: [u8]) -> Verdict {
  var next = [[broken; 256]; 16]
  for move in moves { next[move.from][move.event] = move.to }

  var state = start
  for position, event in log {
    if next[state][event] == broken { return :impossible(Violation { position, event, state }) }
    state = next[state][event]
  }

  :possible(state)
}

// Checks a log as a caller would who holds it in pieces of any size.
fn check_in_pieces(rules: Rules, log: [u8], cut_count: Size, edit rng: random.Rng) -> Verdict {
  cuts = List.filled_by(cut_count, _ => rng.below(log.size + 1))
  bounds = [0] + cuts.sorted() + [log.size]
  pieces = List.filled_by(bounds.size - 1, k => log[bounds[k]..bounds[k + 1]])
  match rules.join(parallel.map(pieces, piece => rules.summarize(piece))) {
    :possible(state) => :possible(state)
    :impossible_in(bad) => :impossible(rules.locate(bad, pieces[bad.index]))
  }
}

fn compare(moves: [Move], log: [u8], edit rng: random.Rng, first_bad: Int?) {
  plain = read_plainly(moves, log)
  found: Int? = if plain is :impossible(violation) { violation.position } else { none }
  if found != first_bad { panic("the plain reader unexpectedly says {plain}") }

  rules = Rules.new(start, broken, moves)

  // With few pieces, the cores also share the work on each one.
  in_few = check_in_pieces(rules, log, 1, edit rng)
  in_many = check_in_pieces(rules, log, 1000, edit rng)
  for verdict in [rules.check(log), in_few, in_many] {
    if verdict != plain {
      panic("the package says {verdict}, but the plain reader says {plain}")
    }
  }
}

fn compare_football(edit rng: random.Rng) {
  moves = football.moves()
  var log = games.invent(2, log_size)
  compare(moves, log, edit rng, first_bad: none)

  // Each goal comes after a final whistle, and earlier than those that were planted before it.
  for from in [log.size - 1, log.size / 2, 0] {
    position = from + log[from..].find_or_end(Event.line_end.byte)
    log[position] = Event.goal.byte
    compare(moves, log, edit rng, first_bad: position)
  }
}

// Football soon forgets what state it started in. Here every event shuffles the states, so one
// wrong lookup anywhere shows in the final state.
fn compare_shuffles(alphabet: [u8], edit rng: random.Rng) {
  var moves = List<Move>(), targets = List<State>.filled_by(15, state => State(state))
  for event in alphabet {
    rng.shuffle(edit targets)
    for from, to in targets { moves.push(Move { from: State(from), event, to }) }
  }

  var log = rng.bytes(log_size)
  for edit byte in log { byte = alphabet[Int(byte) * alphabet.size / 256] }
  compare(moves, log, edit rng, first_bad: none)
  for size in 0..200 { compare(moves, log[..size], edit rng, first_bad: none) }

  for byte in 0..256 {
    if alphabet.has(u8(byte)) { continue }

    var game = copy log[..rng.between(1, 2000)]
    position = rng.below(game.size)
    game[position] = u8(byte)
    compare(moves, game, edit rng, first_bad: position)
  }
}

fn main() {
  var rng = random.new(1)
  compare_football(edit rng)

  // How a sport's events are looked up depends on how many there are, and how they're spread.
  var bytes = List.filled_by(256, byte => u8(byte))
  compare_shuffles(bytes, edit rng)
  compare_shuffles(bytes[110..146], edit rng)
  rng.shuffle(edit bytes)
  compare_shuffles(bytes[..36], edit rng)
}
