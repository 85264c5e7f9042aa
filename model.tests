// A plain reader to compare the package with, and random sports to compare them on. It works from
// the list of moves, and calls none of the package's functions.

import random
import ./scoring_log { Move, State, Verdict, Violation }

pub data Sport { start: State, broken: State, moves: List<Move> }

pub fn Sport.next(self, state: State, event: u8) -> State {
  @moves.first_where(move => move.from == state and move.event == event)?.to else @broken
}

pub fn Sport.state_after(self, start: State, events: [u8]) -> State {
  var state = start
  for event in events { state = @next(state, event) }
  state
}

pub fn Sport.read(self, log: [u8]) -> Verdict {
  var state = @start
  for position, event in log {
    next = @next(state, event)
    if next == @broken { return :impossible(Violation { position, event, state }) }
    state = next
  }

  :possible(state)
}

// These include both ends of a byte's range, and both sides of its top bit.
const edge_bytes: [u8; 4] = [0, 127, 128, 255]

// Picks bytes from a stretch that may be anything from just long enough to the whole range.
pub fn any_alphabet(edit rng: random.Rng, size: Size) -> List<u8> {
  span = [size, rng.between(size, max(size, 64)), rng.between(size, 256)][rng.below(3)]
  first = rng.between(0, 256 - span)
  var bytes = List.filled_by(span, k => u8(first + k))
  rng.shuffle(edit bytes)
  copy bytes[..size]
}

pub fn any_sport(edit rng: random.Rng) -> Sport { any_sport_of(edit rng, edge_bytes) }

pub fn any_log(edit rng: random.Rng, size: Size) -> List<u8> {
  any_log_of(edit rng, edge_bytes, size)
}

// Each event shuffles the fifteen unbroken states, so that no run ever forgets where it started,
// and a dropped or misplaced event shows in the final state. A few moves may then be left out,
// which soon breaks every state in a long log.
pub fn any_sport_of(edit rng: random.Rng, alphabet: [u8], max_left_out: Size = 2) -> Sport {
  var states = List<State>.filled_by(16, state => State(state))
  rng.shuffle(edit states)
  broken = states.remove(0)

  var moves = List<Move>()
  for event in alphabet {
    var targets = copy states
    rng.shuffle(edit targets)
    for at, from in states { moves.push(Move { from, event, to: targets[at] }) }
  }

  for _ in 0..rng.below(max_left_out + 1) { _ = moves.remove(rng.below(moves.size)) }
  Sport { start: states[0], broken, moves }
}

pub fn any_log_of(edit rng: random.Rng, alphabet: [u8], size: Size) -> List<u8> {
  List.filled_by(size, _ => alphabet[rng.below(alphabet.size)])
}
