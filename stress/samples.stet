// Sports and cuts that the stress tests share. model.tests gets the sport of README.md here too.

import random
import scoring_log { Move, State }

// Every sport of the stress tests has these.
pub const start: State = 0
pub const broken: State = 15

// The sport of README.md. A game is opened by '(' and closed by ')', which leads to `after_game`,
// and a goal is only possible in between.
pub fn goal_moves(after_game: State = 0, playing: State = 1) -> List<Move> {
  [
    Move { from: 0, event: '(', to: playing },
    Move { from: playing, event: 'G', to: playing },
    Move { from: playing, event: ')', to: after_game },
  ]
}

// Football soon forgets what state it started in. Here every event shuffles the unbroken states, so
// one wrong lookup anywhere shows in the final state.
pub fn shuffling_moves(alphabet: [u8], edit rng: random.Rng) -> List<Move> {
  var moves = List<Move>(), targets = List<State>.filled_by(15, state => State(state))
  for event in alphabet {
    rng.shuffle(edit targets)
    for from, to in targets { moves.push(Move { from: State(from), event, to }) }
  }

  moves
}

// Cuts `size` events anywhere. Piece number `k` runs from `result[k]` to `result[k + 1]`.
pub fn random_bounds(size: Size, cut_count: Size, edit rng: random.Rng) -> List<Int> {
  cuts = List.filled_by(cut_count, _ => rng.below(size + 1))
  [0] + cuts.sorted() + [size]
}
