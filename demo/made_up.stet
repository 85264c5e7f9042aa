// Makes up a sport with any kinds of event, and invents games of it. Each event that's allowed is
// as likely as any other, so these games are much less repetitive than football's.

import random
import scoring_log { Move, State, max_states }

pub const start: State = 0
pub const broken: State = max_states - 1

// The first of `events` ends a game, from any state. Each of the others is allowed in about three
// states out of four, and leads anywhere.
pub fn moves(seed: Int, events: [u8]) -> List<Move> {
  require not events.is_empty()

  var rng = random.new(seed), all = List<Move>()
  for from in 0..broken {
    all.push(Move { from: State(from), event: events[0], to: start })
    for event in events[1..] {
      if rng.below(4) > 0 {
        all.push(Move { from: State(from), event, to: State(rng.below(broken)) })
      }
    }
  }

  all
}

// Returns whole games of one to two thousand events each, with at least `size` events in all.
pub fn games(seed: Int, sport: [Move], size: Size) -> List<u8> {
  require not sport.is_empty()

  game_end = sport[0].event
  choices = List.filled_by(max_states, state => {
    sport.filter(move => move.from == state and move.event != game_end)
  })

  var rng = random.new(seed), log = List<u8>()
  while log.size < size {
    var state = start
    for _ in 1..rng.between(1000, 2000) {
      move = choices[state][rng.below(choices[state].size)]
      log.push(move.event)
      state = move.to
    }

    log.push(game_end)
  }

  log
}
