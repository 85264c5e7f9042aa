// A plain reader to compare the package with, and the sports and logs that the tests share. The
// reader works from the list of moves, and calls none of the package's functions.

import random
import ./scoring_log {
  Auditor, BadGame, Boundary, Fault, Move, Report, Rules, State, Verdict, Violation,
}
import ./stress/samples { goal_moves }

pub data Sport { start: State, broken: State, moves: List<Move> }

pub fn Sport.next(self, state: State, event: u8) -> State {
  @moves.first_where(move => move.from == state and move.event == event)?.to else @broken
}

pub fn Sport.state_after(self, start: State, events: [u8]) -> State {
  var state = start
  for event in events { state = @next(state, event) }
  state
}

pub fn Sport.read(self, log: [u8]) -> Verdict {
  var state = @start
  for position, event in log {
    next = @next(state, event)
    if next == @broken { return :impossible(Violation { position, event, state }) }
    state = next
  }

  :possible(state)
}

// These include both ends of a byte's range, and both sides of its top bit.
const edge_bytes: [u8; 4] = [0, 127, 128, 255]

// Picks bytes from a stretch that may be anything from just long enough to the whole range.
pub fn any_alphabet(edit rng: random.Rng, size: Size) -> List<u8> {
  span = [size, rng.between(size, max(size, 64)), rng.between(size, 256)][rng.below(3)]
  first = rng.between(0, 256 - span)
  var bytes = List.filled_by(span, k => u8(first + k))
  rng.shuffle(edit bytes)
  copy bytes[..size]
}

pub fn any_sport(edit rng: random.Rng) -> Sport { any_sport_of(edit rng, edge_bytes) }

pub fn any_log(edit rng: random.Rng, size: Size) -> List<u8> {
  any_log_of(edit rng, edge_bytes, size)
}

// Each event shuffles the fifteen unbroken states, so that no run ever forgets where it started,
// and a dropped or misplaced event shows in the final state. A few moves may then be left out,
// which soon breaks every state in a long log.
pub fn any_sport_of(edit rng: random.Rng, alphabet: [u8], max_left_out: Size = 2) -> Sport {
  var states = List<State>.filled_by(16, state => State(state))
  rng.shuffle(edit states)
  broken = states.remove(0)

  var moves = List<Move>()
  for event in alphabet {
    var targets = copy states
    rng.shuffle(edit targets)
    for at, from in states { moves.push(Move { from, event, to: targets[at] }) }
  }

  for _ in 0..rng.below(max_left_out + 1) { _ = moves.remove(rng.below(moves.size)) }
  Sport { start: states[0], broken, moves }
}

pub fn any_log_of(edit rng: random.Rng, alphabet: [u8], size: Size) -> List<u8> {
  List.filled_by(size, _ => alphabet[rng.below(alphabet.size)])
}

// Turns drawn cuts into the bounds of pieces that cover `size` events.
pub fn bounds_of(cuts: [u8], size: Size) -> List<Int> {
  [0] + cuts.map(cut => Int(cut) % (size + 1)).sorted() + [size]
}

// A sport, what a game of it is, and how many bad games are enough.
pub data League { sport: Sport, boundary: Boundary, finishing: List<State>, limit: Size? = none }

fn League.games(self, log: [u8]) -> List<List<u8>> {
  var games = List<List<u8>>(), game = List<u8>()
  for event in log {
    if @boundary == :opens(event) { games.push(replace(edit game, [])) }
    game.push(event)
    if @boundary == :closes(event) { games.push(replace(edit game, [])) }
  }

  games.push(game)
  games.filter(events => not events.is_empty())
}

pub fn League.audit(self, log: [u8]) -> Report {
  games = @games(log)
  var bad_games = List<BadGame>(), position = 0
  for index, game in games {
    found: Fault? = match @sport.read(game) {
      :possible(state) => if @finishing.has(state) { none } else { :unfinished(state) }
      :impossible(bad) => :impossible(Violation { ..bad, position: position + bad.position })
    }

    if found is some(fault) {
      bad_games.push(BadGame { number: index + 1, position, size: game.size, fault })
    }

    if @limit == bad_games.size {
      return Report { game_count: index + 1, bad_games, is_limit_reached: true }
    }

    position += game.size
  }

  Report { game_count: games.size, bad_games }
}

// These two are what's compared with the model, and no part of it.
pub fn Sport.rules(self) -> Rules { Rules.new(@start, @broken, @moves) }

pub fn League.auditor(self) -> Auditor {
  auditor = Auditor.new(@sport.rules(), @boundary, @finishing)
  if @limit is some(limit) { auditor.with_limit(limit) } else { auditor }
}

// Anything from no game to every game may be bad. Now and then the boundary is no event at all.
pub fn any_league(edit rng: random.Rng) -> League {
  sport = any_sport_of(edit rng, edge_bytes, max_left_out: [0, 2, 20][rng.below(3)])
  byte = if rng.below(10) == 0 { stray_byte } else { edge_bytes[rng.below(edge_bytes.size)] }

  var states =
    List<State>.filled_by(16, state => State(state)).filter(state => state != sport.broken)
  rng.shuffle(edit states)
  finishing = copy states[..[1, 8, 14, 15][rng.below(4)]]
  League {
    sport,
    boundary: if rng.below(2) == 0 { :opens(byte) } else { :closes(byte) },
    finishing,
  }
}

const stray_byte: u8 = 1

// Its games may be of an event or two, or of hundreds.
pub fn League.any_log(self, edit rng: random.Rng, size: Size) -> List<u8> {
  boundary = match @boundary {
    :opens(byte) | :closes(byte) => byte
  }

  others = edge_bytes.filter(byte => byte != boundary)
  game_size = [2, 8, 100][rng.below(3)]
  List.filled_by(size, _ => {
    if rng.below(game_size) == 0 { boundary } else { others[rng.below(others.size)] }
  })
}

// The sport of README.md, in which ')' leads to `after_game`.
pub fn goal_sport(after_game: State = 0) -> Sport {
  Sport { start: 0, broken: 2, moves: goal_moves(after_game) }
}

pub fn goals(boundary: Boundary, finishing: [State] = [0], after_game: State = 0) -> League {
  League { sport: goal_sport(after_game), boundary, finishing }
}

pub fn limited_to(limit: Size) -> Auditor { goals(:opens('(')).auditor().with_limit(limit) }

pub const five_games = "(GG)(G)G(G(x)G)()"

// The bad ones among `five_games`, if '(' opens them.
pub fn three_bad_games() -> List<BadGame> {
  [
    impossible(2, position: 4, size: 4, at: 7, event: 'G', state: 0),
    unfinished(3, position: 8, size: 2, state: 1),
    impossible(4, position: 10, size: 5, at: 11, event: 'x', state: 1),
  ]
}

pub fn impossible(
  number: Size,
  position: Size,
  size: Size,
  at: Size,
  event: u8,
  state: State,
) -> BadGame {
  BadGame { number, position, size, fault: :impossible(Violation { position: at, event, state }) }
}

pub fn unfinished(number: Size, position: Size, size: Size, state: State) -> BadGame {
  BadGame { number, position, size, fault: :unfinished(state) }
}
