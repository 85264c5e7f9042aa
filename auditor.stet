// How a caller says what a game is: where one ends and the next begins, and how it may finish.

part of scoring_log

// The byte that separates games. It's either the first event of its game or the last.
pub type Boundary = opens(u8) | closes(u8)

fn Boundary.byte(self) -> u8 {
  match self {
    :opens(byte) | :closes(byte) => byte
  }
}

// Leaves out the one event that can't separate two of these games. Where item `k` of the rest is
// the boundary, a game begins at `k + 1`.
fn Boundary.inner(self, games: [u8]) -> [u8] {
  require games.size > 0

  match self {
    :opens(_) => games[1..]
    :closes(_) => games[..games.size - 1]
  }
}

// Returns where the game that holds event number `at` ends.
fn Boundary.game_end(self, games: [u8], at: Int) -> Size {
  require 0 <= at < games.size
  claim at < result <= games.size and @is_between_games(games, result)
  claim every inside in at + 1..result { not @cuts(games, inside) }

  at + @inner(games[at..]).find_or_end(@byte()) + 1
}

// Returns the first place in `events` where a boundary begins a game or has just ended one.
fn Boundary.first_cut(self, events: [u8]) -> Size? {
  claim if result is some(cut) { @cuts(events, cut) }
  claim every at in 0..(result else events.size + 1) { not @cuts(events, at) }

  @cut_at(try events.find(@byte()))
}

fn Boundary.last_cut(self, events: [u8]) -> Size? {
  claim if result is some(cut) { @cuts(events, cut) }
  claim every at in (result else 0) + 1..=events.size { not @cuts(events, at) }

  @cut_at(try events.find_last(@byte()))
}

// Returns the cut that a boundary at `position` makes.
fn Boundary.cut_at(self, position: Size) -> Size {
  match self {
    :opens(_) => position
    :closes(_) => position + 1
  }
}

// Returns how many events have to be read to know of a cut at `cut`.
fn Boundary.size_to_show(self, cut: Size) -> Size {
  match self {
    :opens(_) => cut + 1
    :closes(_) => cut
  }
}

pub type BadFinish = no_finishing_state | finishes_broken

BadFinish is Shown {
  fn text(self) -> Text {
    match self {
      :no_finishing_state => "there's no state in which a game may finish"
      :finishes_broken => "a game can't finish in the broken state"
    }
  }
}

// A sport's rules, and what a game of it is.
pub type Auditor {
  rules: Rules,
  // These are worked out from the other fields, to read many games as one run of events.
  run_rules: Rules,
  // This is only worked out once, as every piece gets a copy.
  moves_digest: Digest,
  boundary: Boundary,
  may_finish: [Bool; max_states],
  // The most bad games that it lists.
  limit: Size?,
}
  claim @limit != 0
  claim not @may_finish[@rules.broken]
  claim @run_rules.are_for_runs(@rules, @boundary, @may_finish)
  claim @moves_digest == digest_of(@rules.tables)

// Makes an auditor for games that `boundary` separates, and that have to end in one of the states
// in `finishing`.
pub fn Auditor.new(take rules: Rules, boundary: Boundary, finishing: [State]) -> Auditor
    fails BadFinish {
  claim succeeds == (finishing.size > 0 and not finishing.has(rules.broken))
  claim if succeeds { result.rules == rules and result.boundary == boundary }
  claim if succeeds { result.limit is none }
  claim if succeeds {
    every state: State { result.may_finish[state] == finishing.has(state) }
  }

  claim never panics
  claim terminates

  if finishing.is_empty() { fail :no_finishing_state }
  if finishing.has(rules.broken) { fail :finishes_broken }

  var may_finish = [false; max_states]
  for state in finishing { may_finish[state] = true }
  run_rules = rules.for_runs(boundary, may_finish)
  moves_digest = digest_of(rules.tables)
  Auditor { rules, run_rules, moves_digest, boundary, may_finish, limit: none }
}
