// How a caller describes a sport: as a machine that moves from state to state on each event.

part of scoring_log

// With this many, a byte for each state just fills a 128-bit vector.
pub const max_states = 16

pub type State = u8 where it < max_states

// Allows `event` in the state `from`, and says where it leads.
pub data Move { from: State, event: u8, to: State }

pub type BadRules = starts_broken | leaves_broken(Move) | conflict(Move, Move)

BadRules is Shown {
  fn text(self) -> Text {
    match self {
      :starts_broken => "the start state is the broken state"
      :leaves_broken(move) => "event {move.event} leads out of the broken state, to state {move.to}"
      :conflict(first, second) =>
        "in state {first.from}, event {first.event} leads to both {first.to} and {second.to}"
    }
  }
}

// A machine of up to sixteen states. A log begins in `start`, and an event that leads to `broken`
// is impossible.
pub type Rules {
  // The tables come first, so that each starts at a multiple of 16 bytes if the rules do. Otherwise
  // one in four straddles two cache lines, and a run takes about 10% longer.
  tables: [StateMap; 256],
  // These are worked out from `tables`, if the sport has few enough events.
  pairs: PairTables?,
  pub readonly start: State,
  pub readonly broken: State,
  // This rounds the size up to a multiple of 16 bytes, for rules that are kept in a list.
  padding: Int = 0,
}
  claim @start != @broken
  // A chunk's end state shows whether it broke a rule only because no event leads out of `broken`.
  claim every event in 0..256 { @tables[event][@broken] == @broken }
  claim if @pairs is some(pairs) { pairs.agree_with(@tables, @broken) }

// Makes rules from the moves that are allowed. Every other event leads to `broken`.
pub fn Rules.new(start: State, broken: State, moves: [Move]) -> Rules fails BadRules {
  claim succeeds == (start != broken and are_consistent(broken, moves))
  claim if succeeds { result.start == start and result.broken == broken }
  claim if succeeds { has_just(result.tables, broken, moves) }
  claim never panics
  claim terminates

  if start == broken { fail :starts_broken }

  var tables: [StateMap; 256] = [[broken; max_states]; 256]
  var is_declared = [[false; max_states]; 256]
  for move in moves {
    if move.from == broken and move.to != broken { fail :leaves_broken(move) }

    earlier = tables[move.event][move.from]
    if is_declared[move.event][move.from] and earlier != move.to {
      fail :conflict(Move { ..move, to: earlier }, move)
    }

    tables[move.event][move.from] = move.to
    is_declared[move.event][move.from] = true
  }

  Rules { start, broken, tables, pairs: PairTables.of(tables, broken) }
}

// Returns the state that one event leads to.
pub fn Rules.next(self, state: State, event: u8) -> State {
  claim result == state_after(@tables, state, [event])

  @tables[event][state]
}

spec fn declares(moves: [Move], from: State, event: u8) -> Bool {
  any move in moves { move.from == from and move.event == event }
}

// No move leaves the broken state, and no two moves disagree.
spec fn are_consistent(broken: State, moves: [Move]) -> Bool {
  every move in moves {
    (move.from != broken or move.to == broken) and every other in moves {
      if other.from == move.from and other.event == move.event { other.to == move.to }
    }
  }
}

// The tables hold each of the moves, and lead to the broken state everywhere else.
spec fn has_just(tables: [StateMap; 256], broken: State, moves: [Move]) -> Bool {
  (every move in moves { tables[move.event][move.from] == move.to })
    and every event: u8, from: State {
      declares(moves, from, event) or tables[event][from] == broken
    }
}
