// Passing over a run of good games at the speed of a check, however short the games are.

part of scoring_log

// Returns rules for a run of games, in which the boundary also leads from one game to the next.
// It's impossible there unless the game that ends may finish.
fn Rules.for_runs(self, boundary: Boundary, may_finish: [Bool; max_states]) -> Rules {
  proved require not may_finish[@broken]
  claim result.are_for_runs(self, boundary, may_finish)

  byte = boundary.byte()
  var tables = @tables
  for state in 0..max_states {
    (end, next) = match boundary {
      :opens(_) => (State(state), @next(@start, byte))
      :closes(_) => (@next(State(state), byte), @start)
    }

    tables[byte][state] = if may_finish[end] { next } else { @broken }
  }

  Rules { start: @start, broken: @broken, tables, pairs: PairTables.of(tables, @broken) }
}

spec fn Rules.are_for_runs(
  self,
  rules: Rules,
  boundary: Boundary,
  may_finish: [Bool; max_states],
) -> Bool {
  every event: u8, state: State {
    @tables[event][state]
      == if boundary == :opens(event) {
        if may_finish[state] { rules.tables[event][rules.start] } else { rules.broken }
      } else if boundary == :closes(event) {
        if may_finish[rules.tables[event][state]] { rules.start } else { rules.broken }
      } else {
        rules.tables[event][state]
      }
  }
}

// Returns whether every one of some whole games is good.
fn Auditor.are_all_good(self, games: [u8]) -> Bool {
  require games.size > 0
  claim if result { @lists(games, @boundary.count_inside(games) + 1, []) }

  proof run_follows_games(self, games)
  ends = @run_rules.map_of(@boundary.inner(games))
  end = match @boundary {
    :opens(_) => ends[@rules.next(@rules.start, games[0])]
    :closes(_) => @rules.next(ends[@rules.start], games[games.size - 1])
  }

  @may_finish[end]
}

fn Boundary.count_games(self, games: [u8]) -> Size {
  require games.size > 0
  claim result == @count_inside(games) + 1

  count_of(@byte(), @inner(games)) + 1
}

simd fn count_of(byte: u8, events: [u8]) -> Size { events.count(event => event == byte) }

// The number of boundaries that separate two of these games.
spec fn Boundary.count_inside(self, games: [u8]) -> Int {
  require games.size > 0

  match self {
    :opens(byte) => games[1..].count(event => event == byte)
    :closes(byte) => games[..games.size - 1].count(event => event == byte)
  }
}

// The state that `are_all_good` gets to.
spec fn Auditor.end_of_run(self, games: [u8]) -> State {
  require games.size > 0

  match @boundary {
    :opens(_) => state_after(@run_rules.tables, @rules.tables[games[0]][@rules.start], games[1..])
    :closes(_) => @rules.tables[games[games.size - 1]][
      state_after(@run_rules.tables, @rules.start, games[..games.size - 1])
    ]
  }
}

// Unless a run is broken, it ends as its last game does, and the games before that one are good.
proof fn run_follows_games(auditor: Auditor, games: [u8]) {
  require games.size > 0

  spec from = auditor.boundary.last_start(games)
  claim if auditor.end_of_run(games) != auditor.rules.broken {
    auditor.end_of_run(games) == auditor.end_of(games[from..])
      and auditor.lists(games[..from], auditor.boundary.count_inside(games), [])
  }

  if games.size > 1 {
    earlier = games[..games.size - 1]
    run_follows_games(auditor, earlier)

    // The last event either goes on with a game, or begins one if the game before it may finish.
    prove auditor.end_of_run(games)
      == if not auditor.boundary.cuts(games, earlier.size) {
        auditor.rules.tables[games[earlier.size]][auditor.end_of_run(earlier)]
      } else if auditor.may_finish[auditor.end_of_run(earlier)] {
        auditor.rules.tables[games[earlier.size]][auditor.rules.start]
      } else {
        auditor.rules.broken
      }
  }
}
