// Passing over a run of good games at the speed of a check, however short the games are.

part of scoring_log

// Returns rules for a run of games, in which the boundary also leads from one game to the next.
// It's impossible there unless the game that ends may finish.
fn Rules.for_runs(self, boundary: Boundary, may_finish: [Bool; max_states]) -> Rules {
  byte = boundary.byte()
  var tables = @tables
  for state in 0..max_states {
    (end, next) = match boundary {
      :opens(_) => (State(state), @next(@start, byte))
      :closes(_) => (@next(State(state), byte), @start)
    }

    tables[byte][state] = if may_finish[end] { next } else { @broken }
  }

  Rules { start: @start, broken: @broken, tables, pairs: PairTables.of(tables, @broken) }
}

// Returns whether every one of some whole games is good.
fn Auditor.are_all_good(self, games: [u8]) -> Bool {
  require games.size > 0

  ends = @run_rules.map_of(@boundary.inner(games))
  end = match @boundary {
    :opens(_) => ends[@rules.next(@rules.start, games[0])]
    :closes(_) => @rules.next(ends[@rules.start], games[games.size - 1])
  }

  @may_finish[end]
}

fn Boundary.count_games(self, games: [u8]) -> Size {
  require games.size > 0

  count_of(@byte(), @inner(games)) + 1
}

simd fn count_of(byte: u8, events: [u8]) -> Size { events.count(event => event == byte) }
