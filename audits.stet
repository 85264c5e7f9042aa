// Listing every bad game in a log.

part of scoring_log

// A game's earliest impossible event, placed in the whole log. If it has none, its final state.
pub type Fault = impossible(Violation) | unfinished(State)

// Games are numbered from 1, and `position` is the number of events that come before this one.
pub data BadGame { number: Size, position: Size, size: Size, fault: Fault }

// The bad games are in the log's order. If the limit is reached, the report ends with the last of
// them, and the games after that one aren't counted.
pub data Report {
  game_count: Size = 0,
  bad_games: List<BadGame> = [],
  is_limit_reached: Bool = false,
}

// Lists every bad game in a whole log, up to any limit, on all cores.
pub fn Auditor.audit(self, log: [u8]) -> Report {
  claim @is_audit(log, result)
  claim never panics
  claim terminates

  @audit_in_batches(log, @batch_size())
}

// Returns the same event, as it's placed when `count` more come before it.
fn Violation.after(self, count: Size) -> Violation {
  Violation { ..self, position: count + @position }
}

// Adds the report on the games that come next, after `size` events.
fn Report.append(edit self, later: Report, size: Size) {
  proved require @fits(size), later.fits(Size.largest() - size)
  claim never panics

  spec kept = (old @bad_games).size
  claim @game_count == old @game_count + later.game_count
  claim @bad_games.size == kept + later.bad_games.size and @bad_games[..kept] == old @bad_games
  claim every k, game in later.bad_games {
    @bad_games[kept + k].is_after(game, old @game_count, size)
  }

  for game in later.bad_games { @bad_games.push(game.after(@game_count, size)) }
  @game_count += later.game_count
}

// Returns the same game, as it's placed when `game_count` more, of `size` events, come before it.
fn BadGame.after(self, game_count: Size, size: Size) -> BadGame {
  fault: Fault = match @fault {
    :impossible(violation) => :impossible(violation.after(size))
    :unfinished(state) => :unfinished(state)
  }

  BadGame { number: game_count + @number, position: size + @position, size: @size, fault }
}
