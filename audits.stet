// Listing every bad game in a log.
//
// A whole log and a caller's piece of one are read in the same way, in smaller and smaller units:
// - Batches are read one after another, with a look at the limit after each. With no limit, there's
//   just one (batches.stet).
// - A batch is cut into parts, which the cores read at once. Each gives a `Stretch`, and those are
//   merged in the log's order (stretches.stet).
// - The whole games in a part are taken in runs (whole_games.stet). A run with no bad game is
//   passed over (good_runs.stet), and any other is read a game at a time.
//
// Only a run has to begin and end between games. `audit` and the join of pieces (pieces.stet) each
// end up with a `Tally` of the log, which `finish` turns into the report.

part of scoring_log

// A game's earliest impossible event, placed in the whole log. If it has none, its final state.
pub type Fault = impossible(Violation) | unfinished(State)

// Games are numbered from 1, and `position` is the number of events that come before this one.
pub data BadGame { number: Size, position: Size, size: Size, fault: Fault }

// The bad games are in the log's order. If the limit is reached, the report ends with the last of
// them, and the games after that one aren't counted.
pub data Report {
  game_count: Size = 0,
  bad_games: List<BadGame> = [],
  is_limit_reached: Bool = false,
}

// Lists every bad game in a whole log, up to any limit, on all cores.
pub fn Auditor.audit(self, log: [u8]) -> Report {
  claim @is_audit(log, result)
  claim never panics
  claim terminates

  @audit_at_pace(log, Pace {})
}

fn Auditor.audit_at_pace(self, log: [u8], pace: Pace) -> Report {
  claim @is_audit(log, result)
  claim never panics

  Stretch { rest, .. } = @read_in_batches(log, :log, pace)
  @finish(rest else panic("a log begins with a game"))
}

// Returns the report on a log. The tally covers all of it, or else enough bad games.
fn Auditor.finish(self, take tally: Tally) -> Report {
  proved require tally.size() <= Size.largest(), tally.fits()
  claim every log: [u8] {
    if @has_tallied(log, old tally) { @is_audit(log, result) }
  }

  claim never panics

  if not @is_enough(tally.report.bad_games.size) { @end_game(edit tally) }
  @cut_to_limit(take tally.report)
}

// Returns the same event, as it's placed when `count` more come before it.
fn Violation.after(self, count: Size) -> Violation {
  Violation { ..self, position: count + @position }
}

// Adds the report on the games that come next, after `size` events.
fn Report.append(edit self, later: Report, size: Size) {
  proved require @fits(size), later.fits(Size.largest() - size)
  claim never panics

  spec kept = (old @bad_games).size
  claim @game_count == old @game_count + later.game_count
  claim @bad_games.size == kept + later.bad_games.size and @bad_games[..kept] == old @bad_games
  claim every k, game in later.bad_games {
    @bad_games[kept + k].is_after(game, old @game_count, size)
  }

  for game in later.bad_games { @bad_games.push(game.after(@game_count, size)) }
  @game_count += later.game_count
}

// Returns the same game, as it's placed when `game_count` more, of `size` events, come before it.
fn BadGame.after(self, game_count: Size, size: Size) -> BadGame {
  fault: Fault = match @fault {
    :impossible(violation) => :impossible(violation.after(size))
    :unfinished(state) => :unfinished(state)
  }

  BadGame { number: game_count + @number, position: size + @position, size: @size, fault }
}
