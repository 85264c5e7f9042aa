// Listing every bad game in a log.

part of scoring_log

// A game's earliest impossible event, placed in the whole log. If it has none, its final state.
pub type Fault = impossible(Violation) | unfinished(State)

// Games are numbered from 1, and `position` is the number of events that come before this one.
pub data BadGame { number: Size, position: Size, size: Size, fault: Fault }

// The bad games are in the log's order.
pub data Report { game_count: Size = 0, bad_games: List<BadGame> = [] }

// Lists every bad game in a whole log.
pub fn Auditor.audit(self, log: [u8]) -> Report { @read_games(log) }

// Audits some whole games, on one thread.
fn Auditor.read_games(self, games: [u8]) -> Report {
  var report = Report {}, at: Size = 0
  while at < games.size {
    end = @boundary.game_end(games, at)
    @add_game(edit report, at, end - at, @rules.verdict_from(@rules.start, games[at..end]))
    at = end
  }

  report
}

// Counts the game at `position`, and lists it if it's bad. `verdict` is on that game alone.
fn Auditor.add_game(self, edit report: Report, position: Size, size: Size, verdict: Verdict) {
  report.game_count += 1
  fault: Fault = match verdict {
    :possible(state) if @may_finish[state] => return
    :possible(state) => :unfinished(state)
    :impossible(violation) => :impossible(violation.after(position))
  }

  report.bad_games.push(BadGame { number: report.game_count, position, size, fault })
}

// Returns the verdict on `events` if they're entered in `entry`, on one thread.
fn Rules.verdict_from(self, entry: State, events: [u8]) -> Verdict {
  end = @map_of(events)[entry]
  if end != @broken { return :possible(end) }

  bad = BadChunk { index: 0, offset: 0, size: events.size, entry }
  :impossible(@locate(bad, events) catch _ { panic("some events disagree with their own map") })
}

// Returns the same event, as it's placed when `count` more come before it.
fn Violation.after(self, count: Size) -> Violation {
  Violation { ..self, position: count + @position }
}
