// Auditing whole games on one thread, a run of them at a time.

part of scoring_log

// Long enough that starting a run costs little, and short enough that reading one again does.
const run_size = 8 * 1024

// Audits some whole games, on one thread. It takes them in runs of over `min_size` events, and only
// looks at each game of a run that has a bad one. It stops after enough bad games, so it also
// returns how many events the report covers.
fn Auditor.read_games(self, games: [u8], min_size: Size) -> (Report, Size) {
  claim @boundary.is_between_games(games, result.1) and @is_report(games[..result.1], result.0)
  claim result.1 == games.size or @is_enough(result.0.bad_games.size)

  var report = Report {}, at: Size = 0
  while at < games.size and not @is_enough(report.bad_games.size) {
    invariant at <= games.size and @boundary.is_between_games(games, at)

    // `report` covers the games before `at`.
    invariant @is_report(games[..at], report)
    decreases games.size - at

    end = @boundary.game_end(games, min(at + min_size, games.size - 1))
    if @are_all_good(games[at..end]) {
      proof reports_join(
        self,
        games[..end],
        at,
        report.game_count,
        @boundary.count_inside(games[at..end]) + 1,
        report.bad_games,
        [],
      )
      report.game_count += @boundary.count_games(games[at..end])
      at = end
    } else {
      at = @add_games(edit report, games[..end], at)
    }
  }

  (report, at)
}

// Adds the games that begin at `from` or later, one at a time, until enough are bad. Returns where
// the last one ends.
fn Auditor.add_games(self, edit report: Report, games: [u8], from: Size) -> Size {
  proved require from <= games.size, @boundary.is_between_games(games, from)
  proved require @is_report(games[..from], report)
  claim @boundary.is_between_games(games, result) and @is_report(games[..result], report)
  claim result == games.size or @is_enough(report.bad_games.size)
  claim result > from or from == games.size or @is_enough((old report).bad_games.size)

  var at = from
  while at < games.size and not @is_enough(report.bad_games.size) {
    invariant at <= games.size and @boundary.is_between_games(games, at)

    // `report` covers the games before `at`.
    invariant @is_report(games[..at], report)
    decreases games.size - at

    end = @boundary.game_end(games, at)
    @add_game(edit report, at, end - at, @read_game(games[at..end]))
    at = end
  }

  at
}

// Counts the game at `position`, and lists it if it's bad. `verdict` is on that game alone.
fn Auditor.add_game(self, edit report: Report, position: Size, size: Size, verdict: Verdict) {
  claim every log: [u8] {
    if log.size == position + size
        and @boundary.is_game(log, position, log.size)
        and @is_report(log[..position], old report)
        and @rules.is_verdict_from(@rules.start, log[position..], verdict) {
      @is_report(log, report)
    }
  } by {
    if log.size == position + size and @boundary.is_game(log, position, log.size) {
      if verdict is :impossible(bad) and @rules.breaks_at(@rules.start, log[position..], 0, bad) {
        ends_broken(@rules, @rules.start, log[position..], 0, bad)
      }
    }
  }

  report.game_count += 1
  fault: Fault = match verdict {
    :possible(state) if @may_finish[state] => return
    :possible(state) => :unfinished(state)
    :impossible(violation) => :impossible(violation.after(position))
  }

  report.bad_games.push(BadGame { number: report.game_count, position, size, fault })
}

fn Auditor.read_game(self, game: [u8]) -> Verdict {
  claim @rules.is_verdict_from(@rules.start, game, result)

  @rules.verdict_by(@rules.map_of(game), @rules.start, game)
}

// Returns the verdict on `events` if they're entered in `entry`. `ends` is their map.
fn Rules.verdict_by(self, ends: StateMap, entry: State, events: [u8]) -> Verdict {
  proved require entry != @broken, is_map_of(@tables, ends, events)
  claim @is_verdict_from(entry, events, result)

  if ends[entry] != @broken { return :possible(ends[entry]) }

  bad = BadChunk { index: 0, offset: 0, size: events.size, entry }
  :impossible(@locate(bad, events) catch _ { panic("some events disagree with their own map") })
}
