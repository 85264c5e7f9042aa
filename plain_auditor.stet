// The plain auditor that an audit's claims are stated against. It takes one game at a time, and
// gives it to the plain reader alone. None of this is compiled.

part of scoring_log

// A boundary begins a game at `at`, or ends one just before it.
spec fn Boundary.cuts(self, log: [u8], at: Int) -> Bool {
  match self {
    :opens(byte) => 0 <= at < log.size and log[at] == byte
    :closes(byte) => 0 < at <= log.size and log[at - 1] == byte
  }
}

// The log has whole games on both sides of `at`.
spec fn Boundary.is_between_games(self, log: [u8], at: Int) -> Bool {
  at == 0 or at == log.size or @cuts(log, at)
}

// The events from `from` to `to` are one of the log's games.
spec fn Boundary.is_game(self, log: [u8], from: Int, to: Int) -> Bool {
  0 <= from < to <= log.size
    and @is_between_games(log, from)
    and @is_between_games(log, to)
    and every at in from + 1..to { not @cuts(log, at) }
}

// Where the last game of a log begins.
spec fn Boundary.last_start(self, log: [u8]) -> Int {
  claim if log.size == 0 { result == 0 } else { @is_game(log, result, log.size) }

  if log.size <= 1 { return 0 }
  if @cuts(log, log.size - 1) { log.size - 1 } else { @last_start(log[..log.size - 1]) }
}

spec fn Auditor.end_of(self, game: [u8]) -> State { state_after(@rules.tables, @rules.start, game) }

// No event leads out of the broken state, so a game that may finish has no impossible event.
spec fn Auditor.is_good(self, game: [u8]) -> Bool { @may_finish[@end_of(game)] }

// What's wrong with a bad game that has `position` events before it.
spec fn Auditor.is_fault(self, game: [u8], position: Int, fault: Fault) -> Bool {
  match fault {
    :impossible(violation) => @rules.breaks_at(@rules.start, game, position, violation)
    :unfinished(state) => state == @end_of(game) and state != @rules.broken
  }
}

// The log has `count` games, and these are the bad ones.
spec fn Auditor.lists(self, log: [u8], count: Int, bad_games: [BadGame]) -> Bool {
  claim if result {
    0 <= count <= log.size and every game in bad_games { game.fits(log.size) }
  }

  if log.size == 0 { return count == 0 and bad_games.size == 0 }

  from = @boundary.last_start(log)
  if @is_good(log[from..]) { return @lists(log[..from], count - 1, bad_games) }

  last = bad_games.last() else return false
  last.number == count
    and last.position == from
    and last.size == log.size - from
    and @is_fault(log[from..], from, last.fault)
    and @lists(log[..from], count - 1, bad_games[..bad_games.size - 1])
}

spec fn Auditor.is_report(self, log: [u8], report: Report) -> Bool {
  @lists(log, report.game_count, report.bad_games)
}

// What a caller is told: the report on the whole log, unless that has enough bad games, and then
// the report on the log up to the end of the last one that's wanted.
spec fn Auditor.is_audit(self, log: [u8], report: Report) -> Bool {
  if not report.is_limit_reached {
    return @is_report(log, report) and if @limit is some(limit) { report.bad_games.size < limit }
  }

  last = report.bad_games.last() else return false
  @limit is some(limit)
    and report.bad_games.size == limit
    and report.game_count == last.number
    and @boundary.is_between_games(log, last.end())
    and @is_report(log[..last.end()], report)
}

spec fn BadGame.end(self) -> Int { @position + @size }

// None of a game's numbers is too large for a log of `size` events.
spec fn BadGame.fits(self, size: Int) -> Bool {
  @number <= size
    and @position < size
    and if @fault is :impossible(violation) { violation.position < size }
}

spec fn Report.fits(self, size: Int) -> Bool {
  @game_count <= size and every game in @bad_games { game.fits(size) }
}

spec fn Verdict.fits(self, size: Int) -> Bool {
  if self is :impossible(violation) { violation.position < size }
}

// This is `game`, as it's placed when `game_count` more games, of `size` events, come before it.
spec fn BadGame.is_after(self, game: BadGame, game_count: Int, size: Int) -> Bool {
  @number == game_count + game.number
    and @position == size + game.position
    and @size == game.size
    and match game.fault {
      :impossible(bad) => @fault is :impossible(moved) and moved.is_after(bad, size)
      :unfinished(_) => @fault == game.fault
    }
}

// A log that's cut between two games has the games of its first half, and then those of its second.
// The first `kept` of `all` are the first half's bad games, and the rest are `later`, moved.
proof fn reports_join(
  auditor: Auditor,
  log: [u8],
  cut: Int,
  count: Int,
  later_count: Int,
  all: [BadGame],
  later: [BadGame],
) {
  require 0 <= cut <= log.size, auditor.boundary.is_between_games(log, cut), later.size <= all.size
  require auditor.lists(log[..cut], count, all[..all.size - later.size])
  require auditor.lists(log[cut..], later_count, later)
  require every k in 0..later.size {
    all[all.size - later.size + k].is_after(later[k], count, cut)
  }

  claim auditor.lists(log, count + later_count, all)
  decreases log.size

  if cut < log.size {
    from = cut + auditor.boundary.last_start(log[cut..])
    prove auditor.boundary.last_start(log) == from
    if auditor.is_good(log[from..]) {
      reports_join(auditor, log[..from], cut, count, later_count - 1, all, later)
    } else {
      reports_join(
        auditor,
        log[..from],
        cut,
        count,
        later_count - 1,
        all[..all.size - 1],
        later[..later.size - 1],
      )
    }
  }
}

// The first `kept` bad games of a log are those of the events up to the end of the last one.
proof fn lists_first_games(auditor: Auditor, log: [u8], count: Int, all: [BadGame], kept: Int) {
  require auditor.lists(log, count, all), 0 < kept <= all.size

  spec last = all[kept - 1]
  claim auditor.boundary.is_between_games(log, last.end())
  claim auditor.lists(log[..last.end()], last.number, all[..kept])

  decreases log.size

  from = auditor.boundary.last_start(log)
  if auditor.is_good(log[from..]) {
    lists_first_games(auditor, log[..from], count - 1, all, kept)
  } else if kept < all.size {
    lists_first_games(auditor, log[..from], count - 1, all[..all.size - 1], kept)
  }
}
