// What's proved about an audit, in a keeper's terms. No caller's program holds any of this.

part of scoring_log

// Audits a log in pieces, just as README.md shows. Each piece runs from one position to another,
// so the claims hold wherever the log is cut, in any order, and whatever is left out or repeated.
fn Auditor.audit_in_pieces(self, log: [u8], places: [(Size, Size)]) -> Report fails BadCover {
  proved require every (from, to) in places { from <= to <= log.size }
  claim succeeds == every at in 0..log.size { places.count(((from, to)) => from <= at < to) == 1 }
  claim if succeeds { result == @audit(log) }
  claim never panics
  claim terminates

  pieces = places.map(((from, to)) => @audit_piece(from, log[from..to]))
  prove every at: Int {
    holders(pieces, at) == places.count(((from, to)) => from <= at < to)
  }

  report = @join(pieces, log.size)
  proof has_one_report(
    self,
    log,
    report.game_count,
    report.bad_games,
    @audit(log).game_count,
    @audit(log).bad_games,
  )
  report
}

// A game is listed once if `check` finds fault with it alone, or ends it in a state where it may
// not finish. Otherwise it isn't listed at all.
pub proof fn just_the_bad_games_are_listed(auditor: Auditor, log: [u8], from: Size, to: Size) {
  require auditor.boundary.is_game(log, from, to)

  spec is_good = auditor.rules.check(log[from..to]) is :possible(end) and auditor.may_finish[end]
  claim auditor.audit(log).bad_games.count(game => game.position == from) == Int(not is_good)

  report = auditor.audit(log)
  lists_once(auditor, log, report.game_count, report.bad_games, from, to)
  if auditor.rules.check(log[from..to]) is :impossible(bad) {
    ends_broken(auditor.rules, auditor.rules.start, log[from..to], 0, bad)
  }
}

// Whatever is listed is one of the log's games, with its own number, and with the fault that
// `check` gives it alone. The list is in the log's order.
pub proof fn each_entry_is_right(auditor: Auditor, log: [u8], index: Size) {
  spec report = auditor.audit(log)

  require index < report.bad_games.size

  spec game = report.bad_games[index]
  claim auditor.boundary.is_game(log, game.position, game.position + game.size)
  claim game.number == auditor.boundary.starts_before(log, game.position) + 1
  claim every earlier in report.bad_games[..index] { earlier.position < game.position }
  claim match auditor.rules.check(log[game.position..game.position + game.size]) {
    :possible(end) => game.fault == :unfinished(end)
    :impossible(bad) => game.fault is :impossible(found)
      and found.position == game.position + bad.position
      and found.event == bad.event
      and found.state == bad.state
  }

  lists_games(auditor, log, report.game_count, report.bad_games)
  events = log[game.position..game.position + game.size]
  if game.fault is :impossible(found) {
    never_was_broken(auditor.rules, events, found.position - game.position)
    prove auditor.rules.state_at(events, found.position - game.position + 1) == auditor.rules.broken
  } else {
    never_was_broken(auditor.rules, events, events.size)
  }
}

// Every game is counted, whether it's good or bad.
pub proof fn every_game_is_counted(auditor: Auditor, log: [u8]) {
  claim auditor.audit(log).game_count == auditor.boundary.starts_before(log, log.size)

  lists_games(auditor, log, auditor.audit(log).game_count, auditor.audit(log).bad_games)
}

// The number of games that begin before `end`.
spec fn Boundary.starts_before(self, log: [u8], end: Int) -> Int {
  if end <= 0 {
    0
  } else {
    @starts_before(log, end - 1) + Int(@is_between_games(log, end - 1))
  }
}

proof fn lists_games(auditor: Auditor, log: [u8], count: Int, bad_games: [BadGame]) {
  require auditor.lists(log, count, bad_games)

  claim count == auditor.boundary.starts_before(log, log.size)
  claim every k, game in bad_games {
    auditor.boundary.is_game(log, game.position, game.position + game.size)
      and game.number == auditor.boundary.starts_before(log, game.position) + 1
      and auditor.is_fault(log[game.position..game.position + game.size], game.position, game.fault)
      and every earlier in bad_games[..k] { earlier.position < game.position }
  }

  decreases log.size

  if log.size > 0 {
    from = auditor.boundary.last_start(log)
    kept = bad_games.size - Int(not auditor.is_good(log[from..]))
    lists_games(auditor, log[..from], count - 1, bad_games[..kept])
  }
}

proof fn lists_once(
  auditor: Auditor,
  log: [u8],
  count: Int,
  bad_games: [BadGame],
  from: Int,
  to: Int,
) {
  require auditor.lists(log, count, bad_games), auditor.boundary.is_game(log, from, to)

  claim bad_games.count(game => game.position == from) == Int(not auditor.is_good(log[from..to]))
  decreases log.size

  last = auditor.boundary.last_start(log)
  kept = bad_games.size - Int(not auditor.is_good(log[last..]))
  if to < log.size {
    lists_once(auditor, log[..last], count - 1, bad_games[..kept], from, to)
  }
}

// The plain auditor accepts only one report on a log.
proof fn has_one_report(
  auditor: Auditor,
  log: [u8],
  count: Int,
  bad_games: [BadGame],
  other_count: Int,
  others: [BadGame],
) {
  require auditor.lists(log, count, bad_games), auditor.lists(log, other_count, others)

  claim count == other_count and bad_games == others
  decreases log.size

  if log.size > 0 {
    from = auditor.boundary.last_start(log)
    if auditor.is_good(log[from..]) {
      has_one_report(auditor, log[..from], count - 1, bad_games, other_count - 1, others)
    } else {
      has_one_report(
        auditor,
        log[..from],
        count - 1,
        bad_games[..bad_games.size - 1],
        other_count - 1,
        others[..others.size - 1],
      )
      has_one_fault(
        auditor,
        log[from..],
        from,
        bad_games[bad_games.size - 1].fault,
        others[others.size - 1].fault,
      )
    }
  }
}

proof fn has_one_fault(auditor: Auditor, game: [u8], position: Int, fault: Fault, other: Fault) {
  require auditor.is_fault(game, position, fault), auditor.is_fault(game, position, other)

  claim fault == other

  if fault is :impossible(bad) {
    ends_broken(auditor.rules, auditor.rules.start, game, position, bad)
    never_was_broken(auditor.rules, game, bad.position - position)
    prove auditor.rules.state_at(game, bad.position - position + 1) == auditor.rules.broken
  }

  if other is :impossible(bad) {
    ends_broken(auditor.rules, auditor.rules.start, game, position, bad)
    never_was_broken(auditor.rules, game, bad.position - position)
    prove auditor.rules.state_at(game, bad.position - position + 1) == auditor.rules.broken
  }
}
