// What's proved about an audit, in a keeper's terms. No caller's program holds any of this.

part of scoring_log

// Audits a log in pieces, just as README.md shows. Each piece runs from one position to another,
// so the claims hold wherever the log is cut, in any order, and whatever is left out or repeated.
fn Auditor.audit_in_pieces(self, log: [u8], places: [(Size, Size)]) -> Report fails BadCover {
  proved require every (from, to) in places { from <= to <= log.size }
  claim succeeds == every at in 0..log.size { places.count(((from, to)) => from <= at < to) == 1 }
  claim if succeeds { result == @audit(log) }
  claim never panics
  claim terminates

  pieces = places.map(((from, to)) => @audit_piece(from, log[from..to]))
  prove every at: Int {
    holders(pieces, at) == places.count(((from, to)) => from <= at < to)
  }

  report = @join(pieces, log.size)
  proof has_one_audit(self, log, report, @audit(log))
  report
}

// A piece of a log, and the auditor that it's given to.
type Share { maker: Auditor, from: Size, to: Size }

// The same, where each piece may be audited by a different auditor.
fn Auditor.audit_in_shares(self, log: [u8], shares: [Share]) -> Report fails BadCover {
  proved require every share in shares { share.from <= share.to <= log.size }

  spec is_covered = every at in 0..log.size {
    shares.count(share => share.from <= at < share.to) == 1
  }

  // Other moves only get by if they have the same digest. No other setting ever does.
  claim if succeeds {
    every share in shares {
      share.from == share.to
        or (@is_set_like(share.maker)
          and digest_of(share.maker.rules.tables) == digest_of(@rules.tables))
    }
  }

  // It makes no difference which auditors made the pieces, if their settings mean the same.
  claim if every share in shares { share.from == share.to or @means_same_as(share.maker) } {
    succeeds == is_covered and if succeeds { result == @audit(log) }
  }

  pieces = shares.map(share => share.maker.audit_piece(share.from, log[share.from..share.to]))
  prove every at: Int {
    holders(pieces, at) == shares.count(share => share.from <= at < share.to)
  }

  prove every k, share in shares {
    if @means_same_as(share.maker) { @has_read(log[share.from..share.to], pieces[k].stretch) }
  } by {
    reads_alike(self, share.maker, log[share.from..share.to], pieces[k].stretch)
  }

  report = @join(pieces, log.size)
  proof if @are_pieces_of(log, pieces) { has_one_audit(self, log, report, @audit(log)) }
  report
}

// A game is listed once if `check` finds fault with it alone, or ends it in a state where it may
// not finish. Otherwise it isn't listed at all. Only a limit can leave a bad game out.
pub proof fn just_the_bad_games_are_listed(auditor: Auditor, log: [u8], from: Size, to: Size) {
  require auditor.boundary.is_game(log, from, to), to <= auditor.audit(log).extent(log)

  spec is_good = auditor.rules.check(log[from..to]) is :possible(end) and auditor.may_finish[end]
  claim auditor.audit(log).bad_games.count(game => game.position == from) == Int(not is_good)

  report = auditor.audit(log)
  lists_once(auditor, log[..report.extent(log)], report.game_count, report.bad_games, from, to)
  if auditor.rules.check(log[from..to]) is :impossible(bad) {
    ends_broken(auditor.rules, auditor.rules.start, log[from..to], 0, bad)
  }
}

// Whatever is listed is one of the log's games, with its own number, and with the fault that
// `check` gives it alone. The list is in the log's order.
pub proof fn each_entry_is_right(auditor: Auditor, log: [u8], index: Size) {
  spec report = auditor.audit(log)

  require index < report.bad_games.size

  spec game = report.bad_games[index]
  claim auditor.boundary.is_game(log, game.position, game.position + game.size)
  claim game.number == auditor.boundary.starts_before(log, game.position) + 1
  claim every earlier in report.bad_games[..index] { earlier.position < game.position }
  claim match auditor.rules.check(log[game.position..game.position + game.size]) {
    :possible(end) => game.fault == :unfinished(end)
    :impossible(bad) => game.fault is :impossible(found) and found.is_after(bad, game.position)
  }

  lists_games(auditor, log[..report.extent(log)], report.game_count, report.bad_games)
  events = log[game.position..game.position + game.size]
  if game.fault is :impossible(found) {
    ends_broken(auditor.rules, auditor.rules.start, events, game.position, found)
    if auditor.rules.check(events) is :impossible(bad) {
      breaks_once(auditor.rules, events, 0, bad, game.position, found)
    }
  }
}

// Every game is counted, whether it's good or bad, as far as the report goes.
pub proof fn every_game_is_counted(auditor: Auditor, log: [u8]) {
  spec report = auditor.audit(log)
  claim report.game_count == auditor.boundary.starts_before(log, report.extent(log))

  lists_games(auditor, log[..report.extent(log)], report.game_count, report.bad_games)
}

// An auditor with no limit never says that it has reached one. With a limit, it gives the full
// report if that has fewer bad games. Otherwise it says so, and lists just the first of them.
pub proof fn a_limit_keeps_the_first_games(auditor: Auditor, limit: Size, log: [u8]) {
  require auditor.limit is none, limit > 0

  spec full = auditor.audit(log)
  spec limited = auditor.with_limit(limit).audit(log)
  claim not full.is_limit_reached
  claim limited.is_limit_reached == (full.bad_games.size >= limit)
  claim if not limited.is_limit_reached { limited == full }
  claim if limited.is_limit_reached {
    limited.bad_games == full.bad_games[..limit]
      and limited.game_count == full.bad_games[limit - 1].number
  }

  agrees_with_longer(auditor.with_limit(limit), log, limited, log.size, full)
}

// The number of events that a report on `log` covers.
spec fn Report.extent(self, log: [u8]) -> Int {
  if @is_limit_reached and @bad_games.last() is some(last) { last.end() } else { log.size }
}

// The number of games that begin before `end`.
spec fn Boundary.starts_before(self, log: [u8], end: Int) -> Int {
  if end <= 0 {
    0
  } else {
    @starts_before(log, end - 1) + Int(@is_between_games(log, end - 1))
  }
}

proof fn lists_games(auditor: Auditor, log: [u8], count: Int, bad_games: [BadGame]) {
  require auditor.lists(log, count, bad_games)

  claim count == auditor.boundary.starts_before(log, log.size)
  claim every k, game in bad_games {
    auditor.boundary.is_game(log, game.position, game.position + game.size)
      and game.number == auditor.boundary.starts_before(log, game.position) + 1
      and auditor.is_fault(log[game.position..game.position + game.size], game.position, game.fault)
      and every earlier in bad_games[..k] { earlier.position < game.position }
  }

  decreases log.size

  if log.size > 0 {
    from = auditor.boundary.last_start(log)
    kept = bad_games.size - Int(not auditor.is_good(log[from..]))
    lists_games(auditor, log[..from], count - 1, bad_games[..kept])
  }
}

proof fn lists_once(
  auditor: Auditor,
  log: [u8],
  count: Int,
  bad_games: [BadGame],
  from: Int,
  to: Int,
) {
  require auditor.lists(log, count, bad_games), auditor.boundary.is_game(log, from, to)

  claim bad_games.count(game => game.position == from) == Int(not auditor.is_good(log[from..to]))
  decreases log.size

  last = auditor.boundary.last_start(log)
  kept = bad_games.size - Int(not auditor.is_good(log[last..]))
  if to < log.size {
    lists_once(auditor, log[..last], count - 1, bad_games[..kept], from, to)
  }
}

// There's only one thing that a caller can be told about a log, whatever the limit is.
proof fn has_one_audit(auditor: Auditor, log: [u8], report: Report, other: Report) {
  require auditor.is_audit(log, report), auditor.is_audit(log, other)

  claim report == other

  if report.extent(log) <= other.extent(log) {
    agrees_with_longer(auditor, log, report, other.extent(log), other)
  } else {
    agrees_with_longer(auditor, log, other, report.extent(log), report)
  }
}

// A report on the first `size` events begins with the games of an audit that went no further.
proof fn agrees_with_longer(
  auditor: Auditor,
  log: [u8],
  report: Report,
  size: Int,
  longer: Report,
) {
  require auditor.is_audit(log, report), report.extent(log) <= size <= log.size
  require auditor.is_report(log[..size], longer)

  claim report.bad_games.size <= longer.bad_games.size
  claim report.bad_games == longer.bad_games[..report.bad_games.size]
  claim if not report.is_limit_reached {
    report.game_count == longer.game_count and report.bad_games == longer.bad_games
  }

  lists_prefix(
    auditor,
    log[..size],
    longer.game_count,
    longer.bad_games,
    report.extent(log),
    report.game_count,
    report.bad_games,
  )
}

// The bad games before a cut are the first of the whole log's.
proof fn lists_prefix(
  auditor: Auditor,
  log: [u8],
  count: Int,
  all: [BadGame],
  cut: Int,
  early_count: Int,
  early: [BadGame],
) {
  require auditor.lists(log, count, all), auditor.boundary.is_between_games(log, cut)
  require auditor.lists(log[..cut], early_count, early)

  claim early.size <= all.size and early == all[..early.size]
  claim if cut == log.size { early_count == count and early == all }
  decreases log.size

  if cut == log.size {
    has_one_report(auditor, log, count, all, early_count, early)
  } else {
    from = auditor.boundary.last_start(log)
    kept = all.size - Int(not auditor.is_good(log[from..]))
    lists_prefix(auditor, log[..from], count - 1, all[..kept], cut, early_count, early)
  }
}

// The plain auditor accepts only one report on a log.
proof fn has_one_report(
  auditor: Auditor,
  log: [u8],
  count: Int,
  bad_games: [BadGame],
  other_count: Int,
  others: [BadGame],
) {
  require auditor.lists(log, count, bad_games), auditor.lists(log, other_count, others)

  claim count == other_count and bad_games == others
  decreases log.size

  if log.size > 0 {
    from = auditor.boundary.last_start(log)
    if auditor.is_good(log[from..]) {
      has_one_report(auditor, log[..from], count - 1, bad_games, other_count - 1, others)
    } else {
      has_one_report(
        auditor,
        log[..from],
        count - 1,
        bad_games[..bad_games.size - 1],
        other_count - 1,
        others[..others.size - 1],
      )
      has_one_fault(
        auditor,
        log[from..],
        from,
        bad_games[bad_games.size - 1].fault,
        others[others.size - 1].fault,
      )
    }
  }
}

proof fn has_one_fault(auditor: Auditor, game: [u8], position: Int, fault: Fault, other: Fault) {
  require auditor.is_fault(game, position, fault), auditor.is_fault(game, position, other)

  claim fault == other

  if fault is :impossible(bad) {
    ends_broken(auditor.rules, auditor.rules.start, game, position, bad)
  }

  if other is :impossible(bad) {
    ends_broken(auditor.rules, auditor.rules.start, game, position, bad)
  }

  if fault is :impossible(bad) and other is :impossible(other_bad) {
    breaks_once(auditor.rules, game, position, bad, position, other_bad)
  }
}
