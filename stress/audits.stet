// Compares the built package's audits with a plain reader's, on logs of full size and real threads.

import parallel
import random
import scoring_log { Auditor, BadGame, Boundary, Fault, Move, Report, Rules, State, Violation }
import /demo/football { Event }
import /demo/games
import ./alphabets { Alphabet }
import ./samples { broken, goal_moves, random_bounds, shuffling_moves, start }

data League { moves: List<Move>, boundary: Boundary, finishing: List<State> }

// This has its own table, so it shares nothing with the package but the league.
fn League.audit_plainly(self, log: [u8], limit: Size? = none) -> Report {
  var next = [[broken; 256]; 16]
  for move in @moves { next[move.from][move.event] = move.to }

  var report = Report {}, position = 0, state = start, fault: Fault? = none
  for at, event in log {
    if fault is none and next[state][event] == broken {
      fault = :impossible(Violation { position: at, event, state })
    }

    state = next[state][event]
    if at + 1 < log.size and @boundary != :closes(event) and @boundary != :opens(log[at + 1]) {
      continue
    }

    report.game_count += 1
    if fault is none and not @finishing.has(state) { fault = :unfinished(state) }
    if fault is some(found) {
      size = at + 1 - position
      report.bad_games.push(BadGame { number: report.game_count, position, size, fault: found })
      if limit == report.bad_games.size { return Report { ..report, is_limit_reached: true } }
    }

    (position, state, fault) = (at + 1, start, none)
  }

  report
}

// Compares a full audit, and one with any limit up to just over the number of bad games. Returns
// the full report.
fn League.compare(self, log: [u8], edit rng: random.Rng) -> Report {
  full = @compare_under(none, log, edit rng)
  _ = @compare_under(Size(rng.between(1, full.bad_games.size + 1)), log, edit rng)
  full
}

// Audits a log whole and in shuffled pieces, and returns the report that they all agree on.
fn League.compare_under(self, limit: Size?, log: [u8], edit rng: random.Rng) -> Report {
  plain = @audit_plainly(log, limit)
  var auditor = Auditor.new(Rules.new(start, broken, @moves), @boundary, @finishing)
  if limit is some(count) { auditor = auditor.with_limit(count) }
  if auditor.audit(log) != plain { panic("the whole log's report isn't the plain reader's") }

  // With few pieces, the cores also share the work on each one.
  for cut_count in [2, 1000] {
    bounds = random_bounds(log.size, cut_count, edit rng)
    var pieces = parallel.filled_by(bounds.size - 1, k => {
      auditor.audit_piece(bounds[k], log[bounds[k]..bounds[k + 1]])
    })

    rng.shuffle(edit pieces)
    if auditor.join(pieces, log.size) != plain {
      panic("the report on {pieces.size} pieces isn't the plain reader's")
    }
  }

  plain
}

fn expect_counts(report: Report, game_count: Int, bad_count: Int) {
  if report.game_count != game_count or report.bad_games.size != bad_count {
    panic("there are unexpectedly {report.game_count} games, and {report.bad_games.size} are bad")
  }
}

fn goals(boundary: Boundary) -> League { League { moves: goal_moves(), boundary, finishing: [0] } }

fn compare_short_games(edit rng: random.Rng) {
  var log = "(GG)".repeat(25_000_000).into_bytes()
  log[50_000_001] = 'x'
  log.truncate(log.size - 1)

  stray = Fault.impossible(Violation { position: 50_000_001, event: 'x', state: 1 })
  expected = Report {
    game_count: 25_000_000,
    bad_games: [
      BadGame { number: 12_500_001, position: 50_000_000, size: 4, fault: stray },
      BadGame { number: 25_000_000, position: 99_999_996, size: 3, fault: :unfinished(1) },
    ],
  }

  for boundary in [Boundary.opens('('), Boundary.closes(')')] {
    report = goals(boundary).compare(log, edit rng)
    if report != expected { panic("the short games' report is {report}") }
  }
}

fn compare_extremes(league: League, edit rng: random.Rng) {
  var huge = List<u8>.filled(100_000_000, 'G')
  huge[0] = '('
  huge[huge.size - 1] = ')'
  expect_counts(league.compare(huge, edit rng), 1, bad_count: 0)

  // Each is earlier than the one before it.
  for position in [huge.size - 1, 70_000_000, 1] {
    huge[position] = 'x'
    expect_counts(league.compare(huge, edit rng), 1, bad_count: 1)
  }

  expect_counts(league.compare("(x)".repeat(2_000_000), edit rng), 2_000_000, bad_count: 2_000_000)
}

// A full report on these would take over 5 GB.
fn compare_only_bad_games(league: League, edit rng: random.Rng) {
  log = "(x)".repeat(133_333_334)
  expect_counts(league.compare_under(100, log, edit rng), 100, bad_count: 100)
}

fn compare_football(edit rng: random.Rng) {
  var log = games.invent(3, 400_000_000)
  game_count = log.count(event => event == Event.line_end.byte)
  for k in 0..300 {
    from = k * (log.size / 300)
    log[from + log[from..].find_or_end(Event.final_whistle.byte)] = Event.new_game.byte
  }

  league = League { moves: football.moves(), boundary: :closes('\n'), finishing: [start] }
  expect_counts(league.compare(log, edit rng), game_count, bad_count: 300)
}

// Each game is impossible at its CR. Each piece has some 600 of them, and stops after a few
// batches.
fn compare_cr_lf() {
  log = games.invent(1, 400_000_000).replace("\n", "\r\n")
  var bad_games = List<BadGame>(), position = 0
  for number in 1..=100 {
    at = position + log[position..].find_or_end('\r')
    fault = Fault.impossible(Violation { position: at, event: '\r', state: start })
    bad_games.push(BadGame { number, position, size: at + 2 - position, fault })
    position = at + 2
  }

  auditor = football.auditor().with_limit(100)
  size = 1_000_000
  pieces = parallel.filled_by(log.size.ceil_div(size), k => {
    auditor.audit_piece(k * size, log[k * size..].first_items(size))
  })

  expected = Report { game_count: 100, bad_games, is_limit_reached: true }
  if auditor.audit(log) != expected or auditor.join(pieces, log.size) != expected {
    panic("the report on CR LF lines isn't their first 100 games")
  }
}

// Games are of about `game_size` events.
fn compare_shuffles(alphabet: [u8], game_size: Int, edit rng: random.Rng) {
  moves = shuffling_moves(alphabet, edit rng)
  byte = alphabet[0]
  var log = rng.bytes(1_000_000)
  for edit event in log {
    event = alphabet[max(Int(event) % alphabet.size, min(1, alphabet.size - 1))]
  }

  for _ in 0..log.size / game_size { log[rng.below(log.size)] = byte }
  for _ in 0..5 { log[rng.below(log.size)] = byte -% 1 }

  // One event's moves lead to all of the unbroken states, in a random order.
  finishing = moves.last_items(15).map(move => move.to)
  var league = League { moves, boundary: :opens(byte), finishing }
  for finishing_count in [15, 14, 1] {
    league.finishing.truncate(finishing_count)
    for boundary in [Boundary.opens(byte), Boundary.closes(byte)] {
      league.boundary = boundary
      _ = league.compare(log, edit rng)
    }
  }
}

pub fn compare_all(edit rng: random.Rng) {
  compare_short_games(edit rng)
  compare_extremes(goals(:opens('(')), edit rng)
  compare_extremes(goals(:closes(')')), edit rng)
  compare_only_bad_games(goals(:opens('(')), edit rng)
  compare_only_bad_games(goals(:closes(')')), edit rng)
  compare_football(edit rng)
  compare_cr_lf()
  for alphabet in Alphabet.all {
    for game_size in [10, 3000, 300_000] {
      compare_shuffles(alphabet.events(), game_size, edit rng)
    }
  }
}
