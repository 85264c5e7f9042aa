import random
import ./model {
  League, any_league, bounds_of, five_games, goals, impossible, limited_to, three_bad_games,
  unfinished,
}

fn stopped_at(game_count: Size, bad_games: [BadGame]) -> Report {
  Report { game_count, bad_games, is_limit_reached: true }
}

test "an audit that reaches its limit ends with the last game that it lists" {
  expect limited_to(1).audit(five_games) == stopped_at(2, three_bad_games()[..1])
  expect limited_to(2).audit(five_games) == stopped_at(3, three_bad_games()[..2])
}

test "a limit is reached even if no bad game is left out" {
  expect limited_to(3).audit(five_games) == stopped_at(4, three_bad_games())
  expect limited_to(1).audit("(G)(G")
    == stopped_at(2, [unfinished(2, position: 3, size: 2, state: 1)])
}

test "a limit that isn't reached leaves the full report" {
  full = Report { game_count: 5, bad_games: three_bad_games(), is_limit_reached: false }
  expect goals(:opens('(')).auditor().audit(five_games) == full
  expect limited_to(each(4, 1 << 56)).audit(five_games) == full
  expect limited_to(1).audit("") == Report { game_count: 0 }
  expect limited_to(1).audit("(G)()") == Report { game_count: 2 }
}

test "a limit of 0 is refused" {
  expect limited_to(0) fails ZeroLimit {}
  expect "{ZeroLimit {}}" == "an audit's limit has to be at least 1"
}

test "a new limit replaces the old one" {
  expect limited_to(1).with_limit(3).audit(five_games) == stopped_at(4, three_bad_games())
}

fn three_pieces(auditor: Auditor) -> List<PieceAudit> {
  pieces: List<(Size, Str)> = [(0, "(GG)("), (5, "G)G(G(x"), (12, ")G)()")]
  pieces.map(((position, piece)) => auditor.audit_piece(position, piece))
}

test "the last game that a join lists is whole, even if it goes on in the next piece" {
  auditor = limited_to(3)
  expect auditor.join(three_pieces(auditor), 17) == stopped_at(4, three_bad_games())
}

test "a join is refused for a wrong piece that comes after its limit is reached" {
  auditor = limited_to(1)
  pieces = three_pieces(auditor)
  expect auditor.join(pieces[..2], 17) fails BadCover.missing(12)
  expect auditor.join(pieces + [pieces[2]], 17) fails BadCover.covered_twice(12)
  expect auditor.join(pieces, 16) fails BadCover.beyond_end(16)
}

test "any limit gives the plain reader's report, wherever a log is cut in three" {
  boundary = each(Boundary.opens('('), Boundary.closes(')'))
  league = League { ..goals(boundary), limit: Size(each(1..=7)) }
  auditor = league.auditor()
  log = ")(GG)(G)G(G(x)G)()(("
  expected = league.audit(log)
  for first in 0..=log.size {
    for second in first..=log.size {
      places: List<(Size, Size)> = [(second, log.size), (first, second), (0, first)]
      expect auditor.audit_in_pieces(log, places) == expected
    }
  }
}

// The limit is anything from 1 to just over the number of bad games.
fn any_limited_audit(edit rng: random.Rng, size: Size) -> (League, List<u8>) {
  league = any_league(edit rng)
  log = league.any_log(edit rng, size)
  limit = Size(rng.between(1, league.audit(log).bad_games.size + 1))
  (League { ..league, limit }, log)
}

test "a limited report is the plain reader's, whole or in shuffled pieces" (
  seed: u32,
  size: u8,
  cuts: [u8],
) {
  var rng = random.new(seed)
  (league, log) = any_limited_audit(edit rng, size)
  auditor = league.auditor()
  expect auditor.audit(log) == league.audit(log)

  bounds = bounds_of(cuts, log.size)
  var places = List.filled_by(bounds.size - 1, k => (Size(bounds[k]), Size(bounds[k + 1])))
  rng.shuffle(edit places)
  expect auditor.audit_in_pieces(log, places) == league.audit(log)
}

test "reading stops at the end of the last game that's wanted, however long the runs are" (
  seed: u32,
  size: u8,
  run: u8,
) {
  var rng = random.new(seed)
  (league, log) = any_limited_audit(edit rng, size)
  plain = league.audit(log)
  (report, end) = league.auditor().read_games(log, run % 20)
  expect report.game_count == plain.game_count and report.bad_games == plain.bad_games
  expect end
    == if plain.is_limit_reached and plain.bad_games.last() is some(last) {
      last.position + last.size
    } else {
      log.size
    }
}

test "the size of the parts or batches doesn't change a limited report" (
  seed: u32,
  size: u8,
  part: u8,
) {
  var rng = random.new(seed)
  (league, log) = any_limited_audit(edit rng, size)
  auditor = league.auditor()
  expected = league.audit(log)
  step: BatchSize = part % 40 + 1
  expect auditor.audit_at_pace(log, Pace { max_size: step }) == expected
  for stretch in [
    auditor.read_in_parts(log, step),
    auditor.read_in_batches(log, :piece, Pace { sample_size: step, max_size: step }),
    auditor.read_in_batches(log, :piece, Pace { sample_size: step, max_size: log.size + 1 }),
  ] {
    piece = PieceAudit { position: 0, size: log.size, settings: auditor.settings(), stretch }
    expect auditor.join([piece], log.size) == expected
  }
}

test "the last game that's wanted is found, however long after the others it comes" {
  auditor = limited_to(100)
  log = "(x)".repeat(99) + "(G)".repeat(100_000) + "(x)".repeat(5)
  early = List.filled_by(99, k => {
    impossible(k + 1, position: 3 * k, size: 3, at: 3 * k + 1, event: 'x', state: 1)
  })

  last = impossible(100_100, position: 300_297, size: 3, at: 300_298, event: 'x', state: 1)
  expected = stopped_at(100_100, early + [last])
  expect auditor.audit(log) == expected
  expect auditor.join([auditor.audit_piece(0, log)], log.size) == expected
}

test "a piece of nothing but bad games keeps no more than are wanted" {
  auditor = goals(each(Boundary.opens('('), Boundary.closes(')'))).auditor().with_limit(3)
  piece = auditor.audit_piece(99, "(x)".repeat(each(10, audit_part_size)))
  expect piece.stretch.bad_count() == 3
}
