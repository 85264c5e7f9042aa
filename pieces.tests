import random
import ./model { any_league, bounds_of, goals, three_bad_games }

fn audit_between(auditor: Auditor, log: [u8], bounds: [Int]) -> List<PieceAudit> {
  List.filled_by(
    bounds.size - 1,
    k => auditor.audit_piece(bounds[k], log[bounds[k]..bounds[k + 1]]),
  )
}

test "the report is the plain reader's, wherever the log is cut and in any order" (
  seed: u32,
  size: u8,
  cuts: [u8],
) {
  var rng = random.new(seed)
  league = any_league(edit rng)
  auditor = league.auditor()
  log = league.any_log(edit rng, size)
  bounds = bounds_of(cuts, log.size)

  var pieces = audit_between(auditor, log, bounds)
  rng.shuffle(edit pieces)
  expect auditor.join(pieces, log.size) == league.audit(log)
}

test "pieces from anywhere give the plain reader's report, or else a refusal" (seed: u32) {
  var rng = random.new(seed)
  league = any_league(edit rng)
  log = league.any_log(edit rng, 3)
  places: List<(Size, Size)> = List.filled_by(rng.below(4), _ => {
    from = rng.between(0, log.size)
    (Size(from), Size(rng.between(from, log.size)))
  })

  if [0, 1, 2].all(at => places.count(((from, to)) => from <= at < to) == 1) {
    expect league.auditor().audit_in_pieces(log, places) == league.audit(log)
  } else {
    expect league.auditor().audit_in_pieces(log, places) fails :missing(_) | :covered_twice(_)
  }
}

test "a log may be cut at any two places, or at every place" {
  league = goals(each(Boundary.opens('('), Boundary.closes(')')))
  auditor = league.auditor()
  log = ")(GG)(G)G(G(x)G)()(("
  expected = league.audit(log)
  for first in 0..=log.size {
    for second in first..=log.size {
      pieces = audit_between(auditor, log, [0, first, second, log.size])
      expect auditor.join(pieces, log.size) == expected
    }
  }

  every_place = List.filled_by(log.size + 1, at => at)
  expect auditor.join(audit_between(auditor, log, every_place), log.size) == expected
}

fn five_pieces(auditor: Auditor) -> List<PieceAudit> {
  pieces: List<(Size, Str)> = [(0, "(GG)("), (5, "G"), (6, ")G(G(x"), (12, ""), (12, ")G)()")]
  pieces.map(((position, piece)) => auditor.audit_piece(position, piece))
}

test "pieces may be joined in reverse" {
  auditor = goals(:opens('(')).auditor()
  expect auditor.join(five_pieces(auditor).reversed(), 17)
    == Report { game_count: 5, bad_games: three_bad_games() }
}

test "a join is refused if a piece is left out, is repeated or runs past the end" {
  auditor = goals(:opens('(')).auditor()
  pieces = five_pieces(auditor)
  expect auditor.join(pieces[..4], 17) fails BadCover.missing(12)
  expect auditor.join(pieces + [pieces[1]], 17) fails BadCover.covered_twice(5)
  expect auditor.join(pieces, 16) fails BadCover.beyond_end(16)
}

test "a position past the end is refused as that, even if two pieces cover it" {
  auditor = goals(:opens('(')).auditor()
  pieces = [0, 3, 3].map(position => auditor.audit_piece(position, "(G)"))
  expect auditor.join(pieces, 3) fails BadCover.beyond_end(3)
  expect auditor.join(pieces, 4) fails BadCover.covered_twice(3)
}

test "an empty log needs no pieces, and an empty piece is ignored wherever it is" {
  auditor = goals(:opens('(')).auditor()
  expect auditor.join([], 0) == Report { game_count: 0 }

  empty = auditor.audit_piece(each(0, 1, 3, 99), "")
  expect auditor.join([empty, auditor.audit_piece(0, "(G)"), empty], 3) == Report { game_count: 1 }
}

test "a piece at the largest position is refused like any other" {
  auditor = goals(:opens('(')).auditor()
  largest: Size = 1 << 56
  far = auditor.audit_piece(largest, "(G)G")
  expect auditor.join([far], 0) fails BadCover.beyond_end(largest)
  expect auditor.join([far], largest) fails BadCover.missing(0)
}

test "a refusal says where the pieces go wrong" {
  expect "{BadCover.missing(12)}" == "no piece covers position 12"
  expect "{BadCover.covered_twice(5)}" == "more than one piece covers position 5"
  expect "{BadCover.beyond_end(16)}" == "a piece covers position 16, which is beyond the log's end"
  expect "{BadCover.other_settings(9)}" == "the piece at position 9 was audited with other settings"
  expect each(
    BadCover.missing(7),
    BadCover.covered_twice(7),
    BadCover.beyond_end(7),
    BadCover.other_settings(7),
  ).position() == 7
}
