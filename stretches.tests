import random
import ./model { any_league, goals, impossible }

test "a piece that's read in parts is the same as one that isn't" (seed: u32, size: u8, part: u8) {
  var rng = random.new(seed)
  league = any_league(edit rng)
  auditor = league.auditor()
  piece = league.any_log(edit rng, size)
  expect auditor.read_in_parts(piece, part % 40 + 1) == auditor.read_stretch(piece)
}

test "a piece that would have too many parts is read in larger ones" {
  auditor = goals(:opens('(')).auditor()
  size = each(max_held_parts, max_held_parts + 1, 3 * max_held_parts - 1)
  piece = "G)(GG)(G(".repeat(size).first_bytes(size)
  expect auditor.read_in_parts(piece, 1) == auditor.read_stretch(piece)
}

test "a game of several parts has just its earliest impossible event reported" {
  auditor = goals(:closes(')')).auditor()
  at = each(1, audit_part_size - 1, audit_part_size, 2 * audit_part_size)
  var log = List<u8>.filled(2 * audit_part_size + 2, 'G')
  log[0] = '('
  log[log.size - 1] = '?'
  log[at] = '('

  game = impossible(1, position: 0, size: log.size, at: at, event: '(', state: 1)
  expect auditor.audit(log) == Report { game_count: 1, bad_games: [game] }
}
