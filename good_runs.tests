import random
import ./model { any_league, goals }

test "a run is passed over just when all its games are good" (seed: u32, size: u8) {
  var rng = random.new(seed)
  league = any_league(edit rng)
  auditor = league.auditor()
  log = league.any_log(edit rng, size)
  for end in 1..=log.size by 7 {
    plain = league.audit(log[..end])
    expect auditor.are_all_good(log[..end]) == plain.bad_games.is_empty()
    expect auditor.boundary.count_games(log[..end]) == plain.game_count
  }
}

test "the report is the plain reader's, however long the runs are" (seed: u32, size: u8, run: u8) {
  var rng = random.new(seed)
  league = any_league(edit rng)
  log = league.any_log(edit rng, size)
  expect league.auditor().read_games(log, run % 20) == (league.audit(log), log.size)
}

test "a game may finish in a state other than the start, in the middle of a run" {
  auditor = goals(each(Boundary.opens('('), Boundary.closes(')')), [3], after_game: 3).auditor()
  expect auditor.are_all_good("(G)()(GG)")
  expect not auditor.are_all_good("(G)((GG)")
}
