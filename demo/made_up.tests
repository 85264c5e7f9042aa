import scoring_log { Rules }

test "invented games are possible, and use every kind of event" {
  sport = moves(1, ".abcdefghijk")
  log = games(1, sport, 5000)
  expect Rules.new(start, broken, sport).check(log) == :possible(start)
  expect Set.of(log).size == 12
}
