test "a log is refused just if it and its listed games are too large for the room" {
  log = "G\n(|)\nG\nG\n"
  limit: Size? = each(none, 1, 3, 4, 1000)
  listed = min(limit else 3, 3)
  needed = log.size + 40 * listed

  lister = Lister.new(limit)
  expect lister.audit(log, needed - 1) is none
  expect lister.audit(log, needed)?.bad_games.size == listed
  expect lister.audit(log, needed) == lister.audit(log, 1_000_000)
}

test "a log that's larger than the room is refused" {
  log = "G".repeat(126) + "\n(|)"
  expect Lister.new(none).audit(log, each(0, log.size - 1)) is none
}
