test "invented games are possible, and reach every phase but the broken one" {
  rules = football.rules()
  log = invent(1, 400_000)
  expect rules.check(log) == :possible(rules.start)

  var state = rules.start, reached = [false; 16]
  for event in log {
    state = rules.next(state, event)
    reached[state] = true
  }

  expect reached.count(is_reached => is_reached) == 15
}
