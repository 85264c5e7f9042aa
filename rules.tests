const kick_off = Move { from: 0, event: 'k', to: 1 }

test "only the declared moves are allowed" {
  rules = Rules.new(0, 9, [kick_off, Move { from: 15, event: 255, to: 0 }])
  expect rules.next(0, 'k') == 1
  expect rules.next(15, 255) == 0

  var allowed = 0
  for state in 0..16 {
    for event in 0..256 { allowed += Int(rules.next(State(state), u8(event)) != 9) }
  }

  expect allowed == 2
}

test "a move may be repeated, or lead to the broken state" {
  foul = Move { from: 0, event: 'f', to: 9 }
  rules = Rules.new(0, 9, [kick_off, kick_off, foul, Move { from: 9, event: 'k', to: 9 }])
  expect rules.next(0, 'k') == 1 and rules.next(0, 'f') == 9 and rules.next(9, 'k') == 9
}

test "a log can't start out broken" { expect Rules.new(3, 3, []) fails :starts_broken }

test "no move may leave the broken state" {
  pardon = Move { from: 9, event: 'k', to: 1 }
  expect Rules.new(0, 9, [kick_off, pardon]) fails BadRules.leaves_broken(pardon)
}

test "two moves can't disagree, even if one of them leads to the broken state" {
  other = Move { ..kick_off, to: each(State(2), State(9)) }
  expect Rules.new(0, 9, [kick_off, other]) fails BadRules.conflict(kick_off, other)
  expect Rules.new(0, 9, [other, kick_off]) fails BadRules.conflict(other, kick_off)
}

test "the first fault in the list is the one reported" {
  pardon = Move { from: 9, event: 'k', to: 1 }
  other = Move { ..kick_off, to: 2 }
  third = Move { ..kick_off, to: 3 }
  expect Rules.new(0, 9, [kick_off, pardon, other]) fails BadRules.leaves_broken(pardon)
  expect Rules.new(0, 9, [kick_off, other, pardon]) fails BadRules.conflict(kick_off, other)
  expect Rules.new(0, 9, [kick_off, other, third]) fails BadRules.conflict(kick_off, other)
}

test "a refusal says what's wrong" {
  conflict = BadRules.conflict(kick_off, Move { ..kick_off, to: 2 })
  expect "{conflict}" == "in state 0, event 107 leads to both 1 and 2"
}

fn refusal_text(start: State, broken: State, moves: [Move]) -> Text? {
  _ = Rules.new(start, broken, moves) catch e { return "{e}" }
  none
}

test "a broken start is refused before a move that leaves the broken state" {
  moves = [Move { from: 2, event: 'G', to: 1 }]
  expect refusal_text(2, 2, moves) == "the start state is the broken state"
  expect refusal_text(0, 2, moves) == "event 71 leads out of the broken state, to state 1"
}
