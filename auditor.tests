import ./model { goals }

test "a game needs a state to finish in, and it can't be the broken one" {
  expect goals(:opens('('), finishing: []).auditor() fails BadFinish.no_finishing_state
  expect goals(:opens('('), finishing: [0, 2]).auditor() fails BadFinish.finishes_broken
}

test "a finishing state may be named twice, or be out of reach" {
  expect goals(:opens('('), finishing: [0, 15, 0]).auditor().audit("(G)")
    == Report { game_count: 1 }
}

test "a refusal of the finishing states says what's wrong" {
  expect "{BadFinish.no_finishing_state}" == "there's no state in which a game may finish"
  expect "{BadFinish.finishes_broken}" == "a game can't finish in the broken state"
}
