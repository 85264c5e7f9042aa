import random
import ./model { any_league, five_games, goals, impossible, three_bad_games, unfinished }

test "the report is the plain reader's" (seed: u32, size: u8) {
  var rng = random.new(seed)
  league = any_league(edit rng)
  log = league.any_log(edit rng, size)
  expect league.auditor().audit(log) == league.audit(log)
}

test "a boundary that opens games begins one even where it's impossible" {
  auditor = goals(:opens('(')).auditor()
  expect auditor.audit(five_games) == Report { game_count: 5, bad_games: three_bad_games() }

  expect auditor.rules.check(five_games) is :impossible(Violation { position: 7, .. })
}

test "a boundary that closes games ends one even after an impossible event" {
  expect goals(:closes(')')).auditor().audit(five_games) == Report {
    game_count: 5,
    bad_games: [
      impossible(3, position: 7, size: 6, at: 7, event: 'G', state: 0),
      impossible(4, position: 13, size: 2, at: 13, event: 'G', state: 0),
    ],
  }
}

test "an empty log has no games" {
  boundary = each(Boundary.opens('('), Boundary.closes(')'))
  expect goals(boundary, finishing: [1]).auditor().audit("") == Report { game_count: 0 }
}

test "the events before the first opening are a game, and a last game may be cut off" {
  first = impossible(1, position: 0, size: 1, at: 0, event: 'G', state: 0)
  last = unfinished(3, position: 4, size: 2, state: 1)
  expect goals(:opens('(')).auditor().audit("G(G)(G")
    == Report { game_count: 3, bad_games: [first, last] }
  expect goals(:opens('('), finishing: [0, 1]).auditor().audit("G(G)(G")
    == Report { game_count: 3, bad_games: [first] }
}

test "the rules judge a closing boundary, and the events after the last are a game" {
  expect goals(:closes(')')).auditor().audit("())(G") == Report {
    game_count: 3,
    bad_games: [
      impossible(2, position: 2, size: 1, at: 2, event: ')', state: 0),
      unfinished(3, position: 3, size: 2, state: 1),
    ],
  }
}

test "each game is read from the start state, wherever the last one ended" {
  auditor = goals(:opens('('), finishing: [3], after_game: 3).auditor()
  expect auditor.audit("(G)(G)") == Report { game_count: 2 }
  expect auditor.rules.check("(G)(G)") is :impossible(Violation { position: 3, .. })
}
