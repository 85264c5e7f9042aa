// Stopping an audit after enough bad games.

part of scoring_log

pub data ZeroLimit {}

ZeroLimit is Shown {
  fn text(self) -> Text { "an audit's limit has to be at least 1" }
}

// Returns the same auditor, except that it stops at a log's first `limit` bad games.
pub fn Auditor.with_limit(take self, limit: Size) -> Auditor fails ZeroLimit {
  claim succeeds == (limit > 0)
  claim if succeeds { result == Auditor { ..old self, limit } }
  claim never panics
  claim terminates

  if limit == 0 { fail ZeroLimit {} }
  Auditor { ..self, limit }
}

fn Auditor.is_enough(self, bad_count: Size) -> Bool { @limit is some(limit) and bad_count >= limit }

// Returns the report on a log. The tally covers all of it, or else enough bad games.
fn Auditor.finish(self, take tally: Tally) -> Report {
  if not @is_enough(tally.report.bad_games.size) { @end_game(edit tally) }

  var bad_games = take tally.report.bad_games
  if @limit is some(limit) and bad_games.size >= limit {
    bad_games.truncate(limit)
    return Report { game_count: bad_games[limit - 1].number, bad_games, is_limit_reached: true }
  }

  Report { game_count: tally.report.game_count, bad_games }
}
