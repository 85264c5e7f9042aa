// Stopping an audit after enough bad games.

part of scoring_log

pub data ZeroLimit {}

ZeroLimit is Shown {
  fn text(self) -> Text { "an audit's limit has to be at least 1" }
}

// Returns the same auditor, except that it stops at a log's first `limit` bad games.
pub fn Auditor.with_limit(self, limit: Size) -> Auditor fails ZeroLimit {
  claim succeeds == (limit > 0)
  claim if succeeds { result == Auditor { ..self, limit } }
  claim never panics
  claim terminates

  if limit == 0 { fail ZeroLimit {} }
  Auditor { ..self, limit }
}

fn Auditor.is_enough(self, bad_count: Size) -> Bool { @limit is some(limit) and bad_count >= limit }

// Returns what a caller is told, given the report on all of a log or on enough of it. That's the
// same report, unless it has enough bad games, and then it ends with the last one that's wanted.
fn Auditor.cut_to_limit(self, take report: Report) -> Report {
  claim every log: [u8], size: Size {
    if @boundary.is_between_games(log, size)
        and @is_report(log[..size], old report)
        and (size == log.size or @is_enough((old report).bad_games.size)) {
      @is_audit(log, result)
    }
  }

  spec all = report
  var bad_games = take report.bad_games
  if @limit is some(limit) and bad_games.size >= limit {
    // What's left is the report on the log up to the end of the last game that's kept.
    spec last = bad_games[limit - 1]
    prove every log: [u8] {
      if @is_report(log, all) {
        @boundary.is_between_games(log, last.end())
          and @lists(log[..last.end()], last.number, bad_games[..limit])
      }
    } by {
      lists_first_games(self, log, all.game_count, all.bad_games, limit)
    }

    bad_games.truncate(limit)
    return Report { game_count: bad_games[limit - 1].number, bad_games, is_limit_reached: true }
  }

  Report { game_count: report.game_count, bad_games }
}
