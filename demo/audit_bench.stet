// Times audits of football archives, each against a check of a clean log of the same size. Each
// is audited both in full and with a limit.

import parallel
import scoring_log { Auditor, Report }
import ./football { Event }
import ./games

const archive_size = 400_000_000
const piece_size = 1_000_000
const round_count = 10
const limit = 100

table Archive | description: Str {
  invented    | "invented games, 300 of them bad"
  short       | "games of 8 events, 300 of them bad"
  all_bad     | "invented games, all of them bad"
  cr_lf       | "invented games, with CR LF line ends"
  short_bad   | "games of 2 events, all of them bad"
  huge        | "one huge game, which is bad"
}

fn Archive.clean_log(self) -> List<u8> {
  match self {
    :invented | :all_bad | :cr_lf => games.invent(1, archive_size)
    :short | :short_bad => "(kp|kt)\n".repeat(archive_size / 8).into_bytes()
    :huge => "(k{"p".repeat(archive_size)}|k)\n".into_bytes()
  }
}

// Turns final whistles into the starts of games, at least `gap` events apart.
fn spoil(edit log: [u8], gap: Int) {
  var from = 0
  while from < log.size and log[from..].find(Event.final_whistle.byte) is some(distance) {
    log[from + distance] = Event.new_game.byte
    from += max(gap, distance + 1)
  }
}

fn audit_in_pieces(auditor: Auditor, log: [u8]) -> Report {
  pieces = parallel.filled_by(log.size.ceil_div(piece_size), k => {
    auditor.audit_piece(k * piece_size, log[k * piece_size..].first_items(piece_size))
  })

  auditor.join(pieces, log.size)
}

fn time<E>(name: Str, work: fn() -> Text fails E) fails E {
  var best = 1h, answer = ""
  for _ in 0..round_count {
    start = Clock.monotonic()
    answer = work()
    best = min(best, Clock.monotonic() - start)
  }

  milliseconds = (best.float_seconds() * 1e3).to_fixed(1)
  Console.print("  {name.pad_end(16)} best {milliseconds.pad_start(6)} ms, {answer}")
}

fn counts(report: Report) -> Text { "games: {report.game_count}, bad: {report.bad_games.size}" }

fn main() {
  rules = football.rules()
  auditor = football.auditor()
  limited = auditor.with_limit(limit)
  for archive in Archive.all {
    Console.print(archive.description)
    var log = archive.clean_log()
    time("check when clean", () => "{rules.check(log)}")

    time("limit when clean", () => counts(limited.audit(log)))

    // A full report on this one would take 8 GB.
    if archive is :short_bad {
      log = "G\n".repeat(archive_size / 2).into_bytes()
    } else {
      if archive is :cr_lf {
        log = log.replace("\n", "\r\n")
      } else {
        spoil(edit log, gap: if archive is :all_bad { 1 } else { log.size.ceil_div(300) })
      }

      time("audit whole", () => counts(auditor.audit(log)))
      time("audit in pieces", () => counts(audit_in_pieces(auditor, log)))
    }

    time("limit whole", () => counts(limited.audit(log)))
    time("limit in pieces", () => counts(audit_in_pieces(limited, log)))
  }
}
