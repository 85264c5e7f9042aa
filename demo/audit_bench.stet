// Times audits of football archives, each against a check of a clean log of the same size. Each
// is audited with a limit, and all but one in full too.

import parallel
import scoring_log { Auditor, Report }
import ./football { Event }
import ./games

const archive_size = 400_000_000
const piece_size = 1_000_000
const round_count = 10
const limit = 100

// A full report on `short_bad` would take 8 GB, so it's only audited with a limit.
table Archive | description: Str                       | has_full_audit: Bool {
  invented    | "invented games, 300 of them bad"      | true
  short       | "games of 8 events, 300 of them bad"   | true
  all_bad     | "invented games, all of them bad"      | true
  cr_lf       | "invented games, with CR LF line ends" | true
  short_bad   | "games of 2 events, all of them bad"   | false
  huge        | "one huge game, which is bad"          | true
}

fn Archive.clean_log(self) -> List<u8> {
  match self {
    :invented | :all_bad | :cr_lf => games.invent(1, archive_size)
    :short | :short_bad => "(kp|kt)\n".repeat(archive_size / 8).into_bytes()
    :huge => "(k{"p".repeat(archive_size)}|k)\n".into_bytes()
  }
}

// Turns the archive's clean log into the one that its description promises.
fn Archive.spoil(self, edit log: List<u8>) {
  match self {
    :invented | :short | :huge => spoil_whistles(edit log, gap: log.size.ceil_div(300))
    :all_bad => spoil_whistles(edit log, gap: 1)
    :cr_lf => log = log.replace("\n", "\r\n")
    :short_bad => log = "G\n".repeat(archive_size / 2).into_bytes()
  }
}

// Turns final whistles into the starts of games, at least `gap` events apart.
fn spoil_whistles(edit log: [u8], gap: Int) {
  var from = 0
  while from < log.size and log[from..].find(Event.final_whistle.byte) is some(distance) {
    log[from + distance] = Event.new_game.byte
    from += max(gap, distance + 1)
  }
}

fn audit_in_pieces(auditor: Auditor, log: [u8]) -> Report {
  pieces = parallel.filled_by(log.size.ceil_div(piece_size), k => {
    auditor.audit_piece(k * piece_size, log[k * piece_size..].first_items(piece_size))
  })

  auditor.join(pieces, log.size)
}

fn time<E>(name: Str, work: fn() -> Text fails E) fails E {
  var best = 1h, answer = ""
  for _ in 0..round_count {
    start = Clock.monotonic()
    answer = work()
    best = min(best, Clock.monotonic() - start)
  }

  milliseconds = (best.float_seconds() * 1e3).to_fixed(1)
  Console.print("  {name.pad_end(16)} best {milliseconds.pad_start(6)} ms, {answer}")
}

fn counts(report: Report) -> Text { "games: {report.game_count}, bad: {report.bad_games.size}" }

fn main() {
  rules = football.rules()
  auditor = football.auditor()
  limited = auditor.with_limit(limit)
  for archive in Archive.all {
    Console.print(archive.description)
    var log = archive.clean_log()
    time("check when clean", () => "{rules.check(log)}")
    time("limit when clean", () => counts(limited.audit(log)))

    archive.spoil(edit log)
    if archive.has_full_audit {
      time("audit whole", () => counts(auditor.audit(log)))
      time("audit in pieces", () => counts(audit_in_pieces(auditor, log)))
    }

    time("limit whole", () => counts(limited.audit(log)))
    time("limit in pieces", () => counts(audit_in_pieces(limited, log)))
  }
}
