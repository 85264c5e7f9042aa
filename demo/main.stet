// Checks the football logs in the files that it's given, or else a few samples. After `--games`, it
// lists each file's bad games instead, and after `--games --limit N` just the first N of them. It
// exits with 1 if a log is bad or can't be read, and with 2 if N is wrong or there's no file to
// audit.

import io
import scoring_log { Auditor, Fault, Rules, Verdict, Violation }
import ./football { Event, Phase }

const samples: List<Text> = [
  "(kppGkt|kpPG)", "(kp|kt|kx|kpp|GGGxG)", "(kpt|kpGkp)G", "(kpGG", "(kpP",
]

const max_limit = 1_000_000_000

fn describe_violation(violation: Violation) -> Text {
  event = Event.all.first_where(known => known.byte == violation.event)
  what = event?.description else "an unknown event"
  "impossible at byte {violation.position}: {what} {Phase.of_state(violation.state).description}"
}

fn describe(verdict: Verdict) -> Text {
  match verdict {
    :possible(state) => "possible, and it ends {Phase.of_state(state).description}"
    :impossible(violation) => describe_violation(violation)
  }
}

fn describe_fault(fault: Fault) -> Text {
  match fault {
    :impossible(violation) => describe_violation(violation)
    :unfinished(state) => "unfinished: it ends {Phase.of_state(state).description}"
  }
}

// Prints the verdict, and returns whether the log is possible.
fn report(rules: Rules, name: Str, log: [u8]) -> Bool {
  verdict = rules.check(log)
  Console.print("{name} is {describe(verdict)}")
  verdict is :possible(_)
}

// Prints each bad game and then the counts, or where it stopped. Returns whether every game is
// good.
fn report_games(auditor: Auditor, name: Str, log: [u8]) -> Bool {
  found = auditor.audit(log)
  for game in found.bad_games {
    Console.print("{name} game {game.number} is {describe_fault(game.fault)}")
  }

  extent = if found.is_limit_reached { "stopped at game" } else { "games:" }
  Console.print("{name} {extent} {found.game_count}, bad: {found.bad_games.size}")
  found.bad_games.is_empty()
}

// Passes each file's name and contents to `judge`, which returns whether it's good. Returns the
// exit code.
fn judge_files(files: [Setting], judge: fn(Str, [u8]) -> Bool) -> u8 {
  var code: u8 = 0
  for file in files {
    log = io.read("{file}") catch e {
      code = io.report(1, "error: {e}")
      continue
    }

    if not judge("{file}", log) { code = 1 }
  }

  code
}

fn audit_files(auditor: Auditor, files: [Setting]) -> u8 {
  if files.is_empty() { return io.report(2, "error: --games needs a file to audit") }
  judge_files(files, (name, log) => report_games(auditor, name, log))
}

fn begins_with(arguments: [Setting], option: Str) -> Bool {
  arguments.first() is some(first) and "{first}" == option
}

fn parse_limit(argument: Setting?) -> Size? {
  limit = try (try argument).to_u64()
  if 1 <= limit <= max_limit { Size(limit) } else { none }
}

fn main() -> u8 {
  arguments = Env.args()
  if begins_with(arguments, "--games") {
    auditor = football.auditor()
    if not begins_with(arguments[1..], "--limit") { return audit_files(auditor, arguments[1..]) }

    limit = parse_limit(arguments.get(2))
      else return io.report(2, "error: --limit needs a whole number from 1 to {max_limit}")
    return audit_files(auditor.with_limit(limit), arguments[3..])
  }

  rules = football.rules()
  if arguments.is_empty() {
    for sample in samples { _ = report(rules, sample, sample) }
  }

  judge_files(arguments, (name, log) => report(rules, name, log))
}
