// Checks the football logs in the files that it's given, or else a few samples. After `--games`, it
// lists each file's bad games instead, and after `--games --limit N` just the first N of them. It
// exits with 1 if a log is bad or can't be read, and with 2 if N is wrong or there's no file to
// audit.

import io
import runtime
import scoring_log { Fault, Report, Rules, Verdict, Violation }
import system
import ./football { Event, Phase }
import ./listing { Lister }

const samples: List<Text> = [
  "(kppGkt|kpPG)", "(kp|kt|kx|kpp|GGGxG)", "(kpt|kpGkp)G", "(kpGG", "(kpP",
]

const max_limit = 1_000_000_000

// The memory that a file and its bad games may take. What's really free can't be known, as other
// programs may take it at any time.
fn room() -> Size {
  if runtime.read(:memory_limit) is some(memory) { memory / 2 } else { system.no_limit }
}

fn describe_violation(violation: Violation) -> Text {
  event = Event.all.first_where(known => known.byte == violation.event)
  what = event?.description else "an unknown event"
  "impossible at byte {violation.position}: {what} {Phase.of_state(violation.state).description}"
}

fn describe(verdict: Verdict) -> Text {
  match verdict {
    :possible(state) => "possible, and it ends {Phase.of_state(state).description}"
    :impossible(violation) => describe_violation(violation)
  }
}

fn describe_fault(fault: Fault) -> Text {
  match fault {
    :impossible(violation) => describe_violation(violation)
    :unfinished(state) => "unfinished: it ends {Phase.of_state(state).description}"
  }
}

// Prints the verdict, and returns whether the log is possible.
fn check_log(rules: Rules, name: Str, log: [u8]) -> Bool {
  verdict = rules.check(log)
  Console.print("{name} is {describe(verdict)}")
  verdict is :possible(_)
}

// Prints the report, and returns whether every game is good.
fn audit_log(lister: Lister, name: Str, log: [u8]) -> Bool {
  report = lister.audit(log, room()) else {
    Log.line("error: {name}: its bad games are too many for memory, so give a lower --limit")
    return false
  }

  print_report(name, report)
  report.bad_games.is_empty()
}

// Prints each bad game and then the counts, or where the audit stopped.
fn print_report(name: Str, report: Report) {
  for game in report.bad_games {
    Console.print("{name} game {game.number} is {describe_fault(game.fault)}")
  }

  extent = if report.is_limit_reached { "stopped at game" } else { "games:" }
  Console.print("{name} {extent} {report.game_count}, bad: {report.bad_games.size}")
}

// Passes each file's name and contents to `judge`, which returns whether it's good. Returns the
// exit code.
fn judge_files<E>(files: [Setting], judge: fn(Str, [u8]) -> Bool fails E) -> u8 fails E {
  var code: u8 = 0
  for file in files {
    log = io.read("{file}", max_bytes: room()) catch e {
      code = io.report(1, "error: {e}")
      continue
    }

    if not judge("{file}", log) { code = 1 }
  }

  code
}

fn audit_files(limit: Size?, files: [Setting]) -> u8 {
  if files.is_empty() { return io.report(2, "error: --games needs a file to audit") }

  lister = Lister.new(limit)
  judge_files(files, (name, log) => audit_log(lister, name, log))
}

fn begins_with(arguments: [Setting], option: Str) -> Bool {
  arguments.first() is some(first) and "{first}" == option
}

fn parse_limit(argument: Setting?) -> Size? {
  limit = try (try argument).to_u64()
  if 1 <= limit <= max_limit { Size(limit) } else { none }
}

fn main() -> u8 {
  arguments = Env.args()
  if begins_with(arguments, "--games") {
    if not begins_with(arguments[1..], "--limit") { return audit_files(none, arguments[1..]) }

    limit = parse_limit(arguments.get(2))
      else return io.report(2, "error: --limit needs a whole number from 1 to {max_limit}")
    return audit_files(limit, arguments[3..])
  }

  rules = football.rules()
  if arguments.is_empty() {
    for sample in samples { _ = check_log(rules, sample, sample) }
  }

  judge_files(arguments, (name, log) => check_log(rules, name, log))
}
