// Checks the football logs in the files that it's given, or else a few samples. After `--games`, it
// lists each file's bad games instead, and after `--games --limit N` just the first N of them. It
// exits with 1 if a log is bad or can't be read, and with 2 if N is wrong or there's no file to
// audit.

import io
import runtime
import scoring_log { Auditor, Fault, Rules, Verdict, Violation }
import system
import ./football { Event, Phase }

const samples: List<Text> = [
  "(kppGkt|kpPG)", "(kp|kt|kx|kpp|GGGxG)", "(kpt|kpGkp)G", "(kpGG", "(kpP",
]

const max_limit = 1_000_000_000

// The bytes that each bad game takes in a report.
const bad_game_size = 40

// The memory that a file and its bad games may take. What's really free can't be known, as other
// programs may take it at any time.
fn room() -> Size {
  if runtime.read(:memory_limit) is some(memory) { memory / 2 } else { system.no_limit }
}

fn describe_violation(violation: Violation) -> Text {
  event = Event.all.first_where(known => known.byte == violation.event)
  what = event?.description else "an unknown event"
  "impossible at byte {violation.position}: {what} {Phase.of_state(violation.state).description}"
}

fn describe(verdict: Verdict) -> Text {
  match verdict {
    :possible(state) => "possible, and it ends {Phase.of_state(state).description}"
    :impossible(violation) => describe_violation(violation)
  }
}

fn describe_fault(fault: Fault) -> Text {
  match fault {
    :impossible(violation) => describe_violation(violation)
    :unfinished(state) => "unfinished: it ends {Phase.of_state(state).description}"
  }
}

// Prints the verdict, and returns whether the log is possible.
fn report(rules: Rules, name: Str, log: [u8]) -> Bool {
  verdict = rules.check(log)
  Console.print("{name} is {describe(verdict)}")
  verdict is :possible(_)
}

// Prints each bad game and then the counts, or where it stopped. Returns whether every game is
// good. `limit` is the auditor's.
fn report_games(auditor: Auditor, limit: Size?, name: Str, log: [u8]) -> Bool {
  // If there may be more bad games than fit, the audit stops at the first that doesn't.
  max_listed = (room() - log.size) / bad_game_size
  found = if min(log.size, limit else log.size) <= max_listed {
    auditor.audit(log)
  } else {
    auditor.with_limit(max_listed + 1).audit(log)
  }

  if found.bad_games.size > max_listed {
    Log.line("error: {name}: its bad games are too many for memory, so give a lower --limit")
    return false
  }

  for game in found.bad_games {
    Console.print("{name} game {game.number} is {describe_fault(game.fault)}")
  }

  extent = if found.is_limit_reached { "stopped at game" } else { "games:" }
  Console.print("{name} {extent} {found.game_count}, bad: {found.bad_games.size}")
  found.bad_games.is_empty()
}

// Passes each file's name and contents to `judge`, which returns whether it's good. Returns the
// exit code.
fn judge_files<E>(files: [Setting], judge: fn(Str, [u8]) -> Bool fails E) -> u8 fails E {
  var code: u8 = 0
  for file in files {
    log = io.read("{file}", max_bytes: room()) catch e {
      code = io.report(1, "error: {e}")
      continue
    }

    if not judge("{file}", log) { code = 1 }
  }

  code
}

fn audit_files(limit: Size?, files: [Setting]) -> u8 {
  if files.is_empty() { return io.report(2, "error: --games needs a file to audit") }

  var auditor = football.auditor()
  if limit is some(count) { auditor = auditor.with_limit(count) }
  judge_files(files, (name, log) => report_games(auditor, limit, name, log))
}

fn begins_with(arguments: [Setting], option: Str) -> Bool {
  arguments.first() is some(first) and "{first}" == option
}

fn parse_limit(argument: Setting?) -> Size? {
  limit = try (try argument).to_u64()
  if 1 <= limit <= max_limit { Size(limit) } else { none }
}

fn main() -> u8 {
  arguments = Env.args()
  if begins_with(arguments, "--games") {
    if not begins_with(arguments[1..], "--limit") { return audit_files(none, arguments[1..]) }

    limit = parse_limit(arguments.get(2))
      else return io.report(2, "error: --limit needs a whole number from 1 to {max_limit}")
    return audit_files(limit, arguments[3..])
  }

  rules = football.rules()
  if arguments.is_empty() {
    for sample in samples { _ = report(rules, sample, sample) }
  }

  judge_files(arguments, (name, log) => report(rules, name, log))
}
