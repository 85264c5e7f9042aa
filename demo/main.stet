// Checks the football logs in the files that it's given, or else a few samples. After `--games`, it
// lists each file's bad games instead. It exits with 1 if a log is bad or can't be read.

import io
import scoring_log { Auditor, Fault, Rules, Verdict, Violation }
import ./football { Event, Phase }

const samples: List<Text> = [
  "(kppGkt|kpPG)", "(kp|kt|kx|kpp|GGGxG)", "(kpt|kpGkp)G", "(kpGG", "(kpP",
]

fn describe_violation(violation: Violation) -> Text {
  event = Event.all.first_where(known => known.byte == violation.event)
  what = event?.description else "an unknown event"
  "impossible at byte {violation.position}: {what} {Phase.of_state(violation.state).description}"
}

fn describe(verdict: Verdict) -> Text {
  match verdict {
    :possible(state) => "possible, and it ends {Phase.of_state(state).description}"
    :impossible(violation) => describe_violation(violation)
  }
}

fn describe_fault(fault: Fault) -> Text {
  match fault {
    :impossible(violation) => describe_violation(violation)
    :unfinished(state) => "unfinished: it ends {Phase.of_state(state).description}"
  }
}

// Prints the verdict, and returns whether the log is possible.
fn report(rules: Rules, name: Str, log: [u8]) -> Bool {
  verdict = rules.check(log)
  Console.print("{name} is {describe(verdict)}")
  verdict is :possible(_)
}

// Prints each bad game and then the counts, and returns whether every game is good.
fn report_games(auditor: Auditor, name: Str, log: [u8]) -> Bool {
  found = auditor.audit(log)
  for game in found.bad_games {
    Console.print("{name} game {game.number} is {describe_fault(game.fault)}")
  }

  Console.print("{name} games: {found.game_count}, bad: {found.bad_games.size}")
  found.bad_games.is_empty()
}

// Passes each file's name and contents to `judge`, which returns whether it's good. Returns the
// exit code.
fn judge_files(files: [Setting], judge: fn(Str, [u8]) -> Bool) -> u8 {
  var code: u8 = 0
  for file in files {
    log = io.read("{file}") catch e {
      code = io.report(1, "error: {e}")
      continue
    }

    if not judge("{file}", log) { code = 1 }
  }

  code
}

fn main() -> u8 {
  arguments = Env.args()
  if arguments.first() is some(first) and "{first}" == "--games" {
    auditor = football.auditor()
    return judge_files(arguments[1..], (name, log) => report_games(auditor, name, log))
  }

  rules = football.rules()
  if arguments.is_empty() {
    for sample in samples { _ = report(rules, sample, sample) }
  }

  judge_files(arguments, (name, log) => report(rules, name, log))
}
