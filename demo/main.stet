// Checks the football logs in the files that it's given, or else a few samples. It exits with 1 if
// a log is bad or can't be read.

import io
import scoring_log { Rules, Verdict }
import ./football { Event, Phase }

const samples: List<Text> = [
  "(kppGkt|kpPG)", "(kp|kt|kx|kpp|GGGxG)", "(kpt|kpGkp)G", "(kpGG", "(kpP",
]

fn describe(verdict: Verdict) -> Text {
  match verdict {
    :possible(state) => "possible, and it ends {Phase.of_state(state).description}"
    :impossible(violation) => {
      event = Event.all.first_where(known => known.byte == violation.event)
      what = event?.description else "an unknown event"
      "impossible at byte {violation.position}: {what} {Phase.of_state(violation.state).description}"
    }
  }
}

// Prints the verdict, and returns whether the log is possible.
fn report(rules: Rules, name: Str, log: [u8]) -> Bool {
  verdict = rules.check(log)
  Console.print("{name} is {describe(verdict)}")
  verdict is :possible(_)
}

fn main() -> u8 {
  rules = football.rules()
  files = Env.args()
  if files.is_empty() {
    for sample in samples { _ = report(rules, sample, sample) }
  }

  var code: u8 = 0
  for file in files {
    log = io.read("{file}") catch e {
      code = io.report(1, "error: {e}")
      continue
    }

    if not report(rules, "{file}", log) { code = 1 }
  }

  code
}
