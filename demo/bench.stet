// Times the package against a plain reader, on 400 MB of invented games.

import scoring_log { Rules, Verdict, Violation }
import ./football { Event }
import ./games

const log_size = 400_000_000

fn read_plainly(rules: Rules, log: [u8]) -> Verdict {
  var state = rules.start
  for position, event in log {
    next = rules.next(state, event)
    if next == rules.broken { return :impossible(Violation { position, event, state }) }
    state = next
  }

  :possible(state)
}

fn time(name: Str, log: [u8], check: fn() -> Verdict) -> Verdict {
  start = Clock.monotonic()
  verdict = check()
  elapsed = Clock.monotonic() - start
  speed = F64(log.size) / 1e9 / elapsed.float_seconds()
  Console.print("  {name} {elapsed.ms()} ms, {speed.to_fixed(1)} GB/s")
  verdict
}

fn compare(rules: Rules, log: [u8]) {
  plain = time("plain reader:", log, () => read_plainly(rules, log))
  fast = time("check:       ", log, () => rules.check(log))
  if fast != plain {
    panic("check says {fast}, but the plain reader says {plain}")
  }

  Console.print("  both say {fast}")
}

fn main() {
  rules = football.rules()
  var log = games.invent(1, log_size)
  Console.print("{log.size.with_commas()} events:")
  compare(rules, log)

  log[log.size - 1] = Event.goal.byte
  Console.print("With a goal after the last game's final whistle:")
  compare(rules, log)
}
