# scoring_log
This Stet package is for programs that keep sports records. It finds events that can't happen in long scoring logs, such as a goal after the final whistle. You describe the sport as a machine of up to sixteen states, and pass a log with one byte for each event.

It does two jobs. A *check* reads the log as one run of events, and returns its final state or its earliest impossible event. An *audit* splits the log into games, and lists every bad one. Both use all of the cores on a log of over 128 KiB, and both can take a log in pieces.

A long log is cut into chunks, and each is run from all sixteen states at once, with one vector shuffle for each event, or for each two events in most sports. So a chunk needs nothing from those before it, and chunks are checked on separate threads and joined afterward.

Add the package to your project with `stet add PATH/TO/THIS/FOLDER sports/scoring_log`. To try either program below, save it there as src/main.stet, and run `stet run`.

## Checking a log
```stet
import sports/scoring_log { Move, Rules }

const stopped = 0
const playing = 1
const broken = 2

fn main() {
  // List what may happen. Any other event leads to the broken state, and nothing leads out of it.
  rules = Rules.new(start: stopped, broken: broken, moves: [
    Move { from: stopped, event: '(', to: playing },
    Move { from: playing, event: 'G', to: playing },
    Move { from: playing, event: ')', to: stopped },
  ])

  match rules.check("(GG)(G)G") {
    :possible(state) => Console.print("fine, and it ends in state {state}")
    :impossible(violation) => Console.print("event {violation.position} can't happen")
  }
}
```
This prints `event 7 can't happen`, as positions count from 0. A `Violation` has the position, the event and the state that it came in. The check stops soon after that event, and the final state of a bad log is always the broken one. A log that stops in the middle of a game is possible, so look at its final state if you need whole games, or audit it.

The states are numbered from 0 to 15. `Rules.new` fails if `start` is `broken`, a move leaves `broken`, or two moves disagree. To take a single event, call `rules.next(state, event)`.

## Auditing a log
An audit reads each game from the start state, whatever came before it. You name the byte that opens or closes a game, and the states in which a game may finish.

```stet
import sports/scoring_log { Auditor, Move, Rules }

const stopped = 0
const playing = 1
const broken = 2

fn main() {
  rules = Rules.new(start: stopped, broken: broken, moves: [
    Move { from: stopped, event: '(', to: playing },
    Move { from: playing, event: 'G', to: playing },
    Move { from: playing, event: ')', to: stopped },
  ])

  auditor = Auditor.new(rules, :opens('('), finishing: [stopped])
  report = auditor.audit("(GG)(G)G(G(x)G)()")
  for game in report.bad_games {
    match game.fault {
      :impossible(bad) => Console.print("game {game.number}: event {bad.position} can't happen")
      :unfinished(state) => Console.print("game {game.number} stops in state {state}")
    }
  }

  Console.print("{report.bad_games.size} of {report.game_count} games are bad")
}
```
This prints:

    game 2: event 7 can't happen
    game 3 stops in state 1
    game 4: event 11 can't happen
    3 of 5 games are bad

The `Report` has the number of games, and the bad ones in the log's order. A `BadGame` has its number (from 1), its position, its size and its fault. The fault is its earliest impossible event, placed in the whole log, or else the state that it stops in.

With `:opens(byte)`, a game begins at each such byte, and any events before the first are a game too. With `:closes(byte)`, a game ends with each, and any events after the last are a game too. The byte belongs to its game, and the rules judge it like any other event, but it's a boundary even where it's impossible. An empty log has no games. `Auditor.new` fails if `finishing` is empty, or has the broken state.

### Stopping after enough bad games
An archive in the wrong form has nothing but bad games, and a few are enough to see why. `auditor.with_limit(limit)` returns an auditor that stops after that many, and fails if `limit` is 0.

A log with fewer bad games than the limit gets its full report. For any other log, the report's `is_limit_reached` is true, even if no bad game is left out. The report then lists just that many, the first in the log, and `game_count` is the number of the last one. With a limit of 2, the audit above lists games 2 and 3, and its `game_count` is 3.

## Logs that come in pieces
If a log is in several files, or is too large for memory, you can cut it anywhere, and read the pieces in any order and on any thread. A piece of over 128 KiB is shared with any idle cores. These two functions give the same answers as `check` and `audit` do on the whole log:

```stet
import sports/scoring_log { Auditor, Report, Rules, Verdict }

// The pieces are in the log's order.
pub fn check_pieces(rules: Rules, pieces: [Str]) -> Verdict {
  summaries = pieces.map(piece => rules.summarize(piece))
  match rules.join(summaries) {
    :possible(state) => :possible(state)
    :impossible_in(bad) => :impossible(rules.locate(bad, pieces[bad.index]))
  }
}

// Each piece comes with its position in the log, and they may be in any order.
pub fn audit_pieces(auditor: Auditor, pieces: [(Size, Str)], log_size: Size) -> Report {
  audits = pieces.map(((position, piece)) => auditor.audit_piece(position, piece))
  auditor.join(audits, log_size)
}
```

### A check in pieces
A summary has a piece's size, and the state that it ends in from each of the sixteen, which `summary.end_from(state)` returns. `rules.join` returns the final state or the first bad piece, and only that piece is needed again. `rules.locate` finds the impossible event in it, and fails if the events that it's given have the wrong size or break no rule.

`summary.then(later)` merges the summaries of two neighboring pieces. They then count as one, so `locate` needs the events of both.

### An audit in pieces
No piece is needed again, and `auditor.join` ignores the empty ones. Unless the others cover the log exactly once, it fails with `:missing`, `:covered_twice` or `:beyond_end`, and the earliest such position. After that, it fails with `:other_settings` if any of them doesn't have this auditor's settings, and gives the position of the earliest one in the log.

An auditor's settings are its rules, its boundary, its finishing states and its limit. Auditors that were made separately can share a log if their settings mean the same, however the moves and the finishing states were listed. A piece only keeps a SHA-256 digest of the moves, so the chance that other moves are taken for the join's is about 1 in 2^256. The start state, the broken state and the other settings are compared exactly.

The limit is one of the auditor's settings, so use the same one for the pieces and for their join. A piece's audit stops when the piece has enough bad games, and the join stops adding pieces when the log has. But the join still has to be given every piece, and refuses them unless they cover the log exactly once and have its settings.

### What's up to you
The package can't catch these mistakes, so each may give you a wrong answer with no warning.
- Join all of one log's summaries, once each and in order, under the rules that made them. Otherwise a bad log can pass.
- Give `locate` the same events again. If you give it others of the same size that also break a rule, it reports that event as if it were your log's.
- Give each piece of an audit its true position, and take all of the pieces from the same log.
- Give an audit's join the log's true size. If you just add up the pieces' sizes, a missing last piece isn't noticed.

## What's proved
These hold for every sport and every log, whether a shuffle takes one event or two. The plain reader here takes one event at a time, and is in plain_reader.stet. The claims about several calls together are in laws.stet.
- Rules allow just the moves that were declared, and are refused in just the three cases above. `next` takes an event as the plain reader does, and no event leads out of the broken state.
- `check` gives the plain reader's verdict: the final state of a good log, or the position, the event and the state of a bad log's earliest impossible event.
- So do `summarize`, `join` and `locate` when they're used together as above, wherever the log is cut, even into empty pieces. `locate` never fails there.
- A log is good up to the event that `check` reports, and bad with it. Nothing that's added after that event changes the verdict.
- A summary has its piece's size, and the plain reader's end state for each of the sixteen starts. Merging the summaries of two neighboring pieces with `then` gives the summary of both.
- Given a bad piece from `join`, `locate` fails just if the events have the wrong size or break no rule.
- `Rules.new`, `check` and the three calls used together always end, and never panic. The vector loops allocate nothing.

These hold for every audit. Its plain reader is in plain_auditor.stet, and the claims about several calls together are in audit_laws.stet.
- An auditor has just the rules, the boundary and the finishing states that it was given. It's refused just if it has no finishing state, or the broken state is one. `with_limit` changes only its limit, and refuses just 0.
- Without a limit, `audit` counts every game, and lists each bad game once and no good one, in the log's order. Each has its own number, position and size. Its fault is the impossible event that `check` finds in that game alone, or else the state that it ends in.
- With a limit of N, a log with fewer than N bad games gets its full report. For any other log, `audit` says that the limit is reached, and lists the full report's first N bad games, unchanged. The number of games is then the last one's number.
- Pieces that cover the log exactly once are never refused, if their auditors' settings mean the same as the join's. They give the same report as its `audit`, wherever the log is cut and in whatever order they're joined.
- Pieces that don't cover it exactly once are refused, even if the limit is reached. The refusal names the earliest position that's wrong, and what's wrong with it.
- Otherwise a piece with events is refused if its start state, broken state, boundary, finishing states, limit or digest of the moves isn't the join's, even if the limit is reached. The refusal names the earliest such piece.
- `Auditor.new`, `with_limit`, `audit`, `audit_piece` and the auditor's `join` always end, and never panic.

### Where the proofs stop
- They're about the source. They trust the compiler, with its vector instructions, and Stet's own libraries, and they suppose that memory doesn't run out.
- They assume that a parallel loop gives a plain loop's result. That's why the number of threads and the order of their work don't matter.
- They suppose that you do what's listed under [What's up to you](#whats-up-to-you).
- It can't be proved that other moves have another digest. That rests on SHA-256, and is tested by changing one move at a time.
- A release under `must not panic` refuses a call of `check`, and an audit too. Put `claim never panics` on the function that calls it instead, which can be proved.

## What's only tested
`stet prove` checks the proofs, and `stet test --scripts` runs the tests.
- Ordinary tests don't run the real vector instructions and threads. So test/large.sh compares an optimized build with a separate plain reader, on checks of up to 300 MB and audits of up to 400 MB, with and without a limit. Its sports include those that begin at byte 0, end at byte 255, just fit the slots or just miss them.
- Three savings are only tested, and the answers are proved with or without them. Most sports get two events to a shuffle. An audit passes over a run of good games without reading each one. A piece's audit stops early under a limit, which batches.tests shows by counting its steps.
- Only tests check which reason `Rules.new` or `Auditor.new` gives for a refusal, and which piece a failure of `locate` names.
- The demo is only tested, as are its sample sport and invented games. test/memory.sh tries its rule on memory.

The total size of summaries that you merge or join, and the position that `locate` reports, are checked at run time, and panic past 2^56 events. Times, memory and how soon `check` or a whole log's audit stops are only measured by hand.

## The demo
demo/football.stet is a sample sport with all sixteen states: football with penalties, extra time and a shoot-out.

    stet build demo/main.stet -o tmp/demo
    tmp/demo                      # checks a few samples
    printf '(kpG|kt)G' > tmp/game.log
    tmp/demo tmp/game.log         # impossible at byte 8: a goal after the final whistle
    printf '(kp|kt)\n(kp|k' > tmp/games.log
    tmp/demo --games tmp/games.log  # game 2 is unfinished: it ends in the second half
    printf '(kp|kt)\r\n(kp|kt)\r\n' > tmp/crlf.log
    tmp/demo --games --limit 1 tmp/crlf.log  # lists game 1, then: stopped at game 1, bad: 1

    stet build demo/bench.stet -o tmp/bench
    tmp/bench                     # invents 400 MB of games in each of five sports, and times them
    tmp/bench football            # or just in one

    stet build demo/audit_bench.stet -o tmp/audit_bench
    tmp/audit_bench               # times audits of 400 MB of football

After `--games`, the demo audits each file, with a game on each line. It prints a line for each bad game and then the counts, and exits with 1 if any game is bad or any file can't be read. A blank line is a game too, and a line with two matches is one game, so a game's number is its line number.

With `--limit N` directly after `--games`, it stops each file at its first N bad games, and then prints the game that it stopped at in place of the counts. If N is missing, or isn't a whole number from 1 to 1,000,000,000, it audits nothing and exits with 2. It also exits with 2 if `--games` is left with no file to audit, as when a file named 2024 is taken for N.

A file has to fit in half of the memory, together with 40 bytes for each bad game that's to be listed. The memory is the machine's, or a container's limit, or `STET_MEMORY` if that's set, as in `STET_MEMORY=2G`. So a machine with 24 GB admits about 12 GB. Any other file counts as one that can't be read, in a check or an audit: the demo names it on standard error, goes on to the next, and exits with 1.

## Speed and memory
The shuffle is only used in an optimized build, and on x86-64 it takes AVX2.

These are typical times for 400 MB in memory, on four shared cores of a 2.7 GHz Xeon. They can vary by a third from run to run. A plain reader takes 620 ms.

| How it's checked | Up to three dozen kinds of event | 200 kinds |
|-|-:|-:|
| Whole, with `check` | 18 ms | 27 ms |
| In pieces of 1 MB, one after another | 23 ms | 34 ms |
| In pieces of 1 MB, with `parallel.map` | 19 ms | 28 ms |
| One game of about 1,500 events at a time, on one core | 65 ms | 110 ms |

A shuffle takes two events at once if the sport's events fit in 62 slots. They always do if they're among 61 consecutive bytes. Elsewhere thirty nearly always do, and three dozen usually do: about one in twelve random sets of 36 letters and digits doesn't. Other sports take one event at a time, and get the same answers.

`Rules` take 66 KiB and a few microseconds to make, so make them once. Checking a clean game allocates nothing, and checking a whole 400 MB log allocates under 100 KiB at a time.

These are the best of ten audits of 400 MB of football, on four shared cores of a 2.1 GHz Xeon, where `check` takes 20 ms on a clean log.

| The log | Whole | In pieces of 1 MB, in parallel |
|-|-:|-:|
| 243,000 games, 300 of them bad | 30 ms | 32 ms |
| 50 million short games, 300 of them bad | 30 ms | 31 ms |
| One huge bad game | 33 ms | 36 ms |
| 243,000 games, all bad | 135 ms | 130 ms |

An audit keeps nothing for a good game. Each bad game takes 40 bytes in the report, and about twice that while the report is made. A piece's result also takes a few hundred bytes of its own. An `Auditor` takes 132 KiB, so make it once.

With a limit of 100, 400 MB of nothing but bad games of two events takes 0.1 ms whole, and under 1 ms in pieces of 1 MB. Either way it needs under 5 MB beyond the log. A limited audit reads 8 MiB at a time, so it may read that far past the last game that it lists, and takes about a fifth longer than a full audit if it never stops.

A piece of over 128 KiB judges from its first 16 KiB how far it has to read. So the invented games with CR LF line ends, which are all bad, take about 30 ms in parallel pieces of 1 MB with a limit of 100, against 135 ms with none. But each piece has to find its own first bad games, so one that has fewer than the limit is read to its end, and small pieces gain less: in pieces of 64 KiB the games of two events take about 20 ms and 40 MB.
