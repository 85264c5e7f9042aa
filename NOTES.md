# Notes

## Open questions
None.

## Rules that must always hold
Rules 1 to 4 are about a check, which reads a log as one run of events. An audit reads each game by itself.

1. My log gets the verdict and the final state that a plain reader would give it, taking one event at a time.
2. It doesn't matter where my log was cut, how many threads checked it, or in what order its chunks were checked.
3. If my log is bad, I'm told its earliest impossible event.
4. Nothing that comes after an impossible event makes my log good again.
5. My log is judged by exactly the rules that I declared. Rules that contradict each other are refused.
6. My audit lists every bad game once, and no good one, up to any limit that I gave it. Each gets the verdict that a plain reader would give it alone.
7. My report is the same wherever my log was cut, on any number of threads, in any order.
8. If a piece of my audit is missing or repeated, I get a refusal, never a report.
9. Each game listed under a limit has the number, position, size and fault that a full audit gives it.
10. If my limit isn't reached, I get the full report. If it is, I'm told, and exactly that many games are listed. They're the log's first bad games, and the number of games is the number of the last one.
11. If a piece has events, and other settings than my join's, I get a refusal, never a report. Only other moves can be missed, by the chance that README.md gives.
12. If my pieces' settings mean the same as my join's, it makes no difference which auditors made them.
13. The demo exits with 0 only if it has read every file that I named, and found each one good.

## Other rules that a user would notice
- A move may be declared twice, or lead to the broken state. Only moves that disagree are refused, and the first fault in the list is the one reported.
- An empty log is possible, and ends in the start state. A chunk may be empty too.
- `check` may read up to 32 MiB past an impossible event before it stops. `summarize` always reads its whole chunk.
- A finishing state may be named twice, and may be one that no game can reach.
- Settings are compared as they are, and not by what a log could make of them. So a join refuses a piece whose states are numbered differently, or whose moves or finishing states differ only in a state that no game can reach.
- An empty piece of an audit is ignored wherever it's said to be, even past the log's end. A position past the end is refused as that, even if two pieces cover it.
- The demo exits with 1 if a file that it's given is bad or can't be read. It still checks or audits the files after that one.
- `--games` is only an option as the demo's first argument, and is a file's name anywhere else.
- `--limit` is only an option directly after `--games`, and is a file's name anywhere else. Its number is in digits alone, so `007` is 7, and `+7` and `1,000` are refused.
- The sample sport keeps no score, so it can't tell whether a game should have gone to extra time or a shoot-out. It also lets a half or a shoot-out end with no kick taken, so `(|)` passes.
- In the sample sport a line ends with LF alone. A CR is an unknown event.
