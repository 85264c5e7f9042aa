# Notes

## Rules that must always hold
1. My log is judged by exactly the rules that I declared. Rules that contradict each other are refused.
2. A check gives my log the verdict of a plain reader that takes one event at a time: its final state, or else its earliest impossible event. Nothing that comes after that event makes my log good again.
3. An audit lists each bad game once and no good one, with its own number, position and size, and the fault that a plain reader would find in it alone. If my log has fewer bad games than any limit that I gave, I get that full report. Otherwise I'm told that the limit is reached, and get exactly that many of its first bad games, and the number of games is the number of the last one.
4. My verdict or report is the same wherever my log was cut, on any number of threads, and in whatever order its pieces were read.
5. If a piece of my audit is missing or repeated, or has events and other settings than my join's, I get a refusal, never a report. Only other moves can be missed, by the chance that README.md gives. If the settings mean the same, it makes no difference which auditors made the pieces.
6. The demo exits with 0 only if it has read every file that I named, and found each one good.

## Other rules that a user would notice
- A move may be declared twice, or lead to the broken state. If a list of moves has several faults, the first is the one reported.
- An empty log is possible, and ends in the start state.
- `check` may read up to 32 MiB past an impossible event before it stops. `summarize` always reads its whole chunk.
- A finishing state may be named twice, and may be one that no game can reach.
- Settings are compared as they are, and not by what a log could make of them. So a join refuses a piece whose states are numbered differently, or whose moves or finishing states differ only in a state that no game can reach.
- An empty piece of an audit may have any position, even past the log's end. A position past the end that a piece covers is refused as that, even if two pieces cover it.
- `--games` is only an option as the demo's first argument, and `--limit` only directly after it. Anywhere else, each is a file's name.
- The number after `--limit` is in digits alone, so `007` is 7, and `+7` and `1,000` are refused.
- The sample sport keeps no score, so it can't tell whether a game should have gone to extra time or a shoot-out. It also lets a half or a shoot-out end with no kick taken, so `(|)` passes.
- In the sample sport a line ends with LF alone. A CR is an unknown event.
- The demo exits with 1 if a file that it's given is bad or can't be read. It still checks or audits the files after that one.
