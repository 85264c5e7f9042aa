# Notes

## Open questions
- Should the package notice pieces that are mixed up? Today a bad log can pass if its summaries are joined under other rules, out of order, or with one missing or repeated, and `locate` can blame the wrong event if it's given another bad chunk of the same size. A summary could carry a fingerprint of its rules and its chunk's offset, but callers would have to know each offset, and `join` and `then` could fail. Recognizing the chunk would take a hash of every byte.
- May one lookup take two events? The spec says that a byte picks its transition table. Here two neighboring bytes usually pick a table that's made from both of theirs, which is nearly twice as fast. Each chunk is still run from every state together, and each lookup still advances them all.
- Is a log that stops in the middle of a game bad? The spec speaks only of impossible events, so such a log passes, and the caller can judge its final state. The demo exits with 0 for a file that was cut short.
- May a machine leave its broken state? Here it may not, and rules that say it can are refused. A later event would otherwise hide an earlier impossible one.

## Rules that must always hold
1. My log gets the verdict and the final state that a plain reader would give it, taking one event at a time.
2. It doesn't matter where my log was cut, how many threads checked it, or in what order its chunks were checked.
3. If my log is bad, I'm told its earliest impossible event.
4. Nothing that comes after an impossible event makes my log good again.
5. My log is judged by exactly the rules that I declared. Rules that contradict each other are refused.

## Other rules that a user would notice
- A move may be declared twice, or lead to the broken state. Only moves that disagree are refused, and the first fault in the list is the one reported.
- An empty log is possible, and ends in the start state. A chunk may be empty too.
- `check` may read up to 32 MiB past an impossible event before it stops. `summarize` always reads its whole chunk.
- The demo exits with 1 if a file that it's given is bad or can't be read. It still checks the files after that one.
- The sample sport keeps no score, so it can't tell whether a game should have gone to extra time or a shoot-out. It also lets a half or a shoot-out end with no kick taken, so `(|)` passes.
- In the sample sport a line ends with LF alone. A CR is an unknown event.
