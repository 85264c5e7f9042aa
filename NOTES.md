# Notes

## Open questions
- Is a log that stops in the middle of a game bad? The spec speaks only of impossible events, so such a log passes, and the caller can judge its final state.
- May a machine leave its broken state? Here it may not, and rules that say it can are refused. A later event would otherwise hide an earlier impossible one.

## Rules that must always hold
1. My log gets the verdict and the final state that a plain reader would give it, taking one event at a time.
2. It doesn't matter where my log was cut, how many threads checked it, or in what order its chunks were checked.
3. If my log is bad, I'm told its earliest impossible event.
4. Nothing that comes after an impossible event makes my log good again.
5. My log is judged by exactly the rules that I declared. Rules that contradict each other are refused.
