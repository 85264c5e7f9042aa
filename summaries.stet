// Checking the chunks of a log separately, and joining the results.

part of scoring_log

// What a chunk of `size` events does, whichever state it's entered in. It only has a meaning for
// the rules that made it.
pub type Summary { ends: StateMap, pub readonly size: Size }

// Runs a chunk from every state. That needs nothing from the rest of the log, so chunks can be
// summarized in any order, on any thread.
pub fn Rules.summarize(self, chunk: [u8]) -> Summary {
  Summary { ends: run_from_every_state(@tables, chunk), size: chunk.size }
}

// Returns the state that the chunk ends in, if it's entered in `start`.
pub fn Summary.end_from(self, start: State) -> State { @ends[start] }

// Returns the summary of this chunk followed by `later`.
pub fn Summary.then(self, later: Summary) -> Summary {
  Summary { ends: compose(@ends, later.ends), size: @size + later.size }
}
