// Checking the chunks of a log separately, and joining the results.

part of scoring_log

// What a chunk of `size` events does, whichever state it's entered in. It only has a meaning for
// the rules that made it.
pub type Summary { ends: StateMap, pub readonly size: Size }

// Runs a chunk from every state. That needs nothing from the rest of the log, so chunks can be
// summarized in any order, on any thread. A large one is shared with any cores that are idle.
pub fn Rules.summarize(self, chunk: [u8]) -> Summary {
  claim result.size == chunk.size and is_map_of(@tables, result.ends, chunk)
  claim every start: State { result.end_from(start) == state_after(@tables, start, chunk) }
  claim never panics

  ends = if chunk.size <= max_unshared_size {
    @map_of(chunk)
  } else {
    @map_of_parts(chunk, part_size)
  }

  Summary { ends, size: chunk.size }
}

// One core runs this many events in under 20 us, so other cores would be little help.
const max_unshared_size = 128 * 1024

// A chunk of 1 MB has enough parts of this size to keep the cores evenly busy.
const part_size = 32 * 1024

// However long the chunk is, no more than this many maps are held at once.
const max_held_maps = 512

// Returns the state that `events` lead to from each state, by running parts of at least `min_size`
// events on all cores.
fn Rules.map_of_parts(self, events: [u8], min_size: Size) -> StateMap {
  require min_size > 0
  claim is_map_of(@tables, result, events)

  size = max(min_size, events.size.ceil_div(max_held_maps))
  maps = parallel.filled_by(
    events.size.ceil_div(size),
    k => @map_of(events[k * size..].first_items(size)),
  )

  var ends = unchanged
  for k, map in maps {
    // `ends` covers the parts before this one.
    invariant is_map_of(@tables, ends, events.first_items(k * size))

    proof maps_compose(@tables, ends, map, events, 0, k * size, min((k + 1) * size, events.size))
    ends = compose(ends, map)
  }

  ends
}

// Returns the state that `events` lead to from each state, on one thread.
fn Rules.map_of(self, events: [u8]) -> StateMap {
  claim is_map_of(@tables, result, events)
  claim never allocates

  if events.size >= step_size and @pairs is some(pairs) {
    prove every start: State {
      state_after(@tables, start, events)
        == if pairs.slots.marks_any(events) { @broken } else { pairs.state_after(start, events) }
    } by {
      slots_follow_reader(self, pairs, start, events)
    }

    return pairs.run_from_every_state(@broken, events)
  }

  run_from_every_state(@tables, events)
}

// Returns the state that the chunk ends in, if it's entered in `start`.
pub fn Summary.end_from(self, start: State) -> State { @ends[start] }

// Returns the summary of this chunk followed by `later`.
pub fn Summary.then(self, later: Summary) -> Summary {
  claim result.size == @size + later.size
  claim every start: State { result.end_from(start) == later.end_from(@end_from(start)) }

  Summary { ends: compose(@ends, later.ends), size: @size + later.size }
}

// The first chunk of a log that holds an impossible event. It's number `index` among the chunks,
// begins `offset` events into the log, and is entered in the state `entry`.
pub type BadChunk {
  pub readonly index: Size,
  pub readonly offset: Size,
  pub readonly size: Size,
  pub readonly entry: State,
}

// Either the final state of a log that breaks no rule, or the chunk to pass to `locate`.
pub type Joined = possible(State) | impossible_in(BadChunk)

spec fn state_through(start: State, summaries: [Summary]) -> State {
  last = summaries.last() else return start
  last.ends[state_through(start, summaries[..summaries.size - 1])]
}

// Following the summaries from `entry` leads to this state, or first breaks a rule in this chunk.
spec fn Rules.is_joined_from(self, entry: State, summaries: [Summary], joined: Joined) -> Bool {
  match joined {
    :possible(last) => last == state_through(entry, summaries) and last != @broken
    :impossible_in(bad) => bad.index < summaries.size
      and bad.offset == summaries[..bad.index].sum(summary => summary.size)
      and bad.size == summaries[bad.index].size
      and bad.entry == state_through(entry, summaries[..bad.index])
      and bad.entry != @broken
      and summaries[bad.index].ends[bad.entry] == @broken
  }
}

// Joins the summaries of a log's chunks, which have to be in the log's order.
pub fn Rules.join(self, summaries: [Summary]) -> Joined {
  claim @is_joined_from(@start, summaries, result)

  @join_from(@start, summaries)
}

// Joins the summaries of some of a log's chunks, the first of which is entered in `entry`.
fn Rules.join_from(self, entry: State, summaries: [Summary]) -> Joined {
  proved require entry != @broken
  claim @is_joined_from(entry, summaries, result)

  var state = entry, offset: Size = 0
  for index, summary in summaries {
    // `state` and `offset` cover the chunks before this one, none of which broke a rule.
    invariant state == state_through(entry, summaries[..index]) and state != @broken
    invariant offset == summaries[..index].sum(done => done.size)

    end = summary.end_from(state)
    if end == @broken {
      return :impossible_in(BadChunk { index, offset, size: summary.size, entry: state })
    }

    state = end
    offset += summary.size
  }

  :possible(state)
}

// An impossible event, and the state that it came in. `position` is the number of events that come
// before it in the whole log.
pub data Violation { position: Size, event: u8, state: State }

// `locate` was given something other than the chunk that was summarized.
pub data WrongChunk { index: Size }

WrongChunk is Shown {
  fn text(self) -> Text {
    "these aren't the events that were summarized as chunk {@index}"
  }
}

const block_size = 1024

// Finds the log's earliest impossible event, by a second pass through the one chunk that holds it.
// Fails if `chunk` has the wrong size, or breaks no rule.
pub fn Rules.locate(self, bad: BadChunk, chunk: [u8]) -> Violation fails WrongChunk {
  claim if bad.entry != @broken {
    succeeds == (chunk.size == bad.size and state_after(@tables, bad.entry, chunk) == @broken)
  }

  claim if succeeds and bad.entry != @broken { @breaks_at(bad.entry, chunk, bad.offset, result) }

  if chunk.size != bad.size { fail WrongChunk { index: bad.index } }

  // The vector code passes over the blocks that break no rule, and the rest are read one at a time.
  var state = bad.entry, from: Size = 0
  while chunk.size - from > block_size {
    // `state` covers the events before `from`, none of which broke a rule.
    invariant from <= chunk.size and state == state_after(@tables, bad.entry, chunk[..from])
    invariant state != @broken or bad.entry == @broken

    end = @map_of(chunk[from..from + block_size])[state]
    proof resumes_at(@tables, bad.entry, chunk[..from + block_size], from)
    if end == @broken { break }
    state = end
    from += block_size
  }

  for at in from..chunk.size {
    invariant state == state_after(@tables, bad.entry, chunk[..at])
    invariant state != @broken or bad.entry == @broken

    event = chunk[at]
    next = @next(state, event)
    proof stays_broken(self, chunk[at + 1..])
    proof resumes_at(@tables, bad.entry, chunk, at + 1)
    if next == @broken { return Violation { position: bad.offset + at, event, state } }
    state = next
  }

  fail WrongChunk { index: bad.index }
}
