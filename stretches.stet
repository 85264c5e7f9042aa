// What every audit keeps of the events that it has read, and how neighboring results are merged.
//
// A cut is a place where a boundary separates two games. The events before a piece's first cut
// belong to a game that began earlier, so they're judged from every state. From that cut on, the
// piece reads like a log of its own, whose last game may go on in the next piece.
//
// Once a piece has enough bad games after that cut, none of its later games can be listed, whatever
// comes before it. So its audit stops there, and is just the audit of a shorter piece.

part of scoring_log

// What some neighboring events do, wherever they are in a log. `rest` is none if they have no cut.
// If they're known to begin a log, the lead is empty, and they're all in `rest`.
type Stretch { lead: Lead, rest: Tally? }

// The number of bad games that lie wholly in it.
fn Stretch.bad_count(self) -> Size {
  if @rest is some(tally) { tally.report.bad_games.size } else { 0 }
}

// The events before a stretch's first cut, with their verdict from each state.
type Lead { size: Size, verdicts: [Verdict; max_states] }
  claim every verdict in @verdicts { verdict.fits(@size) }

const empty_lead = Lead { size: 0, verdicts: verdicts_on_nothing() }

fn verdicts_on_nothing() -> [Verdict; max_states] {
  var verdicts = [Verdict.possible(0); max_states]
  for entry in 0..max_states { verdicts[entry] = :possible(State(entry)) }
  verdicts
}

// An audit so far, of events that begin with a game. Its positions count from the first of them.
// `report` covers the first `reported_size`, and the rest are a game that's still open.
type Tally { report: Report, reported_size: Size, open_size: Size, open_verdict: Verdict }

fn Auditor.new_tally(self) -> Tally {
  Tally { report: Report {}, reported_size: 0, open_size: 0, open_verdict: :possible(@rules.start) }
}

// Each part's lead is searched from several states, so these are larger than a summary's parts.
const audit_part_size = 128 * 1024

// However long a piece is, no more than this many parts are held at once.
const max_held_parts = 512

// Audits parts of at least `min_size` events on all cores. The parts take no notice of games, so a
// huge game is shared too.
fn Auditor.read_in_parts(self, events: [u8], min_size: Size) -> Stretch {
  require min_size > 0
  claim @has_read(events, result)
  claim never panics

  if events.size <= min_size { return @read_stretch(events) }

  size = max(min_size, events.size.ceil_div(max_held_parts))
  parts = parallel.filled_by(
    events.size.ceil_div(size),
    k => @read_stretch(events[k * size..].first_items(size)),
  )

  var whole = @read_stretch([])
  for k, part in take parts {
    // `whole` covers the parts before this one.
    invariant @is_stretch(events.first_items(k * size), whole)

    spec both = events[..k * size + part.size()]
    prove whole.size() == k * size and k * size <= both.size
    prove @is_stretch(both[..whole.size()], whole) and @is_stretch(both[whole.size()..], part)
    @merge(edit whole, part)
    prove @is_stretch(both, whole)
    if @is_enough(whole.bad_count()) { break }
  }

  whole
}

// Audits `events` on one thread.
fn Auditor.read_stretch(self, events: [u8]) -> Stretch {
  claim @has_read(events, result)

  first_cut = @boundary.first_cut(events)
    else return Stretch { lead: @read_lead(events), rest: none }
  Stretch { lead: @read_lead(events[..first_cut]), rest: @read_tally(events[first_cut..]) }
}

fn Auditor.read_lead(self, events: [u8]) -> Lead {
  claim @is_lead(events, result)

  ends = @rules.map_of(events)
  var verdicts = [Verdict.possible(@rules.broken); max_states]
  for entry in 0..max_states {
    if entry != @rules.broken {
      verdicts[entry] = @rules.verdict_by(ends, State(entry), events)
    }
  }

  Lead { size: events.size, verdicts }
}

fn Auditor.read_tally(self, events: [u8]) -> Tally {
  claim @has_tallied(events, result)

  last_cut = @boundary.last_cut(events) else 0
  (report, reported_size) = @read_games(events[..last_cut], run_size)
  end = if @is_enough(report.bad_games.size) {
    @boundary.size_to_show(reported_size)
  } else {
    events.size
  }

  open = events[reported_size..end]
  Tally { report, reported_size, open_size: open.size, open_verdict: @read_game(open) }
}

// Returns the verdict on `size` events that have the verdict `earlier`, followed by these.
fn Lead.carry_on(self, earlier: Verdict, size: Size) -> Verdict {
  claim @carries_on(earlier, size, result)

  :possible(state) = earlier else return earlier
  match @verdicts[state] {
    :possible(end) => :possible(end)
    :impossible(violation) => :impossible(violation.after(size))
  }
}

// Adds the events that come next to a stretch.
fn Auditor.merge(self, edit stretch: Stretch, take later: Stretch) {
  proved require stretch.size() + later.size() <= Size.largest(), stretch.fits(), later.fits()
  claim never panics

  claim stretch.bad_count() >= later.bad_count()
  claim every events: [u8] {
    if @are_stretches(events, old stretch, later) { @is_stretch(events, stretch) }
  }

  claim if (old stretch).rest is some(earlier) {
    stretch.lead.size == (old stretch).lead.size
      and stretch.rest is some(tally)
      and tally.fits()
      and every events: [u8] {
        if @are_tally_and_stretch(events, earlier, later) { @is_tally(events, tally) }
      }
  }

  if edit stretch.rest is some(tally) {
    @extend(edit tally, later)
    return
  }

  for edit verdict in stretch.lead.verdicts {
    verdict = later.lead.carry_on(verdict, stretch.lead.size)
  }

  stretch.lead.size += later.lead.size
  prove every events: [u8] {
    if @are_stretches(events, old stretch, later) {
      @is_lead(events[..stretch.lead.size], stretch.lead)
    }
  } by {
    leads_join(self, events[..stretch.lead.size], (old stretch).lead, later.lead, stretch.lead)
  }

  stretch.rest = take later.rest
}

// Adds the events that come next to a tally.
fn Auditor.extend(self, edit tally: Tally, later: Stretch) {
  proved require tally.size() + later.size() <= Size.largest(), tally.fits(), later.fits()
  claim never panics

  claim tally.size() == (old tally).size() + later.size() and tally.fits()
  claim tally.report.bad_games.size >= later.bad_count()
  claim every events: [u8] {
    if @are_tally_and_stretch(events, old tally, later) { @is_tally(events, tally) }
  }

  tally.open_verdict = later.lead.carry_on(tally.open_verdict, tally.open_size)
  tally.open_size += later.lead.size
  prove every events: [u8] {
    if @are_tally_and_stretch(events, old tally, later) {
      @has_open_game(events[..tally.size()], tally)
    }
  } by {
    verdicts_join(
      self,
      @rules.start,
      events[tally.reported_size..tally.size()],
      (old tally).open_verdict,
      (old tally).open_size,
      later.lead,
      tally.open_verdict,
    )
  }

  some(rest) = later.rest else return

  @end_game(edit tally)
  spec earlier = tally.report
  tally.report.append(rest.report, tally.reported_size)
  prove every events: [u8] {
    if @are_tally_and_stretch(events, old tally, later) {
      @is_report(events[..tally.reported_size + rest.reported_size], tally.report)
    }
  } by {
    reports_join(
      self,
      events[..tally.reported_size + rest.reported_size],
      tally.reported_size,
      earlier.game_count,
      rest.report.game_count,
      tally.report.bad_games,
      rest.report.bad_games,
    )
  }

  tally.reported_size += rest.reported_size
  tally.open_size = rest.open_size
  tally.open_verdict = rest.open_verdict
}

// Moves the open game to the report, unless it's empty.
fn Auditor.end_game(self, edit tally: Tally) {
  proved require tally.size() <= Size.largest(), tally.fits()
  claim never panics
  claim tally.open_size == 0 and tally.fits()
  claim tally.reported_size == (old tally).size()
  claim every events: [u8] {
    if @has_open_game(events, old tally) { @is_report(events, tally.report) }
  }

  if tally.open_size == 0 { return }

  @add_game(edit tally.report, tally.reported_size, tally.open_size, tally.open_verdict)
  tally.reported_size += tally.open_size
  tally.open_size = 0
  tally.open_verdict = :possible(@rules.start)
}
