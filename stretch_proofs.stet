// What a `Stretch`, a `Lead` and a `Tally` say about their events, and why stretches.stet can merge
// them. None of this is compiled.

part of scoring_log

spec fn Tally.size(self) -> Int { @reported_size + @open_size }

spec fn Stretch.size(self) -> Int {
  @lead.size + if @rest is some(tally) { tally.size() } else { 0 }
}

// None of its numbers is too large for its size, so none overflows as it's moved.
spec fn Tally.fits(self) -> Bool {
  @report.fits(@reported_size) and @open_verdict.fits(@open_size)
}

spec fn Stretch.fits(self) -> Bool {
  if @rest is some(tally) { tally.fits() }
}

spec fn Auditor.is_lead(self, events: [u8], lead: Lead) -> Bool {
  lead.size == events.size and every entry: State {
    if entry == @rules.broken {
      lead.verdicts[entry] == :possible(entry)
    } else {
      @rules.is_verdict_from(entry, events, lead.verdicts[entry])
    }
  }
}

// The tally's report covers all but the last game, which is its open one, or else is empty.
spec fn Auditor.has_open_game(self, events: [u8], tally: Tally) -> Bool {
  tally.size() == events.size
    and @is_report(events[..tally.reported_size], tally.report)
    and @rules.is_verdict_from(@rules.start, events[tally.reported_size..], tally.open_verdict)
    and @boundary.is_between_games(events, tally.reported_size)
    and every at in tally.reported_size + 1..events.size { not @boundary.cuts(events, at) }
}

// The open game begins at the last cut, so it can go on in the events that come next.
spec fn Auditor.is_tally(self, events: [u8], tally: Tally) -> Bool {
  @has_open_game(events, tally)
    and (tally.reported_size == 0 or @boundary.cuts(events, tally.reported_size))
    and (tally.open_size == 0 or not @boundary.cuts(events, events.size))
}

spec fn Auditor.is_stretch(self, events: [u8], stretch: Stretch) -> Bool {
  stretch.size() == events.size
    and @is_lead(events[..stretch.lead.size], stretch.lead)
    and (every at in 0..stretch.lead.size { not @boundary.cuts(events, at) })
    and @boundary.cuts(events, stretch.lead.size) == (stretch.rest is not none)
    and if stretch.rest is some(tally) { @is_tally(events[stretch.lead.size..], tally) }
}

// The tally covers all of these events, or else the first of them, in which it has enough bad
// games.
spec fn Auditor.has_tallied(self, events: [u8], tally: Tally) -> Bool {
  tally.size() <= events.size
    and @is_tally(events[..tally.size()], tally)
    and (tally.size() == events.size or @is_enough(tally.report.bad_games.size))
}

// The same, for a stretch.
spec fn Auditor.has_read(self, events: [u8], stretch: Stretch) -> Bool {
  stretch.size() <= events.size
    and @is_stretch(events[..stretch.size()], stretch)
    and (stretch.size() == events.size or @is_enough(stretch.bad_count()))
}

// A log has no lead, as it begins with a game whether or not it begins with a cut.
spec fn Auditor.has_read_as(self, source: Source, events: [u8], stretch: Stretch) -> Bool {
  match source {
    :log => stretch.lead.size == 0 and stretch.rest is some(tally) and @has_tallied(events, tally)
    :piece => @has_read(events, stretch)
  }
}

// `earlier` covers the first of these events, and `later` covers the rest.
spec fn Auditor.are_stretches(self, events: [u8], earlier: Stretch, later: Stretch) -> Bool {
  earlier.size() <= events.size
    and @is_stretch(events[..earlier.size()], earlier)
    and @is_stretch(events[earlier.size()..], later)
}

spec fn Auditor.are_tally_and_stretch(self, events: [u8], earlier: Tally, later: Stretch) -> Bool {
  earlier.size() <= events.size
    and @is_tally(events[..earlier.size()], earlier)
    and @is_stretch(events[earlier.size()..], later)
}

// `both` is the verdict that `size` events with the verdict `earlier` get when these follow them.
spec fn Lead.carries_on(self, earlier: Verdict, size: Int, both: Verdict) -> Bool {
  :possible(state) = earlier else return both == earlier
  :impossible(bad) = @verdicts[state] else return both == @verdicts[state]
  both is :impossible(moved) and moved.is_after(bad, size)
}

// Carrying a verdict on through a lead gives the plain reader's verdict on all of their events.
proof fn verdicts_join(
  auditor: Auditor,
  entry: State,
  events: [u8],
  earlier: Verdict,
  cut: Int,
  lead: Lead,
  both: Verdict,
) {
  require 0 <= cut <= events.size, auditor.rules.is_verdict_from(entry, events[..cut], earlier)
  require auditor.is_lead(events[cut..], lead), lead.carries_on(earlier, cut, both)

  claim auditor.rules.is_verdict_from(entry, events, both)

  if earlier is :possible(state) and lead.verdicts[state] is :impossible(bad) {
    resumes_at(auditor.rules.tables, entry, events[..cut + bad.position], cut)
  }
}

// The same goes for the verdicts from every state.
proof fn leads_join(auditor: Auditor, events: [u8], earlier: Lead, later: Lead, both: Lead) {
  require earlier.size <= events.size, both.size == events.size
  require auditor.is_lead(events[..earlier.size], earlier),
    auditor.is_lead(events[earlier.size..], later)
  require every entry: State {
    later.carries_on(earlier.verdicts[entry], earlier.size, both.verdicts[entry])
  }

  claim auditor.is_lead(events, both)

  prove every entry: State {
    if entry != auditor.rules.broken {
      auditor.rules.is_verdict_from(entry, events, both.verdicts[entry])
    }
  } by {
    verdicts_join(
      auditor,
      entry,
      events,
      earlier.verdicts[entry],
      earlier.size,
      later,
      both.verdicts[entry],
    )
  }
}
