// Whether some pieces cover a log exactly once.

part of scoring_log

// The earliest position that isn't covered as it should be, and what's wrong with it.
type Flaw { kind: FlawKind, position: Size }
type FlawKind = gap | overlap | overrun

// Where piece number `index` lies in the log.
type Span { index: Size, position: Size, size: Size }

// The number of spans that hold the position `at`.
spec fn depth(spans: [Span], at: Int) -> Int {
  spans.count(span => span.position <= at < span.position + span.size)
}

// Each span begins where the one before it ends, and together they run from 0 to `size`.
spec fn are_end_to_end(spans: [Span], size: Int) -> Bool {
  end_before(spans, spans.size) == size and every k, span in spans {
    span.position == end_before(spans, k) and span.position + span.size <= size
  }
}

spec fn end_before(spans: [Span], k: Int) -> Int {
  if spans.get(k - 1) is some(span) { span.position + span.size } else { 0 }
}

// Returns the spans that aren't empty, in the log's order, if they cover it exactly once.
fn in_log_order(spans: [Span], log_size: Size) -> List<Span> fails Flaw {
  claim if succeeds {
    every at: Size { depth(spans, at) == Int(at < log_size) }
  }

  claim if succeeds {
    are_end_to_end(result, log_size) and every span in result { span.size > 0 and spans.has(span) }
  }

  claim if fails Flaw { kind, position } {
    match kind {
      :gap => position < log_size and depth(spans, position) == 0
      :overlap => position < log_size and depth(spans, position) > 1
      :overrun => position >= log_size and depth(spans, position) > 0
    }
  }

  claim if fails flaw {
    every at in 0..flaw.position { depth(spans, at) == Int(at < log_size) }
  }

  claim never panics

  var ordered = spans.filter(span => span.size > 0)
  ordered.sort_by(span => span.position)
  prove every at: Int { depth(ordered, at) == depth(spans, at) }
  prove every k in 0..=ordered.size, at: Int {
    depth(ordered, at) == depth(ordered[..k], at) + depth(ordered[k..], at)
  }

  prove every k, span in ordered {
    depth(ordered[k..], span.position) > 0
      and every at in 0..span.position { depth(ordered[k..], at) == 0 }
  }

  // A span that runs past the end isn't refused at once, as the next may overlap it before there.
  var covered = 0
  for k, span in ordered {
    // The spans before this one cover each position below `covered` once, and no other.
    invariant are_end_to_end(ordered[..k], covered)
    invariant every at: Size { depth(ordered[..k], at) == Int(at < covered) }

    if span.position < min(covered, log_size) {
      fail Flaw { kind: :overlap, position: span.position }
    }

    if covered > log_size { break }
    if covered == log_size { fail Flaw { kind: :overrun, position: span.position } }
    if span.position > covered { break }
    covered += span.size
  }

  if covered < log_size { fail Flaw { kind: :gap, position: covered } }
  if covered > log_size { fail Flaw { kind: :overrun, position: log_size } }
  ordered
}
