// Whether some pieces cover a log exactly once.

part of scoring_log

// The earliest position that the pieces don't cover as they should. If they do cover the log just
// once, it's the position of the earliest piece that doesn't have the join's settings.
pub type BadCover = missing(Size) | covered_twice(Size) | beyond_end(Size) | other_settings(Size)

pub fn BadCover.position(self) -> Size {
  match self {
    :missing(position)
      | :covered_twice(position)
      | :beyond_end(position)
      | :other_settings(position) => position
  }
}

BadCover is Shown {
  fn text(self) -> Text {
    match self {
      :missing(position) => "no piece covers position {position}"
      :covered_twice(position) => "more than one piece covers position {position}"
      :beyond_end(position) => "a piece covers position {position}, which is beyond the log's end"
      :other_settings(position) =>
        "the piece at position {position} was audited with other settings"
    }
  }
}

// Where piece number `index` lies in the log.
type Span { index: Size, position: Size, size: Size }

// The number of spans that hold the position `at`.
spec fn depth(spans: [Span], at: Int) -> Int {
  spans.count(span => span.position <= at < span.position + span.size)
}

// Each span begins where the one before it ends, and together they run from 0 to `size`.
spec fn are_end_to_end(spans: [Span], size: Int) -> Bool {
  end_before(spans, spans.size) == size and every k, span in spans {
    span.position == end_before(spans, k) and span.position + span.size <= size
  }
}

spec fn end_before(spans: [Span], k: Int) -> Int {
  if spans.get(k - 1) is some(span) { span.position + span.size } else { 0 }
}

// Returns the spans that aren't empty, in the log's order, if they cover it exactly once.
fn in_log_order(spans: [Span], log_size: Size) -> List<Span> fails BadCover {
  claim if succeeds {
    every at: Size { depth(spans, at) == Int(at < log_size) }
  }

  claim if succeeds {
    are_end_to_end(result, log_size) and every span in result { span.size > 0 and spans.has(span) }
  }

  claim if fails :missing(at) { at < log_size and depth(spans, at) == 0 }
  claim if fails :covered_twice(at) { at < log_size and depth(spans, at) > 1 }
  claim if fails :beyond_end(at) { at >= log_size and depth(spans, at) > 0 }
  claim never fails :other_settings(_)
  claim if fails refusal {
    every at in 0..refusal.position() { depth(spans, at) == Int(at < log_size) }
  }

  claim never panics

  var ordered = spans.filter(span => span.size > 0)
  ordered.sort_by(span => span.position)
  prove every at: Int { depth(ordered, at) == depth(spans, at) }
  prove every k in 0..=ordered.size, at: Int {
    depth(ordered, at) == depth(ordered[..k], at) + depth(ordered[k..], at)
  }

  prove every k, span in ordered {
    depth(ordered[k..], span.position) > 0
      and every at in 0..span.position { depth(ordered[k..], at) == 0 }
  }

  // A span that runs past the end isn't refused at once, as the next may overlap it before there.
  var covered = 0
  for k, span in ordered {
    // The spans before this one cover each position below `covered` once, and no other.
    invariant are_end_to_end(ordered[..k], covered)
    invariant every at: Size { depth(ordered[..k], at) == Int(at < covered) }

    if span.position < min(covered, log_size) { fail :covered_twice(span.position) }
    if covered > log_size { break }
    if covered == log_size { fail :beyond_end(span.position) }
    if span.position > covered { break }
    covered += span.size
  }

  if covered < log_size { fail :missing(covered) }
  if covered > log_size { fail :beyond_end(log_size) }
  ordered
}
