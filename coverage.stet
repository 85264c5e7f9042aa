// Whether some pieces cover a log exactly once.

part of scoring_log

// The earliest position that the pieces don't cover as they should.
pub type BadCover = missing(Size) | covered_twice(Size) | beyond_end(Size)

pub fn BadCover.position(self) -> Size {
  match self {
    :missing(position) | :covered_twice(position) | :beyond_end(position) => position
  }
}

BadCover is Shown {
  fn text(self) -> Text {
    match self {
      :missing(position) => "no piece covers position {position}"
      :covered_twice(position) => "more than one piece covers position {position}"
      :beyond_end(position) => "a piece covers position {position}, which is beyond the log's end"
    }
  }
}

// Where piece number `index` lies in the log.
type Span { index: Size, position: Size, size: Size }

// Returns the spans that aren't empty, in the log's order, if they cover it exactly once.
fn in_log_order(spans: [Span], log_size: Size) -> List<Span> fails BadCover {
  var ordered = spans.filter(span => span.size > 0)
  ordered.sort_by(span => span.position)

  // A span that runs past the end isn't refused at once, as the next may overlap it before there.
  var covered = 0
  for span in ordered {
    if span.position < min(covered, log_size) { fail :covered_twice(span.position) }
    if covered > log_size { break }
    if covered == log_size { fail :beyond_end(span.position) }
    if span.position > covered { break }
    covered += span.size
  }

  if covered < log_size { fail :missing(covered) }
  if covered > log_size { fail :beyond_end(log_size) }
  ordered
}
