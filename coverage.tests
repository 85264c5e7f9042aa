type Small = Int where 0 <= it <= 7

fn spans_of(places: [(Small, Small)]) -> List<Span> {
  List.filled_by(places.size, index => {
    Span { index, position: places[index].0, size: places[index].1 }
  })
}

// Counts the spans over each position in turn.
fn plain_refusal(spans: [Span], log_size: Size) -> BadCover? {
  for at in 0..16 {
    count = spans.count(span => span.position <= at < span.position + span.size)
    if at >= log_size and count > 0 { return :beyond_end(at) }
    if at < log_size and count == 0 { return :missing(at) }
    if count > 1 { return :covered_twice(at) }
  }

  none
}

fn refusal(spans: [Span], log_size: Size) -> BadCover? {
  _ = in_log_order(spans, log_size) catch flaw { return BadCover.of(flaw) }
  none
}

test "a refusal names the earliest wrong position" (places: [(Small, Small)], log_size: Small) {
  expect refusal(spans_of(places), log_size) == plain_refusal(spans_of(places), log_size)
}

test "any three small spans are refused just when they should be" {
  log_size = each(0..5)
  for code in 0..4096 {
    spans = List.filled_by(3, index => {
      Span { index, position: code >> (4 * index) & 3, size: code >> (4 * index + 2) & 3 }
    })

    expect refusal(spans, log_size) == plain_refusal(spans, log_size)
  }
}

test "an overlap comes before the end that the first span runs past" {
  expect refusal(spans_of([(0, 7), (3, 1)]), 5) == :covered_twice(3)
}

test "a gap isn't made up for by an overlap of the same size" {
  expect refusal(spans_of([(0, 2), (4, 2), (4, 2)]), 6) == :missing(2)
}
