test "spans overlap only if they share a byte" {
  (start, end, is_shared) = each(
    (5, 10, false),
    (5, 11, true),
    (12, 13, true),
    (12, 12, false),
    (19, 30, true),
    (20, 30, false),
  )

  (span, other) = (Span { start: 10, end: 20 }, Span { start, end })
  expect span.overlaps(other) == is_shared and other.overlaps(span) == is_shared
}

test "a span covers its bytes, whether the rows run down or up, or overlap" {
  block = Block { place: Place { address: 100, gap: each(-9..3) }, width: each(1..5) }
  for start in 0..16 {
    for end in start..16 {
      for byte in start..end {
        address = block.place.address + byte + byte / block.width * block.place.gap
        spans = [block.span_of_bytes(start, end), block.span_of_rows(end.ceil_div(block.width))]
        expect spans.all(span => span.start <= address < span.end)
      }
    }
  }
}
