test "a write conflicts with any access to its region, and a read only with a write" {
  (earlier, later) = (each(Access.all), each(Access.all))
  (start, end, is_shared) =
    each((5, 10, false), (5, 11, true), (12, 13, true), (19, 30, true), (20, 30, false))
  var footprint = Footprint.new(30)
  footprint.add(earlier, Span { start: 10, end: 20 })
  is_conflict = is_shared and (earlier is :writing or later is :writing)
  expect footprint.conflicts(later, Span { start, end }) == is_conflict
}

test "the regions of a large memory reach its last byte" {
  size = each(4096, 4097, 1 << 20, (1 << 56) - 1, 1 << 56)
  last_byte = Span { start: size - 1, end: size }
  var footprint = Footprint.new(size)
  footprint.add(:writing, last_byte)
  expect footprint.conflicts(:reading, last_byte)
  expect not footprint.conflicts(:reading, Span { start: 0, end: size - size / 1000 })
}
