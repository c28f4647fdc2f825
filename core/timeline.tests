test "each slot is in the period that's found for it" (lengths: List<u8>) {
  var bounds: List<Size> = [0], end = 0
  for length in lengths {
    end += length
    bounds.push(end)
  }

  timeline = Timeline.new(bounds)
  for slot in 0..end {
    period = timeline.period_at(slot)
    expect timeline.start(period) <= slot < timeline.end(period)
  }
}
