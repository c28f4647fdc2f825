test "a write races with another unit's access only if they share a byte" {
  (start, end, is_race) =
    each((5, 10, false), (5, 11, true), (12, 13, true), (19, 30, true), (20, 30, false))
  var reading = Footprint.new()
  reading.add_write(:copier, 10, 20)
  var writing = copy reading
  reading.add_read(:video, start, end)
  writing.add_write(:processor, start, end)
  expect reading.has_race() == is_race and writing.has_race() == is_race
}

test "reads don't race with each other, and a unit doesn't race with itself" {
  var footprint = Footprint.new()
  footprint.add_read(:video, 0, 10)
  footprint.add_read(:copier, 0, 20)
  footprint.add_write(:copier, 10, 20)
  expect not footprint.has_race()
}
