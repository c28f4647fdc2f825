// Two lines of 40 slots, so the second one crosses from one word into the next.
fn sample() -> Chart {
  var chart = Chart.new(40, 2)
  chart.grant(:video, 0, 0b0110)
  chart.grant(:sound, 0, 1 << 40)
  chart.grant(:copier, 0, 1 << 63)
  chart.grant(:copier, 1, 0b001)
  chart.grant(:processor, 1, 1 << 15)
  chart
}

test "a line is drawn with a letter for each slot" {
  expect sample().line_text(0) == ".VV....................................."
  expect sample().line_text(1) == "S......................cc..............p"
}

test "a unit's slots are counted in any stretch" {
  chart = sample()
  expect Unit.all.map(unit => chart.total(unit)) == [2, 1, 2, 1]
  for unit in Unit.all {
    for start in [0, 2, 40, 63, 64, 65, 80] {
      var expected = 0
      for end in start..=80 {
        expect chart.count(unit, start, end) == expected
        if end < 80 and chart.owner(end) == unit { expected += 1 }
      }
    }
  }
}
