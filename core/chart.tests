import ./fetch
import ./page { Page }
import ./plan { Band, Plan, Sample }
import ./slots { Slots }

// Two lines of 40 slots, so the second one crosses from one word into the next.
fn sample() -> Chart {
  plan = Plan {
    line_slots: 40,
    lines: 2,
    video: [Band { first_line: 0, lines: 1, slots: Slots.of([1, 2]), address: 0 }],
    sound: [Sample { first_line: 1, slots: Slots.of([0]), address: 0, size: 1 }],
  }

  var processor = Page.new(0, 80)
  processor.add(64, 1 << 15)
  reserved = Reservations.new(40, 2, fetch.fetches_of(plan))
  Chart.new(reserved, Marks.new([processor], 80), Timeline.new([0, 63, 65, 80]))
}

test "a line is drawn with a letter for each slot" {
  expect sample().line_text(0) == ".VV....................................."
  expect sample().line_text(1) == "S......................cc..............p"
}

test "a unit's slots are counted in any stretch" {
  chart = sample()
  expect Unit.all.map(unit => chart.total(unit)) == [2, 1, 2, 1]
  for unit in Unit.all {
    for start in [0, 2, 40, 63, 64, 65, 80] {
      var expected = 0
      for end in start..=80 {
        expect chart.count(unit, start, end) == expected
        if end < 80 and chart.owner(end) == unit { expected += 1 }
      }
    }
  }
}
