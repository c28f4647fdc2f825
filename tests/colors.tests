import arbiter { Band, Blit, Colors, Mode, Place, Plan, Sample, Slots }
import ./helpers { drawn, reads }

fn screen(mode: Mode) -> Plan {
  band = Band { first_line: 0, lines: 1, slots: mode.slots(), address: 0 }
  Plan { line_slots: 20, lines: 1, video: [band] }
}

fn pattern(colors: Colors) -> Text { drawn(screen(Mode { colors, width: 9, first_slot: 2 }))[0] }

test pattern {
  1   => "...................."
  2   => "..V.......V........."
  3   => "..V...V...V...V....."
  4   => "..V...V...V...V....."
  5   => "..V.V..V..V.V..V...."
  16  => "..V.V.V.V.V.V.V.V..."
  256 => "..VVVVVVVVVVVVVVVV.."
}

test "a mode has a slot for each of its bytes" (colors: Colors, width: u8, cell_slots: u8) {
  mode = Mode { colors, width, cell_slots }
  if cell_slots < 63 and colors > 2.pow(cell_slots) {
    expect mode.slots() fails :too_many_colors
  } else {
    expect mode.slots().count() == mode.line_bytes()
  }
}

test "a mode that's longer than any run is refused" {
  expect Mode { colors: 2, width: 1 << 56, cell_slots: 1 << 56 }.slots() fails :run_too_long
  expect Mode { colors: 2, width: 8, first_slot: 1 << 56 }.slots() fails :run_too_long
}

test "more colors leave the game fewer slots, until it runs out of time" {
  costs = arbiter.color_costs([2, 4, 16, 256], colors => Plan {
    ..screen(Mode { colors, width: 16 }),
    sound: [Sample { slots: Slots.of([19]), address: 0, size: 1 }],
    processor: [reads(6)],
  })

  expect arbiter.cost_table(costs).lines() == [
    "colors  video slots  slots left  waits   done at  delay",
    "     2            2          17      1         7      -",
    "     4            4          15      2         8     +1",
    "    16            8          11      6        12     +4",
    "   256           16           3     17  too late      -",
  ]
}

fn short_read(colors: Colors) -> Plan {
  Plan { ..screen(Mode { colors, width: 8 }), line_slots: 8, processor: [reads(4)] }
}

test "a table of no costs has just its headings" {
  expect arbiter.cost_table(arbiter.color_costs([], short_read)).lines()
    == ["colors  video slots  slots left  waits  done at  delay"]
}

test "the rows keep their order, and each delay is from the row above" {
  expect arbiter.cost_table(arbiter.color_costs([256, 16, 2, 2], short_read)).lines() == [
    "colors  video slots  slots left  waits   done at  delay",
    "   256            8           0      8  too late      -",
    "    16            4           4      4         8      -",
    "     2            1           7      1         5     -3",
    "     2            1           7      1         5      0",
  ]
}

test "a game isn't done until its copier is" {
  costs = arbiter.color_costs([2, 16], colors => Plan {
    ..screen(Mode { colors, width: 16 }),
    copier: [Blit { from: :fill(0), to: Place { address: 0 }, width: 12, not_before: 2 }],
    processor: [reads(1)],
  })

  expect costs.map(cost => cost.done_at) == [some(15), none]
}

test "a mode that's far too wide can still count its bytes" {
  expect Mode { colors: 512, width: 1 << 56 }.line_bytes() == 9 << 53
}
