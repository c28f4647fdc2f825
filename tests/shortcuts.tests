// Random plans seldom reach the limits of the tables in core/hops.stet, or a page's end. Each plan
// here has enough steps for a table to be made, and then takes it up to a limit, or just past it.
import arbiter { Band, Blit, Place, Plan, Slots, Step }
import ./helpers { expect_agreement, numbered_memory, reads }

// Video has the last `taken` slots of each line.
fn screen(line_slots: Size, lines: Size, taken: Size) -> Plan {
  slots = Slots.of(List.filled_by(taken, index => line_slots - taken + index))
  band = Band { first_line: 0, lines, slots, address: 0, gap: -taken }
  Plan { line_slots, lines, video: [band] }
}

fn compare(plan: Plan) {
  expect_agreement(plan, numbered_memory(plan.line_slots + 300))
}

test "a step's slot may be on either side of the end of each of a table's masks" {
  stall = each(62, 63, 64, 65, 126, 127, 128, 129)
  compare(Plan { ..screen(100 + stall, 20, stall), processor: List.filled(1000, reads(1)) })
}

test "a step may have as many accesses as a table has, or more" {
  size = each(15, 16, 17, 254, 255, 256)
  steps = List.filled(40, reads(1)) + List.filled(9, reads(size))
  compare(Plan { ..screen(7, 600, 2), processor: steps })
}

test "a pause and a copier's promise may add up to the longest spacing with a table, or more" {
  (pause, waits) = each((31, 0), (32, 0), (33, 0), (0, 31), (0, 32), (30, 1), (30, 2))
  blit = Blit { from: :fill(1), to: Place { address: 0 }, width: 200, manner: :polite(waits) }
  steps = List.filled_by(200, index => reads(1 + index % 5, if index % 9 < 7 { pause } else { 0 }))

  // The top and the bottom have different patterns, whose tables mustn't be mixed up.
  compare(Plan {
    ..screen(9, 900, 4),
    lines: 2000,
    copier: List.filled(50, blit),
    processor: steps,
  })
}

test "a step may take a whole line for each access, on the longest lines with a table, or longer" {
  line_slots = each(2047, 2048, 2049, 4096)
  warm_up = List.filled(line_slots + 20, reads(1))
  plan = Plan { ..screen(line_slots, 0, 0), lines: line_slots + 60, processor: warm_up }
  slots = Slots.of(List.filled_by(line_slots - 1, slot => slot + 1))
  cost = arbiter.color_costs([2], _ => Plan {
    ..plan,
    video: [Band { first_line: 0, lines: plan.lines, slots, address: 0 }],
    processor: warm_up + [reads(16), reads(16)],
  })[0]

  // Each access has the first slot of a line.
  last_line = warm_up.size + 31
  expect cost.done_at == last_line * line_slots + 1
  expect cost.processor_waits == last_line * (line_slots - 1)
}

test "work between two steps from a table may end anywhere in a line, or lines later" {
  steps = List<List<Step>>.filled(50, [reads(1), :work(each(0..16))]).flatten()
  compare(Plan { ..screen(5, 250, 2), processor: steps })
}

test "a step from a table may end just before, at or just after a change of mode or the run's end" {
  last: Step = each(reads(1), reads(2), :work(1), :work(2))
  steps = List.filled(each(60..70), reads(1)) + [last, last, reads(1)]
  top = screen(4, 16, 0)
  below = Band { first_line: 16, lines: 2, slots: Slots.of([0, 1]), address: 0 }
  compare(Plan { ..top, processor: steps })
  compare(Plan { ..top, lines: 18, video: [below], processor: steps })
}

// The first access starts a page of 2^14 slots, and the steps after the wait are from a table.
test "a step may end just before, at or just after the end of a page of the processor's slots" {
  (size, stall) = each((1, 0), (3, 2), (16, 5))
  steps = List.filled(30, reads(1)) + [:wait_until((1 << 14) - each(0..70))]
  compare(Plan { ..screen(7, 2400, stall), processor: steps + List.filled(80, reads(size)) })
}
