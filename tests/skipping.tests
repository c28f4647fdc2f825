// A stretch with no competition costs nothing, however long it is. The ones here are far too long
// to step through, or to keep a bit for each slot.
import arbiter { Plan }
import ./helpers { reads }

test "a run may go on long after the processor's last step" {
  plan = Plan { line_slots: 228, lines: 1 << 40, processor: [reads(1)] }
  outcome = arbiter.run(plan, [7])
  expect outcome.processor == [7] and outcome.schedule.steps_done == [1]
}
