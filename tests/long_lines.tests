// A line has at most 65,536 slots, and whatever needs a longer one is refused.
import arbiter { Blit, Colors, Mode, Plan, Problem, Slots, Step }
import ./generator
import ./helpers { band, cost_of, expect_refusal, problem_of, reads }
import ./model

type TooManySlots = Size where it > 65_536

test "the last slot of the longest line can be reserved" {
  plan = Plan {
    line_slots: 65_536,
    lines: 2,
    video: [band(0, 2, [65_535])],
    processor: [:wait_until(65_535), reads(1)],
  }

  for schedule in [arbiter.deal(plan), arbiter.run(plan, [7, 8]).schedule] {
    expect schedule.steps_done == [65_535, 65_537] and schedule.processor_waits == 1
  }

  expect cost_of(plan).done_at == 65_537
}

test "a longer line is refused, even in a run of no lines" {
  (line_slots, lines) = each((1 << 50, 1), (65_537, 1), (65_537, 0))
  expect_refusal(Plan { line_slots, lines }, :line_too_long)
  expect "{Problem.line_too_long}" == "a line can't have more than 65536 slots"
}

test "a run that's too long is refused before its line is" {
  expect_refusal(Plan { line_slots: 1 << 40, lines: 1 << 40 }, :run_too_long)
}

test "a set may have slot 65,535, and no later one" {
  last = Slots.of([65_535])
  expect last.count() == 1 and last.end() == 65_536
  expect problem_of(() => Slots.of([1 << 50])) == :line_too_long
  expect problem_of(() => Slots.of([65_536, 0])) == :line_too_long
}

test "a mode may have slot 65,535, and no later one" {
  full = Mode { colors: 256, width: 65_536 }
  expect full.slots().count() == 65_536
  expect Mode { ..full, width: 65_537 }.slots() fails :line_too_long

  late = Mode { colors: 2, width: 8, first_slot: 65_535 }
  expect late.slots().count() == 1 and late.slots().has(65_535)
  expect Mode { ..late, colors: 4 }.slots() fails :line_too_long
}

test "a mode with a huge number is refused, unless it has no slots" {
  wide = Mode { colors: 16, width: 1 << 50 }
  expect wide.slots() fails :line_too_long
  expect Mode { ..wide, colors: 512 }.slots() fails :too_many_colors
  expect Mode { ..wide, colors: 1 }.slots().count() == 0
  expect Mode { colors: 16, width: 8, first_slot: 1 << 50 }.slots() fails :line_too_long
  expect Mode { colors: 16, width: 8, cell_slots: 1 << 50 }.slots() fails :line_too_long
}

// The jobs may clash, go past the last line, be too large or reach outside the memory.
test "any longer line is refused, whatever else is wrong with the plan" (
  line_slots: TooManySlots,
  lines: Size,
  seed: u64,
  copier: List<Blit>,
  processor: List<Step>,
) {
  plan = Plan { ..generator.crowded_plan(seed), line_slots, copier, processor }
  most_lines = (1 << 56) / line_slots
  expect_refusal(Plan { ..plan, lines: min(lines, most_lines) }, :line_too_long, memory_size: 0)
  expect_refusal(Plan { ..plan, lines: max(lines, most_lines + 1) }, :run_too_long, memory_size: 0)
}

test "a set is refused exactly when one of its slots is past the longest line" (slots: List<Size>) {
  if slots.all(slot => slot <= 65_535) {
    expect Slots.of(slots).count() == Set.of(slots).size
  } else {
    expect problem_of(() => Slots.of(slots)) == :line_too_long
  }
}

fn compare(mode: Mode) {
  problem = problem_of(() => model.slots_of(mode))
  expect problem_of(() => mode.slots()) == problem
  if problem is none { expect mode.slots() == Slots.of(model.slots_of(mode)) }
}

test "a mode with any numbers has the model's slots, or its refusal" (mode: Mode) { compare(mode) }

test "any mode may end just before, at or just after the end of the longest line" (
  colors: Colors,
  width: u8,
  spare_slots: u8,
) {
  mode = Mode { colors, width, cell_slots: (colors - 1).bit_width() + spare_slots }
  last = model.slots_of(mode).last() else 0
  for slot in 65_534..=65_536 { compare(Mode { ..mode, first_slot: slot - last }) }
}
