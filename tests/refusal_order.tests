// A plan with several faults is refused for the first in NOTES.md's list.
import arbiter { Blit, Clash, Job, Place, Plan, Read, Sample, Slots, Step, Unit }
import ./helpers { band, cost_of, expect_refusal, fill, numbered_memory, problem_of, refusal }

const outside_read = Step.read(Read { address: 64 })

fn first_of(unit: Unit) -> Job { Job { unit, index: 0 } }

fn expect_outside(plan: Plan, unit: Unit) {
  expect refusal(plan, numbered_memory(64)) == :outside_memory(first_of(unit))
}

test "a bad address comes before a run that's too long, unless its line is too long as well" {
  plan = Plan { line_slots: 4, lines: 1 << 56, processor: [outside_read] }
  expect_outside(plan, :processor)
  expect arbiter.deal(plan) fails :run_too_long
  expect cost_of(plan) fails :run_too_long

  expect_refusal(Plan { ..plan, line_slots: 65_537 }, :run_too_long)
  expect_refusal(Plan { ..plan, line_slots: 65_537, lines: 1 }, :line_too_long)
}

test "blits come before bands, then samples, then clashes, and then waits" {
  var plan = Plan {
    line_slots: 4,
    lines: 2,
    video: [band(0, 3, [4])],
    sound: [Sample { slots: Slots.of([]), address: 0, size: 1 }],
    copier: [Blit { ..fill(2), to: Place { address: 0, gap: -2 }, rows: 1 << 56 }],
    processor: [:flip],
  }

  expect_refusal(plan, :blit_too_large(first_of(:copier)))
  plan.copier = []
  expect_refusal(plan, :outside_line(first_of(:video)))
  plan.video[0].slots = Slots.of([3])
  expect_refusal(plan, :below_last_line(first_of(:video)))
  plan.video[0].lines = 2
  expect_refusal(plan, :no_slots(first_of(:sound)))
  plan.sound[0].slots = Slots.of([3])
  expect_refusal(plan, :clash(Clash { job: first_of(:sound), holder: :video, line: 0, slot: 3 }))
  plan.sound = []
  expect_refusal(plan, :no_frames(first_of(:processor)))
}

// There are enough reads for the addresses to be checked on several threads.
test "bad addresses come in the order of the units, and before a clash" {
  var plan = Plan {
    line_slots: 4,
    lines: 1,
    video: [band(0, 1, [0], address: 64)],
    sound: [Sample { slots: Slots.of([0]), address: 64, size: 1 }],
    copier: [Blit { ..fill(1), to: Place { address: 64 } }],
    processor: List.filled(20_000, outside_read),
  }

  clash = Clash { job: first_of(:sound), holder: :video, line: 0, slot: 0 }
  expect problem_of(() => arbiter.deal(plan)) == :clash(clash)
  expect_outside(plan, :video)

  plan.video = []
  expect problem_of(() => arbiter.deal(plan)) is none
  expect_outside(plan, :sound)

  plan.sound = []
  expect problem_of(() => arbiter.deal(plan)) is none
  expect_outside(plan, :copier)

  plan.copier = []
  expect problem_of(() => arbiter.deal(plan)) is none
  expect_outside(plan, :processor)
}
