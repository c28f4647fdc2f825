// A band or a sample that has had all of its slots doesn't slow the writes that come after it.
import arbiter { Band, Blit, Place, Plan, Sample, Slots, Step, Write }
import random
import tasks
import ./helpers { expect_agreement, fill, run_cheaply }

test "a million writes are quick once 10,000 samples have ended" {
  set_time_limit(120s)
  sound = List.filled_by(10_000, v => Sample { slots: Slots.of([5 * v]), address: v, size: 1 })
  var plan = Plan { line_slots: 59_736, lines: 3600, sound }
  for k in 0..1_000_000 {
    plan.processor.append([:write(Write { address: k % 10_000, bytes: [1] }), :work(200)])
  }

  outcome = tasks.isolated(limits: tasks.Limits { cpu: :total(5s) }, () => {
    arbiter.run(plan, List.filled(1 << 20, 0))
  })

  expect outcome.schedule.steps_done.last() == 201_000_063
  expect outcome.schedule.steps_done.size == 2_000_000 and outcome.schedule.processor_waits == 63
}

const streams = 2000
const writes = 10_000

// No stream lasts for more lines than this, unless it loops.
type Lines = Size where 1 <= it <= 40

type Writer = steps | blits | one_blit

// Each stream has a slot of its own, and reads from address 0. The writes come when all but the
// looping ones have ended.
fn after_streams(seed: u64, longest: Lines, has_loops: Bool, writer: Writer) -> Plan {
  var plan = Plan { line_slots: streams, lines: longest + 6 }, rng = random.new(seed)
  for slot in 0..streams {
    slots = Slots.of([slot])
    lines = 1 + rng.below(longest)
    loops = has_loops and slot % 200 == 0
    if loops or rng.below(2) == 0 {
      plan.sound.push(Sample { slots, address: 0, size: lines, loops })
    } else {
      plan.video.push(Band { first_line: 0, lines, slots, address: 0 })
    }
  }

  blit = Blit { ..fill(1), not_before: longest * streams }
  match writer {
    :steps => {
      plan.processor = List.filled(writes, :write(Write { address: 0, bytes: [7] }))
      plan.processor.insert(0, :wait_until(blit.not_before))
    }
    :blits => plan.copier = List.filled(writes, blit)
    :one_blit => plan.copier = [Blit { ..blit, to: Place { address: 0, gap: -1 }, rows: writes }]
  }

  plan
}

test "writes are cheap after any streams have ended, even if a few play on" (
  seed: u64,
  longest: Lines,
  writer: Writer,
  has_loops: Bool,
) {
  plan = after_streams(seed, longest, has_loops, writer)
  outcome = run_cheaply(plan, [1; 40])
  expect outcome.memory[0] == 7 and outcome.video.all(bytes => not bytes.has(7))
  expect outcome.schedule.chart.total(:copier) + outcome.schedule.chart.total(:processor) == writes
}

test "samples that are dropped amid writes still agree with the model" (seed: u64) {
  var rng = random.new(seed)
  sound = List.filled_by(30, voice => Sample {
    first_line: rng.below(3) * rng.below(5),
    slots: Slots.of([voice, 40 + voice, 80 + voice]),
    address: rng.below(4),
    size: rng.below(16),
    loops: rng.below(10) == 0,
  })

  processor = List.filled_by(300, step => {
    Step.write(Write { address: rng.below(20), bytes: [u8.wrap(step)], pause: rng.below(7) })
  })

  plan = Plan { line_slots: 120, lines: 10, sound, processor }
  expect_agreement(plan, [0; 20])
}
