import arbiter { Band, Blit, Job, Place, Plan, Read, Sample, Slots, Step, Unit, Write }
import ./helpers { band, cost_of, drawn, numbered_memory, refusal }

const empty = Plan { line_slots: 8, lines: 4 }

fn write(address: Size, take bytes: List<u8>) -> Step { :write(Write { address, bytes }) }

fn move(from: Size, to: Size, width: Size) -> Blit {
  Blit { from: :memory(Place { address: from }), to: Place { address: to }, width }
}

test "each band and each sample gets a stream of its own" {
  upside_down = Band { ..band(2, 2, [0, 1], address: 8), gap: -4 }
  left = Sample { slots: Slots.of([4, 6]), address: 10, size: 3 }
  right = Sample { first_line: 1, slots: Slots.of([5, 6]), address: 13, size: 0 }
  plan = Plan { ..empty, video: [upside_down, band(0, 2, [0], address: 1)], sound: [left, right] }
  outcome = arbiter.run(plan, numbered_memory(16))
  expect outcome.video == [[8, 9, 6, 7], [1, 2]]
  expect outcome.sound == [[10, 11, 12], []]
  expect outcome.memory == numbered_memory(16)
}

test "two bands may share lines, and each sees the fill as far as it has come" {
  plan = Plan {
    line_slots: 4,
    lines: 3,
    video: [band(0, 3, [0]), Band { ..band(1, 2, [2], address: 4), gap: -2 }],
    copier: [Blit { from: :fill(9), to: Place { address: 0 }, width: 4 }],
  }

  outcome = arbiter.run(plan, numbered_memory(64))
  expect drawn(plan) == ["Vccc", "VcV.", "V.V."]
  expect outcome.video == [[0, 9, 9], [4, 9]] and outcome.schedule.blits_done == [6]
  expect cost_of(plan).video_slots == 5 and cost_of(plan).slots_left == 7
}

test "video sees a write that's one slot ahead of it, and misses one that's a slot behind" {
  plan = Plan { ..empty, video: [band(0, 1, [1, 2])], processor: [write(0, [70, 71])] }
  outcome = arbiter.run(plan, numbered_memory(2))
  expect drawn(plan)[0] == "pVVp...."
  expect outcome.video == [[70, 1]] and outcome.memory == [70, 71]
}

test "the copier writes the byte that it read, even if its source has changed since" {
  steps = [write(0, [70]), :read(Read { address: 1 })]
  plan = Plan { ..empty, copier: [Blit { ..move(0, 1, 1), manner: :polite(1) }], processor: steps }
  outcome = arbiter.run(plan, [5, 6])
  expect drawn(plan)[0] == "cpcp...."
  expect outcome.memory == [70, 5] and outcome.processor == [5]
}

test "an overlapping copy reads its own earlier writes" {
  expect arbiter.run(Plan { ..empty, copier: [move(0, 2, 4)] }, numbered_memory(6)).memory
    == [0, 1, 0, 1, 0, 1]
  expect arbiter.run(Plan { ..empty, copier: [move(2, 0, 4)] }, numbered_memory(6)).memory
    == [2, 3, 4, 5, 4, 5]
}

test "a block's rows are spaced by its gaps" {
  block = Blit { ..move(8, 0, 2), to: Place { address: 0, gap: 1 }, rows: 2 }
  bar = Blit { from: :fill(99), to: Place { address: 9, gap: -3 }, width: 1, rows: 2 }
  outcome = arbiter.run(Plan { ..empty, copier: [block, bar] }, numbered_memory(12))
  expect outcome.memory == [8, 9, 2, 10, 11, 5, 6, 99, 8, 99, 10, 11]
}

test "the end of the run leaves a blit partly done" {
  outcome =
    arbiter.run(Plan { line_slots: 5, lines: 1, copier: [move(3, 0, 3)] }, numbered_memory(6))
  expect outcome.memory == [3, 4, 2, 3, 4, 5] and outcome.schedule.blits_done.is_empty()
}

test "a job may reach the last byte, and is refused if it goes one further" {
  (unit, plan) = each<(Unit, Plan)>(
    (:video, Plan { ..empty, video: [Band { ..band(0, 2, [0, 1]), gap: 4 }] }),
    (:sound, Plan { ..empty, sound: [Sample { slots: Slots.of([0]), address: 2, size: 6 }] }),
    (:copier, Plan { ..empty, copier: [move(6, 0, 2)] }),
    (:copier, Plan { ..empty, copier: [move(0, 6, 2)] }),
    (:processor, Plan { ..empty, processor: [write(7, [1])] }),
    (:processor, Plan { ..empty, processor: [:read(Read { address: 5, size: 3 })] }),
  )

  expect arbiter.run(plan, numbered_memory(8)).memory.size == 8
  expect refusal(plan, numbered_memory(7)) == :outside_memory(Job { unit, index: 0 })
}

test "a refusal names the job that's outside the memory, and not one before it" {
  inside = Sample { slots: Slots.of([0]), address: 0, size: 1 }
  (unit, plan) = each<(Unit, Plan)>(
    (:video, Plan { ..empty, video: [band(0, 1, [0]), band(1, 1, [0], address: 8)] }),
    (:sound, Plan { ..empty, sound: [inside, Sample { ..inside, first_line: 1, address: 8 }] }),
    (:copier, Plan { ..empty, copier: [move(0, 1, 1), move(8, 0, 1)] }),
    (:copier, Plan { ..empty, copier: [move(0, 1, 1), move(0, 8, 1)] }),
    (:processor, Plan { ..empty, processor: [write(0, [1]), write(8, [1])] }),
  )

  expect refusal(plan, numbered_memory(8)) == :outside_memory(Job { unit, index: 1 })
}

test "rows that go below address 0 are refused" {
  plan = Plan { ..empty, video: [Band { ..band(0, 2, [0]), gap: -2 }] }
  expect arbiter.run(plan, numbered_memory(8)) fails :outside_memory(Job { unit: :video, index: 0 })
}

test "a job with no bytes can have any address" {
  plan = Plan {
    ..empty,
    copier: [move(99, 99, 0), move(1, 0, 1)],
    processor: [write(99, []), write(1, [7])],
  }

  expect arbiter.run(plan, numbered_memory(2)).memory == [1, 7]
}

test "a step far into a long plan is refused by its own number" {
  outside = Step.read(Read { address: 8 })
  var steps = List.filled(50_000, Step.work(1))
  (steps[20_000], steps[40_000]) = (outside, outside)
  expect refusal(Plan { line_slots: 1, lines: 1, processor: steps }, List.filled(8, 0))
    == :outside_memory(Job { unit: :processor, index: 20_000 })
}
