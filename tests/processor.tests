import arbiter { Blit, Place, Plan, Step, Write }
import ./helpers { band, drawn, reads }

test "the processor pauses before each access" {
  write = Write { address: 0, bytes: [1, 2], pause: 1 }
  plan = Plan { line_slots: 12, lines: 1, processor: [reads(2, pause: 2), :write(write)] }
  schedule = arbiter.deal(plan)
  expect drawn(plan) == ["..p..p.p.p.."]
  expect schedule.steps_done == [6, 10] and schedule.processor_waits == 0
}

test "the processor stalls while video has the memory" {
  plan = Plan { line_slots: 8, lines: 2, video: [band(0, 2, [3, 4, 5])], processor: [reads(4, 1)] }
  expect drawn(plan) == [".p.VVVp.", "p.pVVV.."]
  expect arbiter.deal(plan).processor_waits == 3
}

test "work goes on while video has the memory, and a time that has passed isn't waited for" {
  plan = Plan {
    line_slots: 10,
    lines: 1,
    video: [band(0, 1, [0, 1, 2])],
    processor: [:work(4), :wait_until(2), reads(1), reads(0, pause: 9), :wait_until(8), reads(1)],
  }

  expect drawn(plan) == ["VVV.p...p."]
  expect arbiter.deal(plan).steps_done == [4, 4, 5, 5, 8, 9]
}

test "a step that outlasts the run isn't done, and nor are those after it" {
  long_step = each(reads(5), reads(1, pause: 1 << 56), :work(4), :wait_until(1 << 56))
  plan = Plan { line_slots: 4, lines: 1, processor: [:work(1), long_step, :work(0)] }
  expect arbiter.deal(plan).steps_done == [1]
}

test "a processor that never gets a slot waits to the end of the run" {
  plan = Plan { line_slots: 2, lines: 99, video: [band(0, 99, [0, 1])], processor: [reads(1, 8)] }
  expect arbiter.deal(plan).processor_waits == 190
}

test "work goes on while a greedy blit has the memory, even to the end of the run" {
  blit = Blit { from: :fill(0), to: Place { address: 0 }, width: each(7, 8, 9) }
  processor: List<Step> = [:work(2), :wait_until(5), :work(3), :work(1)]
  plan = Plan { line_slots: 8, lines: 1, copier: [blit], processor }
  expect arbiter.deal(plan).steps_done == [2, 5, 8]
}
