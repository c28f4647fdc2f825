// The copier and the processor wait for each other.
import arbiter { Blit, Job, Place, Plan, Problem, Read, Step, Write }
import ./helpers { band, drawn, expect_refusal, fill, reads }

test "a blit starts once its step is done, its time has come and the blit before it is done" {
  plan = Plan {
    line_slots: 16,
    lines: 1,
    copier: [fill(2, after_step: 1), fill(1, after_step: 0), Blit { ..fill(1, 2), not_before: 12 }],
    processor: [reads(1), :work(2), :work(5)],
  }

  expect drawn(plan) == ["p..ccc......c..."]
  expect arbiter.deal(plan).blits_done == [5, 6, 13]
}

test "an empty blit waits for its step too, and holds up the next" {
  plan = Plan { line_slots: 6, lines: 1, copier: [fill(0, 0), fill(1)], processor: [:work(3)] }
  expect drawn(plan) == ["...c.."] and arbiter.deal(plan).blits_done == [3, 4]
}

test "a blit never starts if its step outlasts the run" {
  plan = Plan { line_slots: 6, lines: 1, copier: [fill(0, 0)], processor: [:work(7)] }
  expect arbiter.deal(plan).blits_done == []
}

test "the processor writes, has the copier copy that, and reads the copy" {
  blit = Blit {
    from: :memory(Place { address: 0 }),
    to: Place { address: 4 },
    width: 2,
    after_step: 0,
    manner: :polite(0),
  }

  processor: List<Step> = [
    :write(Write { address: 0, bytes: [5, 6] }),
    :wait_blit(0),
    :read(Read { address: 4, size: 2 }),
  ]

  plan = Plan { line_slots: 8, lines: 2, video: [band(0, 2, [2])], copier: [blit], processor }
  outcome = arbiter.run(plan, List.filled(64, u8(0)))
  schedule = outcome.schedule
  expect drawn(plan) == ["ppVccccp", "p.V....."] and outcome.processor == [5, 6]
  expect schedule.blits_done == [7] and schedule.steps_done == [2, 7, 9]
  expect schedule.processor_waits == 0 and schedule.slack == []
}

test "resting for a blit is no wait, for the count or for a polite copier" {
  plan = Plan {
    line_slots: 8,
    lines: 2,
    copier: [
      Blit { ..fill(2, after_step: 0), not_before: 5 },
      Blit { ..fill(6), manner: :polite(2) },
    ],
    processor: [:work(3), :wait_blit(0), reads(1)],
  }

  schedule = arbiter.deal(plan)
  expect drawn(plan) == [".....ccc", "cpcccc.."]
  expect schedule.blits_done == [7, 14] and schedule.steps_done == [3, 7, 10]
  expect schedule.processor_waits == 2
}

test "a step may wait for a blit in the middle of several that are alike" {
  copier = List.filled(3, fill(2))
  plan = Plan {
    line_slots: 8,
    lines: 1,
    copier,
    processor: [:wait_blit(1), :work(1), :wait_blit(0)],
  }

  expect arbiter.deal(plan).steps_done == [4, 5, 5]
}

test "jobs that need no slots all hand over at one moment, even at the run's end" {
  var plan = Plan {
    line_slots: 8,
    lines: 1,
    copier: [fill(0, after_step: 0), fill(0, after_step: 1)],
    processor: [:work(8), :wait_blit(0), :wait_blit(1)],
  }

  expect arbiter.deal(plan).blits_done == [8, 8] and arbiter.deal(plan).steps_done == [8, 8, 8]
  plan.copier[1].width = 1
  expect arbiter.deal(plan).blits_done == [8] and arbiter.deal(plan).steps_done == [8, 8]
}

// The step waits for blit 1, which is behind one that waits for a step.
fn queued_behind(after_step: Size) -> Plan {
  Plan {
    line_slots: 8,
    lines: 2,
    copier: [fill(1, after_step), fill(1)],
    processor: [:wait_until(1000), :wait_blit(1), :work(1)],
  }
}

test "a deadlock is refused, even if the run would end first" {
  (after_step, problem) = each<(Size, Problem)>(
    (1, :deadlock(Job { unit: :processor, index: 1 })),
    (2, :deadlock(Job { unit: :processor, index: 1 })),
    (3, :no_such_job(Job { unit: :copier, index: 0 })),
  )

  expect_refusal(queued_behind(after_step), problem)
}

test "waiting until after the run is no deadlock" {
  schedule = arbiter.deal(queued_behind(0))
  expect schedule.blits_done == [] and schedule.steps_done == []
}

test "the first blit that waits for a step past the end of the list is refused" {
  copier = [fill(1, 0), fill(1), fill(1, each(1, 1 << 56)), fill(1, 2)]
  plan = Plan { line_slots: 8, lines: each(0, 2), copier, processor: [:work(1)] }
  expect_refusal(plan, :no_such_job(Job { unit: :copier, index: 2 }))
}

test "a refusal says which job would wait forever" {
  expect "{Problem.no_such_job(Job { unit: :copier, index: 0 })}"
    == "copier job 0 waits for a job that isn't in the plan"
  expect "{Problem.deadlock(Job { unit: :processor, index: 1 })}"
    == "processor job 1 and the copier wait for each other"
}
