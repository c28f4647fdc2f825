// The copier and the processor wait for each other.
import arbiter { Blit, Job, Plan, Problem }
import ./helpers { drawn, fill, reads, refusals }

test "a blit starts once its step is done, its time has come and the blit before it is done" {
  plan = Plan {
    line_slots: 16,
    lines: 1,
    copier: [fill(2, after_step: 1), fill(1, after_step: 0), Blit { ..fill(1, 2), not_before: 12 }],
    processor: [reads(1), :work(2), :work(5)],
  }

  expect drawn(plan) == ["p..ccc......c..."]
  expect arbiter.deal(plan).blits_done == [5, 6, 13]
}

test "an empty blit waits for its step too, and holds up the next" {
  plan = Plan { line_slots: 6, lines: 1, copier: [fill(0, 0), fill(1)], processor: [:work(3)] }
  expect drawn(plan) == ["...c.."] and arbiter.deal(plan).blits_done == [3, 4]
}

test "a blit never starts if its step outlasts the run" {
  plan = Plan { line_slots: 6, lines: 1, copier: [fill(0, 0)], processor: [:work(7)] }
  expect arbiter.deal(plan).blits_done == []
}

test "the first blit that waits for a step past the end of the list is refused" {
  copier = [fill(1, 0), fill(1), fill(1, each(1, 1 << 56)), fill(1, 2)]
  plan = Plan { line_slots: 8, lines: each(0, 2), copier, processor: [:work(1)] }
  expect refusals(plan) == [some(Problem.no_such_job(Job { unit: :copier, index: 2 })); 3]
}

test "a refusal says which job would wait forever" {
  expect "{Problem.no_such_job(Job { unit: :copier, index: 0 })}"
    == "copier job 0 waits for a job that isn't in the plan"
}
