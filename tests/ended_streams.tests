// A band or a sample that has had all of its slots doesn't slow the writes that come after it.
import arbiter { Plan, Sample, Slots, Write }
import tasks

test "a million writes are quick once 10,000 samples have ended" {
  set_time_limit(120s)
  sound = List.filled_by(10_000, v => Sample { slots: Slots.of([5 * v]), address: v, size: 1 })
  var plan = Plan { line_slots: 59_736, lines: 3600, sound }
  for k in 0..1_000_000 {
    plan.processor.append([:write(Write { address: k % 10_000, bytes: [1] }), :work(200)])
  }

  outcome = tasks.isolated(limits: tasks.Limits { cpu: :total(5s) }, () => {
    arbiter.run(plan, List.filled(1 << 20, 0))
  })

  expect outcome.schedule.steps_done.last() == 201_000_063
  expect outcome.schedule.steps_done.size == 2_000_000 and outcome.schedule.processor_waits == 63
}
