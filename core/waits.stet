// Refuses a plan in which a job would wait forever.
import ./chains { Chain }
import ./plan { Job, Plan, Problem }
import ./rules
import ./script { Script }

// The chains are of the plan's blits, and the script stands in for its steps.
internal fn check(plan: Plan, all_chains: [Chain], script: Script) fails Problem {
  proved require chains.are_chains_of(all_chains, plan.copier, plan.copier.size)
  claim if succeeds {
    rules.has_no_deadlock(plan.copier, script.steps, plan.frame_lines)
  }

  waits = script.waits

  // A chain needs all the steps that those before it do, and any more are for its first blit.
  valid = all_chains.partition_point(chain => chain.steps_needed <= script.size())
  if all_chains.get(valid) is some(chain) {
    fail :no_such_job(Job { unit: :copier, index: chain.first })
  }

  if waits.for_blits.first_where(wait => wait.blit >= plan.copier.size) is some(wait) {
    fail :no_such_job(Job { unit: :processor, index: wait.step })
  }

  if plan.frame_lines == 0 and waits.first_flip is some(index) {
    fail :no_frames(Job { unit: :processor, index })
  }

  // Each unit goes in order, so a step is stuck if its blit needs that step or a later one.
  for index, wait in waits.for_blits {
    invariant every earlier in waits.for_blits[..index] {
      rules.steps_needed(plan.copier, earlier.blit + 1) <= earlier.step
    }

    chain = all_chains[all_chains.partition_point(earlier => earlier.end <= wait.blit)]
    proof rules.blits_go_in_order(plan.copier, wait.blit + 1, chain.end)
    if chain.steps_needed > wait.step { fail :deadlock(Job { unit: :processor, index: wait.step }) }
  }

  proof rules.waits_all_end(plan.copier, script.steps, plan.frame_lines)
}
