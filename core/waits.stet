// Refuses a plan in which a job would wait forever.
import ./chains { Chain }
import ./plan { Job, Problem }
import ./script { Script }

pub fn check(all_chains: [Chain], script: Script, frame_lines: Size) fails Problem {
  waits = script.waits
  valid = all_chains.partition_point(chain => chain.steps_needed <= script.size())
  if all_chains.get(valid) is some(chain) {
    fail :no_such_job(Job { unit: :copier, index: chain.first })
  }

  blits = all_chains.last()?.end else 0
  if waits.for_blits.first_where(wait => wait.blit >= blits) is some(wait) {
    fail :no_such_job(Job { unit: :processor, index: wait.step })
  }

  if frame_lines == 0 and waits.first_flip is some(index) {
    fail :no_frames(Job { unit: :processor, index })
  }

  // Each unit goes in order, so a step is stuck if its blit needs that step or a later one.
  for wait in waits.for_blits {
    chain = all_chains[all_chains.partition_point(earlier => earlier.end <= wait.blit)]
    if chain.steps_needed > wait.step { fail :deadlock(Job { unit: :processor, index: wait.step }) }
  }
}
