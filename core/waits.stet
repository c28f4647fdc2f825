// Refuses a plan in which a job would wait forever.
import ./chains { Chain }
import ./plan { Job, Problem }

pub fn check(all_chains: [Chain], steps: Size) fails Problem {
  sound_chains = all_chains.partition_point(chain => chain.steps_needed <= steps)
  if all_chains.get(sound_chains) is some(chain) {
    fail :no_such_job(Job { unit: :copier, index: chain.first })
  }
}
