part of setup

proof fn reserves_as_planned(fetches: [Fetch], plan: Plan, index: Int, line: Int, position: Int) {
  require fetch.are_fetches_of(fetches, plan), 0 <= index < fetches.size, line < plan.lines
  claim fetches[index].reserves(line, position) == plan.reserves(fetches[index].job, line, position)

  slots.rank_is_within_width(fetches[index].slots, position)
}

proof fn use_by_plan(fetches: [Fetch], plan: Plan, slot: Int) {
  require fetch.are_fetches_of(fetches, plan), 0 <= slot < plan.lines * plan.line_slots

  spec (line, position) = (slot / plan.line_slots, slot % plan.line_slots)
  claim reservations.use_by(fetches, line, position) == rules.use_of(plan, slot)

  prove every index, one in fetches {
    one.reserves(line, position) == plan.reserves(one.job, line, position)
  } by {
    reserves_as_planned(fetches, plan, index, line, position)
  }
}

proof fn apart_in_plan(fetches: [Fetch], plan: Plan, line: Int) {
  require fetch.are_fetches_of(fetches, plan),
    reservations.are_apart(fetches, line),
    line < plan.lines
  claim plan.reserves_once(line)

  prove every position: Int {
    every job: Job {
      if plan.reserves(job, line, position) {
        any one in fetches { one.job == job and one.reserves(line, position) }
      }
    }
  } by {
    index = if job.unit is :video { job.index } else { plan.video.size + job.index }
    reserves_as_planned(fetches, plan, index, line, position)
  }
}
