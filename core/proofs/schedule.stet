part of schedule

proof fn reserves_as_planned(fetches: [Fetch], plan: Plan, index: Int, line: Int, position: Int) {
  require fetch.are_fetches_of(fetches, plan), 0 <= index < fetches.size
  claim fetches[index].reserves(line, position) == plan.reserves(fetches[index].job, line, position)

  slots.rank_is_within_width(fetches[index].slots, position)
  unfold fetches[index].reserves(line, position)
  cases index < plan.video.size
}

proof fn use_by_plan(fetches: [Fetch], plan: Plan, slot: Int) {
  require fetch.are_fetches_of(fetches, plan)

  spec (line, position) = (slot / plan.line_slots, slot % plan.line_slots)
  claim reservations.use_by(fetches, line, position) == rules.use_of(plan, slot)

  prove every index, one in fetches {
    one.reserves(line, position) == plan.reserves(one.job, line, position)
  } by {
    reserves_as_planned(fetches, plan, index, line, position)
  }

  prove every index, band in plan.video {
    fetches[index].job.unit is :video
      and fetches[index].reserves(line, position) == band.reserves(line, position)
  }

  prove every index, sample in plan.sound {
    fetches[plan.video.size + index].reserves(line, position) == sample.reserves(line, position)
  }

  unfold reservations.use_by(fetches, line, position)
}

proof fn apart_in_plan(fetches: [Fetch], plan: Plan, line: Int) {
  require fetch.are_fetches_of(fetches, plan), reservations.are_apart(fetches, line)
  claim plan.reserves_once(line)

  prove every position: Int {
    every job: Job {
      if plan.reserves(job, line, position) {
        any one in fetches { one.job == job and one.reserves(line, position) }
      }
    }
  } by {
    index = if job.unit is :video { job.index } else { plan.video.size + job.index }
    reserves_as_planned(fetches, plan, index, line, position)
    prove fetches[index].job == job
  }

  unfold reservations.are_apart(fetches, line)
}
