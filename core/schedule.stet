// Deals out a run's slots. Who gets a slot never depends on what's in memory, so this needs none.
import ./chart { Chart }
import ./fetch
import ./plan { Plan, Problem }

pub data Schedule { chart: Chart }

pub fn deal(plan: Plan) -> Schedule {
  if i128(plan.line_slots) * plan.lines > Size.largest() { fail Problem.run_too_long }
  fetches = fetch.fetches_of(plan)

  var chart = Chart.new(plan.line_slots, plan.lines)
  for each_fetch in fetches { each_fetch.reserve(edit chart) }

  Schedule { chart }
}
