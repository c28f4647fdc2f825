// Deals out a run's slots. Who gets a slot never depends on what's in memory, so this needs none.
import ./chart { Chart }
import ./fetch
import ./plan { Plan, Problem }
import ./processor { Processor }

pub data Schedule {
  chart: Chart,

  // For each step that finished within the run, the number of slots that had passed by then.
  steps_done: List<Size>,

  // The slots in which the processor wanted memory, and another unit had it.
  processor_waits: Size,
}

pub fn deal(plan: Plan) -> Schedule {
  if i128(plan.line_slots) * plan.lines > Size.largest() { fail Problem.run_too_long }
  fetches = fetch.fetches_of(plan)

  var chart = Chart.new(plan.line_slots, plan.lines)
  for each_fetch in fetches { each_fetch.reserve(edit chart) }

  var processor = Processor.new(plan.processor, chart.size())
  processor.take_slots(edit chart, 0, chart.size())

  Schedule { processor_waits: processor.waits(), steps_done: processor.done, chart }
}
