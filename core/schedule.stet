// Deals out a run's slots. Who gets a slot never depends on what's in memory, so this needs none.
import ./chart { Chart }
import ./fetch
import ./plan { Blit, Job, Plan, Problem }
import ./processor { Processor }

pub data Schedule {
  chart: Chart,

  // For each blit and each step that finished within the run, the slots that had passed by then.
  blits_done: List<Size>,
  steps_done: List<Size>,

  // The slots in which the processor wanted memory, and another unit had it.
  processor_waits: Size,
}

pub fn deal(plan: Plan) -> Schedule {
  if i128(plan.line_slots) * plan.lines > Size.largest() { fail Problem.run_too_long }
  for index, blit in plan.copier {
    if blit.accesses() is none { fail Problem.blit_too_large(Job { unit: :copier, index }) }
  }

  fetches = fetch.fetches_of(plan)
  var chart = Chart.new(plan.line_slots, plan.lines)
  for each_fetch in fetches { each_fetch.reserve(edit chart) }

  var processor = Processor.new(plan.processor, chart.size())
  blits_done = share_free_slots(edit chart, plan.copier, edit processor)
  Schedule { blits_done, processor_waits: processor.waits(), steps_done: processor.done, chart }
}

// Divides the slots that aren't reserved between the copier and the processor. Returns when each
// blit finished.
fn share_free_slots(edit chart: Chart, blits: [Blit], edit processor: Processor) -> List<Size> {
  claim chart.has_reservations_of(old chart)

  var done = List<Size>(), now: Size = 0
  for blit in blits {
    if blit.not_before > chart.size() { break }
    start = max(now, blit.not_before)
    processor.take_slots(edit chart, now, start, delay: 0)
    now = deal_blit(edit chart, blit, start, edit processor) else return done
    done.push(now)
  }

  processor.take_slots(edit chart, now, chart.size(), delay: 0)
  done
}

// Returns when the blit finished, or none if it was still going at the end of the run.
fn deal_blit(edit chart: Chart, blit: Blit, start: Size, edit processor: Processor) -> Size? {
  claim chart.has_reservations_of(old chart)

  var left = blit.accesses() else panic("the blit's size was checked"), now = start
  while left > 0 {
    if now == chart.size() { return none }

    // The copier wants every one of the next `left` free slots, whatever the processor does. So the
    // processor's share of them can be dealt first, and the copier gets the rest.
    end = chart.end_of_free(now, left)
    if blit.manner is :polite(waits) { processor.take_slots(edit chart, now, end, delay: waits) }
    left -= chart.grant_rest(:copier, now, end)
    now = end
  }

  now
}
