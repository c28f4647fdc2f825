// Deals out a run's slots. Who gets a slot never depends on what's in memory, so this needs none.
import ./chains { Chain }
import ./chart { Chart }
import ./fetch { Fetch }
import ./plan { Blit, Plan, Problem }
import ./processor { Processor }
import ./reservations { Reservations }
import ./script { Script }
import ./threads
import ./timeline { Timeline }

const turns_in_batch = 64

pub data Schedule {
  chart: Chart,

  // For each blit and each step that finished within the run, the slots that had passed by then.
  blits_done: List<Size>,
  steps_done: List<Size>,

  // The slots in which the processor wanted memory, and another unit had it.
  processor_waits: Size,
}

// What's left of a schedule without its details. `done_at` is when the last blit and the last step
// were both done, or none if the run ended first.
pub data Totals { video_slots: Size, free_slots: Size, processor_waits: Size, done_at: Size? }

// The parts of dealing that can refuse a plan, which are all but the processor's.
pub data Setup { fetches: List<Fetch>, reserved: Reservations, chains: List<Chain> }

// When the copier worked on a chain. `end` is none if it was still going at the end of the run.
type Turn { start: Size, end: Size? }

pub fn set_up(plan: Plan) -> Setup fails Problem {
  if i128(plan.line_slots) * plan.lines > Size.largest() { fail :run_too_long }
  all_chains = chains.chains_of(plan.copier)
  fetches = fetch.fetches_of(plan)
  reserved = Reservations.new(plan.line_slots, plan.lines, fetches)
  Setup { fetches, reserved, chains: all_chains }
}

// Deals the run without recording who had each slot or when each job was done. The script stands in
// for the plan's steps.
pub fn totals(plan: Plan, script: Script) -> Totals fails Problem {
  setup = set_up(plan)
  (reserved, all_chains) = (setup.reserved, setup.chains)
  var processor = Processor.new(script, reserved, keeps_record: false)
  turns = share_free_slots(reserved, all_chains, edit processor)
  Totals {
    video_slots: reserved.count_before(:video, reserved.size),
    free_slots: reserved.count_before(:free, reserved.size),
    processor_waits: processor.waits(),
    done_at: done_at(all_chains, turns, processor),
  }
}

pub fn deal(plan: Plan) -> Schedule fails Problem {
  tested claim if succeeds { result.chart.serves_each_slot_once() }

  complete(set_up(plan), plan.copier, Script.of(plan.processor))
}

// Deals the run that was set up.
pub fn complete(setup: Setup, blits: [Blit], script: Script) -> Schedule {
  (reserved, all_chains) = (setup.reserved, setup.chains)
  var processor = Processor.new(script, reserved, keeps_record: true)
  turns = share_free_slots(reserved, all_chains, edit processor)
  processor_waits = processor.waits()
  record = processor.into_record()
  copier = busy_periods(turns, reserved.size)
  chart = Chart.new(reserved, take record.slots, copier)
  blits_done = threads
    .filled_by(blits.size, turns.size.ceil_div(turns_in_batch), k => {
      blit_ends(
        chart,
        blits,
        all_chains[k * turns_in_batch..],
        turns.chunk_up_to(k, turns_in_batch),
      )
    })
    .flatten()
  Schedule { chart, blits_done, steps_done: take record.done, processor_waits }
}

// Divides the slots that aren't reserved between the copier and the processor. Returns a turn for
// each chain that started.
fn share_free_slots(
  reserved: Reservations,
  all_chains: [Chain],
  edit processor: Processor,
) -> List<Turn> {
  var turns = List<Turn>(), now: Size = 0
  for chain in all_chains {
    if chain.not_before > reserved.size { break }
    start = max(now, chain.not_before)
    _ = processor.take_slots(now, start, delay: 0)
    end = deal_chain(reserved, chain, start, edit processor)
    turns.push(Turn { start, end })
    now = end else return turns
  }

  _ = processor.take_slots(now, reserved.size, delay: 0)
  turns
}

// Returns when the chain finished, or none if it was still going at the end of the run.
fn deal_chain(
  reserved: Reservations,
  chain: Chain,
  start: Size,
  edit processor: Processor,
) -> Size? {
  var left = chain.accesses, now = start
  while left > 0 {
    // The copier wants every one of the next `left` free slots, whatever the processor does. So the
    // processor's share of them can be dealt first, and the copier still needs that many more.
    last = reserved.find(:free, now, skipped: left - 1)
    end = if last is some(slot) { slot + 1 } else { reserved.size }
    left = match chain.manner {
      :greedy => 0
      :polite(waits) => processor.take_slots(now, end, delay: waits)
    }

    if last is none { return none }
    now = end
  }

  now
}

fn done_at(all_chains: [Chain], turns: [Turn], processor: Processor) -> Size? {
  if turns.size < all_chains.size { return none }
  copier_done_at = if turns.last() is some(turn) { try turn.end } else { 0 }
  max(copier_done_at, try processor.done_at())
}

// Returns a timeline whose odd periods are the ones in which the copier is busy.
fn busy_periods(turns: [Turn], run_end: Size) -> Timeline {
  var bounds: List<Size> = [0]
  for turn in turns {
    end = turn.end else run_end
    if end == turn.start { continue }
    if bounds.size > 1 and bounds.last() == turn.start {
      bounds.pop()
    } else {
      bounds.push(turn.start)
    }

    bounds.push(end)
  }

  bounds.push(run_end)
  Timeline.new(bounds)
}

// Finds where each blit of a chain finished, by counting off the copier's slots.
fn blit_ends(chart: Chart, blits: [Blit], all_chains: [Chain], turns: [Turn]) -> List<Size> {
  var ends = List<Size>()
  for index, turn in turns {
    chain = all_chains[index]
    var now = turn.start
    for blit in blits[chain.first..chain.end - 1] {
      accesses = blit.accesses() else panic("the blit's size was checked")
      now = chart.end_of_copier_slots(now, accesses) else return ends
      ends.push(now)
    }

    if turn.end is some(end) { ends.push(end) }
  }

  ends
}
