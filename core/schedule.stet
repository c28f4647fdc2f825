// Deals out a run's slots. Who gets a slot never depends on what's in memory, so this needs none.
part proofs/schedule

import ./chains { Chain }
import ./chart { Chart }
import ./fetch { Fetch }
import ./pieces { Record }
import ./plan { Blit, Job, Plan, Problem }
import ./reservations { Reservations }
import ./rules { Run }
import ./script { Script }
import ./sharing { Turn }
import ./slots
import ./threads
import ./timeline { Timeline }

const turns_in_batch = 64

pub data Schedule {
  chart: Chart,

  // For each blit and each step that finished within the run, the slots that had passed by then.
  blits_done: List<Size>,
  steps_done: List<Size>,

  // The slots in which the processor wanted memory, and another unit had it.
  processor_waits: Size,
}

// What's left of a schedule without its details. `done_at` is when the last blit and the last step
// were both done, or none if the run ended first.
pub data Totals { video_slots: Size, free_slots: Size, processor_waits: Size, done_at: Size? }

// The parts of dealing that can refuse a plan, which are all but the processor's.
pub data Setup { fetches: List<Fetch>, reserved: Reservations, chains: List<Chain> }

pub fn set_up(plan: Plan) -> Setup fails Problem {
  claim if succeeds {
    result.reserved.uses == Run.of(plan).uses and result.reserved.line_slots == plan.line_slots
  }

  claim if succeeds {
    chains.are_chains_of(result.chains, plan.copier, plan.copier.size)
  }

  claim if succeeds {
    every line in 0..plan.lines { plan.reserves_once(line) }
  }

  if i128(plan.line_slots) * plan.lines > Size.largest() { fail :run_too_long }
  all_chains = chains.chains_of(plan.copier)
  fetches = fetch.fetches_of(plan)
  reserved = Reservations.new(plan.line_slots, plan.lines, fetches)
  prove every slot, use in reserved.uses { use == rules.use_of(plan, slot) } by {
    use_by_plan(fetches, plan, slot)
  }

  prove every line in 0..plan.lines { plan.reserves_once(line) } by {
    apart_in_plan(fetches, plan, line)
  }

  Setup { fetches, reserved, chains: all_chains }
}

// Deals the run without recording who had each slot or when each job was done. The script stands in
// for the plan's steps.
pub fn totals(plan: Plan, script: Script) -> Totals fails Problem {
  setup = set_up(plan)
  reserved = setup.reserved
  var done = List<Size>(), words = List<u64>()
  share = sharing.share(
    reserved,
    pieces.whole(reserved, script, setup.chains, plan.copier),
    edit done,
    edit words,
  )
  Totals {
    video_slots: reserved.count_before(:video, reserved.size),
    free_slots: reserved.count_before(:free, reserved.size),
    processor_waits: share.processor_waits,
    done_at: share.done_at,
  }
}

pub fn deal(plan: Plan) -> Schedule fails Problem {
  tested claim if succeeds { result.chart.serves_each_slot_once() }

  complete(set_up(plan), plan.copier, Script.of(plan.processor))
}

// Deals the run that was set up.
pub fn complete(setup: Setup, blits: [Blit], script: Script) -> Schedule {
  proved require chains.are_chains_of(setup.chains, blits, blits.size)

  Record { share, steps_done, processor } =
    pieces.record(setup.reserved, script, setup.chains, blits)
  turns = share.turns
  chart = Chart.new(setup.reserved, processor, busy_periods(turns, setup.reserved.size))
  batches = threads.filled_by(blits.size, turns.size.ceil_div(turns_in_batch), k => {
    blit_ends(
      chart,
      blits,
      setup.chains[k * turns_in_batch..],
      turns.chunk_up_to(k, turns_in_batch),
    )
  })

  Schedule {
    chart,
    blits_done: batches.flatten(),
    steps_done,
    processor_waits: share.processor_waits,
  }
}

// Returns a timeline whose odd periods are the ones in which the copier is busy.
fn busy_periods(turns: [Turn], run_end: Size) -> Timeline {
  var bounds: List<Size> = [0]
  for turn in turns {
    end = turn.end else run_end
    if end == turn.start { continue }
    if bounds.size > 1 and bounds.last() == turn.start {
      bounds.pop()
    } else {
      bounds.push(turn.start)
    }

    bounds.push(end)
  }

  bounds.push(run_end)
  Timeline.new(bounds)
}

// Returns when each blit of these turns finished. A chain's last one did so at the end of its turn.
fn blit_ends(chart: Chart, blits: [Blit], all_chains: [Chain], turns: [Turn]) -> List<Size> {
  var ends = List<Size>()
  for index, turn in turns {
    chain = all_chains[index]
    if not chart.add_blit_ends(turn.start, blits[chain.first..chain.end - 1], edit ends) { break }
    if turn.end is some(end) { ends.push(end) }
  }

  ends
}
