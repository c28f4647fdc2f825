// Deals out a run's slots. Who gets a slot never depends on what's in memory, so this needs none.
part proofs/schedule

import ./chains { Chain, blits_before }
import ./chart { Chart, is_in_busy_period, shows }
import ./marks { Marks }
import ./pieces { Record }
import ./plan { Blit, Plan, Problem }
import ./rules { Run, copied_before, served_before }
import ./script { Script }
import ./setup { Setup, with_lengths_checked }
import ./sharing { Scope, Turn }
import ./threads
import ./timeline { Timeline }

const turns_in_batch = 64

pub data Schedule {
  chart: Chart,

  // For each blit and each step that finished within the run, the slots that had passed by then.
  blits_done: List<Size>,
  steps_done: List<Size>,

  // The slots in which the processor wanted memory, and another unit had it.
  processor_waits: Size,

  // Each flip that's done is a picture, which was due a frame after the flip before it. This is how
  // many slots before that each was reached, which is negative for one that's late.
  slack: List<Int>,
}

// Whether the chart is the one that the rules give, and each job that's done had just made its last
// access by then.
pub spec fn follows(dealt: Schedule, run: Run) -> Bool {
  (end, steps, blits) = (run.uses.size, dealt.steps_done.size, dealt.blits_done.size)
  shows(dealt.chart, run)
    and dealt.chart.slots() == end
    and steps <= run.steps.size
    and run.has_ends(dealt.steps_done, 0, steps, end)
    and served_before(run.steps, steps) <= run.served_by(end) <= served_before(run.steps, steps + 1)
    and are_blit_ends(run, 0, dealt.blits_done)
    and run.copied_by(end) <= copied_before(run.blits, blits + 1)
}

pub fn deal(plan: Plan) -> Schedule fails Problem {
  claim if succeeds {
    rules.has_no_deadlock(plan.copier, plan.processor, plan.frame_lines)
  }

  claim if succeeds {
    follows(result, Run.of(plan)) and result.chart.line_slots == plan.line_slots
  }

  claim if succeeds {
    every line in 0..plan.lines { plan.reserves_once(line) }
  }

  script = with_lengths_checked(plan, () => Script.of(plan.processor))
  complete(Setup.new(plan, script))
}

// Deals the run that was set up.
pub fn complete(setup: Setup) -> Schedule {
  claim follows(
    result,
    Run.whole(setup.reserved.uses, setup.blits, setup.script.steps, setup.frame_slots),
  )
  claim result.chart.line_slots == setup.reserved.line_slots

  spec scope = pieces.scope_of(setup)
  spec run = scope.run()
  Record { share, steps_done } = pieces.record(setup)
  processor = Marks.new(take share.pages, setup.reserved.size)
  turns = share.turns
  proof turns_of_whole_run(turns, scope)
  copier = busy_periods(turns, setup.reserved.size)
  spec parts = (processor, copier)
  proof chart.marks_are_free(run, setup.reserved, processor)
  dealt = Chart.new(setup.reserved, processor, copier)
  proof chart.parts_show_run(dealt, run, setup.reserved, parts.0, parts.1)
  blits_done = blit_ends(dealt, setup.blits, setup.chains, turns, proof_only(run))
  Schedule {
    chart: dealt,
    blits_done,
    steps_done,
    processor_waits: share.processor_waits,
    slack: share.flips.slack,
  }
}

// Returns a timeline whose odd periods are the ones in which the copier is busy.
fn busy_periods(turns: [Turn], run_end: Size) -> Timeline {
  proved require sharing.are_in_order(turns)
    and every turn in turns { turn.start <= turn.stop(run_end) <= run_end }
  claim result.bounds.last() == run_end
  claim every slot in 0..run_end {
    is_in_busy_period(result.bounds, slot) == sharing.is_in_turn(turns, run_end, slot)
  }

  var bounds: List<Size> = [0]
  for index, turn in turns {
    invariant are_busy_periods(bounds, turns[..index], run_end)
    invariant every later in turns[index..] { bounds[bounds.size - 1] <= later.start }

    end = turn.end else run_end
    if end == turn.start { continue }
    if bounds.size > 1 and bounds.last() == turn.start {
      bounds[bounds.size - 1] = end
    } else {
      bounds.push(turn.start)
      bounds.push(end)
    }
  }

  proof last_period_is_idle(bounds, run_end)
  bounds.push(run_end)
  Timeline.new(bounds)
}

// Returns when each blit finished, if that was within the run.
fn blit_ends(
  dealt: Chart,
  blits: [Blit],
  all_chains: [Chain],
  turns: [Turn],
  run: ProofOnly<Run>,
) -> List<Size> {
  proved require are_dealt(dealt, run, blits, all_chains, turns)
  claim are_ends_of_turns(run, all_chains, turns, 0, turns.size, result)

  batches = threads.filled_by(blits.size, turns.size.ceil_div(turns_in_batch), k => {
    start = k * turns_in_batch
    batch_ends(dealt, blits, all_chains, turns, start, min(start + turns_in_batch, turns.size), run)
  })

  var ends = List<Size>()
  ends.reserve_exact(blits.size)
  for k, batch in batches {
    invariant are_ends_of_turns(
      run,
      all_chains,
      turns,
      0,
      min(k * turns_in_batch, turns.size),
      ends,
    )

    ends.extend(batch)
  }

  ends
}

// Returns when each blit of some turns finished. A chain's last one did so at the end of its turn.
fn batch_ends(
  dealt: Chart,
  blits: [Blit],
  all_chains: [Chain],
  turns: [Turn],
  first: Size,
  last: Size,
  run: ProofOnly<Run>,
) -> List<Size> {
  proved require are_dealt(dealt, run, blits, all_chains, turns) and first < last <= turns.size
  claim are_ends_of_turns(run, all_chains, turns, first, last, result)

  var ends = List<Size>()
  for index in first..last {
    (turn, chain) = (turns[index], all_chains[index])
    spec earlier = ends
    dealt.add_blit_ends(turn.start, blits, chain.first, chain.end - 1, edit ends)
    proof ends_in_turn(dealt, run, chain, turn, ends[earlier.size..])
    if turn.end is some(end) { ends.push(end) }
  }

  ends
}
