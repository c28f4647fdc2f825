// Who gets each slot, worked out one slot at a time. This is what dealing is proved to give, so it
// mustn't call any of the code that deals.
part proofs/rules

import ./chart { Unit }
import ./marks
import ./page { Page }
import ./plan { Blit, Manner, Plan, Step }
import ./uses { Use }

// The processor has made `made` accesses of the step at `step`, and has had no slot from `since`.
pub spec data Request { step: Int, made: Int, since: Int }

pub spec fn Request.is_in(self, steps: [Step]) -> Bool {
  @step >= 0
    and if steps.get(@step) is some(step) { 0 <= @made < accesses_of(step) } else { @made == 0 }
}

// The copier has made `copied` accesses.
pub spec data State { copied: Int, request: Request }

// Some jobs, and their state in the slot `start`. That's 0 unless this is a piece of a longer run.
pub spec data Run { uses: [Use], blits: [Blit], steps: [Step], start: Size, first: State }
  where first.request.is_in(steps)

pub spec fn Run.of(plan: Plan) -> Run {
  Run.whole(
    range_list(0, plan.lines * plan.line_slots).map(slot => use_of(plan, slot)),
    plan.copier,
    plan.processor,
  )
}

pub spec fn Run.whole(uses: [Use], blits: [Blit], steps: [Step]) -> Run {
  Run {
    uses,
    blits,
    steps,
    start: 0,
    first: State { copied: 0, request: next_request(steps, 0, 0) },
  }
}

pub spec fn use_of(plan: Plan, slot: Int) -> Use {
  (line, position) = (slot / plan.line_slots, slot % plan.line_slots)
  if any band in plan.video { band.reserves(line, position) } {
    :video
  } else if any sample in plan.sound { sample.reserves(line, position) } {
    :sound
  } else {
    :free
  }
}

pub spec fn Run.owner(self, slot: Int) -> Unit? { @winner(@state_at(slot), slot) }

pub spec fn Run.state_at(self, slot: Int) -> State {
  opaque

  decreases slot - @start

  if slot <= @start { return @first }
  state = @state_at(slot - 1)
  match @winner(state, slot - 1) {
    some(:copier) => State { ..state, copied: state.copied + 1 }
    some(:processor) => State { ..state, request: after_access(@steps, state.request, slot) }
    else => state
  }
}

pub spec fn Run.winner(self, state: State, slot: Int) -> Unit? {
  waits = waits_at(@steps, state.request, slot)
  match try @uses.get(slot) {
    :video => Unit.video
    :sound => Unit.sound
    :free => match manner_at(@blits, 0, state.copied, slot) {
      some(:greedy) => Unit.copier
      some(:polite(promised)) => if waits >= promised { Unit.processor } else { Unit.copier }
      none => if waits >= 0 { some(Unit.processor) } else { none }
    }
  }
}

// How long the processor has waited by a slot. It's negative if the processor doesn't want it.
pub spec fn waits_at(steps: [Step], request: Request, slot: Int) -> Int {
  step = steps.get(request.step) else return -1
  slot - request.since - pause_of(step)
}

// The manner of the blit that wants a slot, if the copier has made `copied` accesses in all, and is
// past the blits before `index`.
pub spec fn manner_at(blits: [Blit], index: Int, copied: Int, slot: Int) -> Manner? {
  opaque

  decreases blits.size - index

  blit = try blits.get(index)
  if slot < blit.not_before { return none }
  if copied < copied_before(blits, index + 1) {
    blit.manner
  } else {
    manner_at(blits, index + 1, copied, slot)
  }
}

// The next request, if the steps before the one at `index` were done by the slot `now`.
pub spec fn next_request(steps: [Step], index: Int, now: Int) -> Request {
  opaque

  decreases steps.size - index
  claim result.since >= now and result.step >= index and result.made == 0
  claim if steps.get(result.step) is some(step) { accesses_of(step) > 0 }

  if steps.get(index) is some(step) and accesses_of(step) == 0 {
    return next_request(steps, index + 1, end_of(step, now))
  }

  Request { step: index, made: 0, since: now }
}

pub spec fn after_access(steps: [Step], request: Request, now: Int) -> Request {
  if steps.get(request.step) is some(step) and request.made + 1 < accesses_of(step) {
    Request { step: request.step, made: request.made + 1, since: now }
  } else {
    next_request(steps, request.step + 1, now)
  }
}

// When a step that needs no memory ends, if it starts in the slot `now`.
pub spec fn end_of(step: Step, now: Int) -> Int {
  match step {
    :work(slots) => now + slots
    :wait_until(slot) => max(now, slot)
    :read(_) | :write(_) | :wait_blit(_) | :flip => now
  }
}

pub spec fn accesses_of(step: Step) -> Int {
  match step {
    :read(run) => run.size
    :write(run) => run.bytes.size
    :work(_) | :wait_until(_) | :wait_blit(_) | :flip => 0
  }
}

pub spec fn pause_of(step: Step) -> Int {
  match step {
    :read(run) => run.pause
    :write(run) => run.pause
    :work(_) | :wait_until(_) | :wait_blit(_) | :flip => 0
  }
}

// The number of accesses that the blits before `index` make.
pub spec fn copied_before(blits: [Blit], index: Int) -> Int {
  claim result >= 0

  if index <= 0 { return 0 }
  copied_before(blits, index - 1)
    + if blits.get(index - 1) is some(blit) { slots_of(blit) } else { 0 }
}

pub spec fn slots_of(blit: Blit) -> Int {
  claim result >= 0

  blit.rows * blit.width * if blit.from is :fill(_) { 1 } else { 2 }
}

// A polite copier never takes a slot from a processor that has waited as long as it promised.
pub proof fn polite_copier_yields(run: Run, slot: Int, promised: Size) {
  spec state = run.state_at(slot)

  require manner_at(run.blits, 0, state.copied, slot) == Manner.polite(promised)
  require waits_at(run.steps, state.request, slot) >= promised

  claim run.owner(slot) != Unit.copier
  claim if run.uses.get(slot) == Use.free { run.owner(slot) == Unit.processor }
}

// If every blit promises to yield within `most` waits, the processor never loses a later slot than
// that to the copier, however the blits are timed and whatever video and sound take meanwhile.
pub proof fn processor_is_never_starved(run: Run, asked: Int, later: Int, most: Size) {
  require every blit in run.blits { blit.manner is :polite(promised) and promised <= most }
  require run.start <= asked, waits_at(run.steps, run.state_at(asked).request, asked) >= 0
  require asked + most <= later, run.owner(later) == Unit.copier
  claim any slot in asked..later { run.owner(slot) == Unit.processor }

  if every slot in asked..later { not run.serves(slot) } { request_stays(run, asked, later) }
}

// No slot of the run is idle while the copier or the processor wants one.
pub proof fn no_slot_is_wasted(run: Run, slot: Int) {
  spec state = run.state_at(slot)

  require 0 <= slot < run.uses.size, run.owner(slot) is none

  claim manner_at(run.blits, 0, state.copied, slot) is none
  claim waits_at(run.steps, state.request, slot) < 0
}
