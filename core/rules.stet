// Who gets each slot, worked out one slot at a time. This is what dealing is proved to give, so it
// mustn't call any of the code that deals.
part proofs/rules

import ./chart { Unit }
import ./marks
import ./page { Page }
import ./plan { Blit, Manner, Plan, Step }
import ./uses { Use }

// The processor has done the steps before the one at `step`, and made `made` accesses of that. It
// began it or had its last slot at `since`, and its last flip was done at `flipped`.
pub spec data Request { step: Int, made: Int = 0, since: Int, flipped: Int }

// The copier has made `copied` accesses.
pub spec data State { copied: Int, request: Request }

// Some jobs, and their state as they come to the slot `start`. That's 0 unless this is a piece of a
// longer run.
pub spec data Run {
  uses: [Use],
  blits: [Blit],
  steps: [Step],
  frame_slots: Int,
  start: Size,
  first: State,
} where first.request.step >= 0 and first.request.made == 0

pub spec fn Run.of(plan: Plan) -> Run {
  Run.whole(
    range_list(0, plan.lines * plan.line_slots).map(slot => use_of(plan, slot)),
    plan.copier,
    plan.processor,
    plan.frame_lines * plan.line_slots,
  )
}

pub spec fn Run.whole(uses: [Use], blits: [Blit], steps: [Step], frame_slots: Int) -> Run {
  Run {
    uses,
    blits,
    steps,
    frame_slots,
    start: 0,
    first: State { copied: 0, request: Request { step: 0, since: 0, flipped: 0 } },
  }
}

pub spec fn use_of(plan: Plan, slot: Int) -> Use {
  (line, position) = (slot / plan.line_slots, slot % plan.line_slots)
  if any band in plan.video { band.reserves(line, position) } {
    :video
  } else if any sample in plan.sound { sample.reserves(line, position) } {
    :sound
  } else {
    :free
  }
}

pub spec fn Run.owner(self, slot: Int) -> Unit? { @winner(@state_at(slot), slot) }

pub spec fn Run.state_at(self, slot: Int) -> State {
  opaque

  decreases slot - @start

  if slot <= @start { return @settled(@first, @start) }
  state = @state_at(slot - 1)
  next = match @winner(state, slot - 1) {
    some(:copier) => State { ..state, copied: state.copied + 1 }
    some(:processor) => State { ..state, request: after_access(@steps, state.request, slot) }
    else => state
  }

  @settled(next, slot)
}

pub spec fn Run.settled(self, state: State, now: Int) -> State {
  State { ..state, request: @next_request(state.request, state.copied, now) }
}

pub spec fn Run.winner(self, state: State, slot: Int) -> Unit? {
  waits = waits_at(@steps, state.request, slot)
  match try @uses.get(slot) {
    :video => Unit.video
    :sound => Unit.sound
    :free => match manner_at(@blits, 0, state.copied, state.request.step, slot) {
      some(:greedy) => Unit.copier
      some(:polite(promised)) => if waits >= promised { Unit.processor } else { Unit.copier }
      none => if waits >= 0 { some(Unit.processor) } else { none }
    }
  }
}

// How long the processor has waited by a slot. It's negative if the processor doesn't want it.
pub spec fn waits_at(steps: [Step], request: Request, slot: Int) -> Int {
  step = steps.get(request.step) else return -1
  if accesses_of(step) == 0 { -1 } else { slot - request.since - pause_of(step) }
}

// The manner of the blit that wants a slot, if the copier has made `copied` accesses in all, and is
// past the blits before `index`.
pub spec fn manner_at(
  blits: [Blit],
  index: Int,
  copied: Int,
  steps_done: Int,
  slot: Int,
) -> Manner? {
  opaque

  decreases blits.size - index

  blit = try blits.get(index)
  if not may_start(blit, steps_done, slot) { return none }
  if copied < copied_before(blits, index + 1) {
    blit.manner
  } else {
    manner_at(blits, index + 1, copied, steps_done, slot)
  }
}

pub spec fn may_start(blit: Blit, steps_done: Int, now: Int) -> Bool {
  now >= blit.not_before and if blit.after_step is some(step) { step < steps_done }
}

// A blit is done once it and those before it have started, and have made all their accesses.
pub spec fn is_blit_done(
  blits: [Blit],
  index: Int,
  copied: Int,
  steps_done: Int,
  now: Int,
) -> Bool {
  opaque

  index < blits.size
    and copied >= copied_before(blits, index + 1)
    and every earlier in 0..index + 1 { may_start(blits[earlier], steps_done, now) }
}

// Passes all the steps that are over in the slot `now`, which takes no time.
pub spec fn Run.next_request(self, request: Request, copied: Int, now: Int) -> Request {
  opaque

  decreases @steps.size - request.step
  claim result.step >= request.step

  if not @is_over(request, copied, now) { return request }
  @next_request(after_rest(@steps, request, now), copied, now)
}

// Whether the current step needs no memory, and has nothing left to wait for.
pub spec fn Run.is_over(self, request: Request, copied: Int, now: Int) -> Bool {
  step = @steps.get(request.step) else return false
  match step {
    :read(_) | :write(_) => accesses_of(step) == 0
    :work(slots) => now >= request.since + slots
    :wait_until(slot) => now >= slot
    :wait_blit(blit) => is_blit_done(@blits, blit, copied, request.step, now)
    :flip => now > request.flipped and ends_frame(@frame_slots, now)
  }
}

pub spec fn ends_frame(frame_slots: Int, now: Int) -> Bool {
  opaque

  frame_slots > 0 and now % frame_slots == 0
}

pub spec fn after_rest(steps: [Step], request: Request, now: Int) -> Request {
  flipped = if steps.get(request.step) is some(:flip) { now } else { request.flipped }
  Request { step: request.step + 1, since: now, flipped }
}

pub spec fn after_access(steps: [Step], request: Request, now: Int) -> Request {
  if steps.get(request.step) is some(step) and request.made + 1 < accesses_of(step) {
    Request { ..request, made: request.made + 1, since: now }
  } else {
    Request { step: request.step + 1, since: now, flipped: request.flipped }
  }
}

pub spec fn accesses_of(step: Step) -> Int {
  match step {
    :read(reading) => reading.size
    :write(writing) => writing.bytes.size
    :work(_) | :wait_until(_) | :wait_blit(_) | :flip => 0
  }
}

pub spec fn pause_of(step: Step) -> Int {
  match step {
    :read(reading) => reading.pause
    :write(writing) => writing.pause
    :work(_) | :wait_until(_) | :wait_blit(_) | :flip => 0
  }
}

// The number of accesses that the blits before `index` make.
pub spec fn copied_before(blits: [Blit], index: Int) -> Int {
  claim result >= 0

  if index <= 0 { return 0 }
  copied_before(blits, index - 1)
    + if blits.get(index - 1) is some(blit) { slots_of(blit) } else { 0 }
}

pub spec fn slots_of(blit: Blit) -> Int {
  claim result >= 0

  blit.rows * blit.width * if blit.from is :fill(_) { 1 } else { 2 }
}

// A polite copier never takes a slot from a processor that has waited as long as it promised.
pub proof fn polite_copier_yields(run: Run, slot: Int, promised: Size) {
  spec state = run.state_at(slot)

  require manner_at(run.blits, 0, state.copied, state.request.step, slot) == Manner.polite(promised)
  require waits_at(run.steps, state.request, slot) >= promised

  claim run.owner(slot) != Unit.copier
  claim if run.uses.get(slot) == Use.free { run.owner(slot) == Unit.processor }
}

// If every blit promises to yield within `most` waits, the processor never loses a later slot than
// that to the copier, however the blits are timed and whatever video and sound take meanwhile.
pub proof fn processor_is_never_starved(run: Run, asked: Int, later: Int, most: Size) {
  require every blit in run.blits { blit.manner is :polite(promised) and promised <= most }
  require run.start <= asked, waits_at(run.steps, run.state_at(asked).request, asked) >= 0
  require asked + most <= later, run.owner(later) == Unit.copier
  claim any slot in asked..later { run.owner(slot) == Unit.processor }

  if every slot in asked..later { not run.serves(slot) } { request_stays(run, asked, later) }
}

// No slot of the run is idle while the copier or the processor wants one.
pub proof fn no_slot_is_wasted(run: Run, slot: Int) {
  spec state = run.state_at(slot)

  require 0 <= slot < run.uses.size, run.owner(slot) is none

  claim manner_at(run.blits, 0, state.copied, state.request.step, slot) is none
  claim waits_at(run.steps, state.request, slot) < 0
}

// The copier makes no access of a blit, or of one behind it, until the blit's step is done.
pub proof fn blit_waits_for_step(run: Run, index: Int, step: Size, slot: Int) {
  require run.blits.get(index) is some(blit) and blit.after_step == step, slot >= run.start
  require run.first.copied <= copied_before(run.blits, index) < run.copied_by(slot + 1)
  decreases slot - run.start
  claim run.steps_by(slot) > step

  if run.copied_by(slot) > copied_before(run.blits, index) {
    blit_waits_for_step(run, index, step, slot - 1)
  } else {
    copier_waits(run, index, slot)
  }
}

// The processor isn't past a `:wait_blit` until that blit and those before it have made all their
// accesses, and any of them that's empty has had what it waits for.
pub proof fn step_waits_for_blit(run: Run, index: Int, blit: Size, slot: Int) {
  require run.steps.get(index) == Step.wait_blit(blit), slot >= run.start
  require run.first.request.step <= index < run.steps_by(slot)
  decreases slot - run.start
  claim is_blit_done(run.blits, blit, run.copied_by(slot), index, slot)

  if slot == run.start {
    passes_wait(run, run.first.request, index, blit, slot)
  } else if run.steps_by(slot - 1) > index {
    step_waits_for_blit(run, index, blit, slot - 1)
  } else {
    passes_wait(run, run.request_after(slot - 1), index, blit, slot)
  }
}

// Whether one unit or the other can always go on in time, however many jobs each has done.
pub spec fn has_no_deadlock(blits: [Blit], steps: [Step], frame_lines: Int) -> Bool {
  opaque

  every blits_done in 0..blits.size + 1 {
    every steps_done in 0..steps.size + 1 {
      copier_may_go = blits.get(blits_done) is some(blit)
        and if blit.after_step is some(step) { step < steps_done }
      processor_may_go = match steps.get(steps_done) {
        some(:wait_blit(awaited)) => awaited < blits_done
        some(:flip) => frame_lines > 0
        some(_) => true
        none => false
      }

      copier_may_go or processor_may_go or (blits_done == blits.size and steps_done == steps.size)
    }
  }
}
