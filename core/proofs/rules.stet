part of rules

pub spec fn Run.request_at(self, slot: Int) -> Request { @state_at(slot).request }

pub spec fn Run.copied_by(self, slot: Int) -> Int { @state_at(slot).copied }

pub spec fn Run.steps_by(self, slot: Int) -> Int { @request_at(slot).step }

pub spec fn Request.is_in(self, steps: [Step]) -> Bool {
  @step >= 0 and (@made == 0 or (steps.get(@step) is some(step) and 0 < @made < accesses_of(step)))
}

// Whether the processor gets a slot.
pub spec fn Run.serves(self, slot: Int) -> Bool {
  opaque

  @owner(slot) == Unit.processor
}

pub spec fn Run.copies(self, slot: Int) -> Bool {
  opaque

  @owner(slot) == Unit.copier
}

pub spec fn Run.manner_in(self, slot: Int) -> Manner? {
  manner_at(@blits, 0, @copied_by(slot), @steps_by(slot), slot)
}

// The number of accesses that the steps before `index` make.
pub spec fn served_before(steps: [Step], index: Int) -> Int {
  claim result >= 0

  if index <= 0 { return 0 }
  served_before(steps, index - 1)
    + if steps.get(index - 1) is some(step) { accesses_of(step) } else { 0 }
}

// The number of accesses that the processor has made before a slot.
pub spec fn Run.served_by(self, slot: Int) -> Int {
  served_before(@steps, @request_at(slot).step) + @request_at(slot).made
}

// Whether the processor may have each free slot from `start` up to `end` once it has waited for
// `delay`, for as long as it's before the step at `stop`.
pub spec fn Run.has_delay(self, start: Int, end: Int, delay: Size, stop: Int) -> Bool {
  every slot in start..end { @steps_by(slot) >= stop or @delay_in(slot) == delay }
}

pub spec fn Run.delay_in(self, slot: Int) -> Size? {
  opaque

  match @manner_in(slot) {
    none => 0
    some(:polite(promised)) => promised
    some(:greedy) => none
  }
}

// Whether the processor has a request as the slot `now` begins, though it may pass on at once.
pub spec fn Run.reaches(self, request: Request, now: Int) -> Bool {
  now >= @start
    and @request_at(now) == @next_request(request, @copied_by(now), now)
    and (now == @start or @steps_by(now - 1) <= request.step)
}

// Whether the step at `index` starts in the slot `now`.
pub spec fn Run.rests(self, index: Int, now: Int, flipped: Int) -> Bool {
  index >= 0
    and @reaches(Request { step: index, since: now, flipped }, now)
    and (now == @start or @steps_by(now - 1) < index)
}

pub spec fn Run.is_over_in(self, request: Request, slot: Int) -> Bool {
  opaque

  @is_over(request, @copied_by(slot), slot)
}

// Whether the steps from `first` up to `stop` find just `count` blits done, in the slots from
// `start` up to `end`. In the slot `end` they may find more.
pub spec fn Run.has_blits_done(
  self,
  count: Int,
  start: Int,
  end: Int,
  first: Int,
  stop: Int,
) -> Bool {
  every index in first..stop {
    every slot in start..end + 1 { @finds_blits_done(count, index, slot, slot < end) }
  }
}

pub spec fn Run.finds_blits_done(self, count: Int, index: Int, slot: Int, is_exact: Bool) -> Bool {
  opaque

  some(:wait_blit(blit)) = @steps.get(index) else return true
  is_done = is_blit_done(@blits, blit, @copied_by(slot), index, slot)
  if blit < count { is_done } else { not (is_done and is_exact) }
}

// Whether some pages have just the processor's slots before `end`.
pub spec fn Run.has_marks(self, pages: [Page], end: Int) -> Bool {
  opaque

  every slot: Int {
    marks.has(pages, slot) == (@start <= slot < end and @serves(slot))
  }
}

// Whether a page has just the processor's slots from its own start up to `end`.
pub spec fn Run.has_page(self, page: Page, end: Int) -> Bool {
  opaque

  @start <= page.start <= end and every slot: Int {
    page.has(slot) == (page.start <= slot < end and @serves(slot))
  }
}

// Whether `done` says when `count` steps from the one at `first` finished, which was by `end`. It's
// enough that the processor had then made their accesses, and no others.
pub spec fn Run.has_ends(self, done: [Size], first: Int, count: Int, end: Int) -> Bool {
  opaque

  count <= done.size and every index in 0..count {
    @start <= done[index] <= end
      and @served_by(done[index]) == served_before(@steps, first + index + 1)
  }
}

pub proof fn one_more_end(
  run: Run,
  done: [Size],
  first: Int,
  count: Int,
  earlier: Int,
  now: Size,
  flipped: Int,
) {
  require run.has_ends(done, first, count, earlier), 0 <= count < done.size, earlier <= now
  require run.rests(first + count + 1, now, flipped)
  claim run.has_ends(done.with_item_at(count, now), first, count + 1, now)

  served_at_rest(run, first + count + 1, now, flipped)
}

pub spec fn has_no_flips(steps: [Step]) -> Bool {
  opaque

  every step in steps { step is not :flip }
}

// Whether a run without flips goes on from the slot `now` as if the step at `index` started then.
pub spec fn Run.has_finished(self, index: Int, now: Int) -> Bool {
  if index < @steps.size and has_no_flips(@steps) {
    @request_at(now)
      == @next_request(Request { step: index, since: now, flipped: 0 }, @copied_by(now), now)
  }
}

pub proof fn passes_no_flip(run: Run, request: Request, copied: Int, now: Int) {
  require has_no_flips(run.steps)
  decreases run.steps.size - request.step
  claim run.next_request(request, copied, now).flipped == request.flipped

  if run.is_over(request, copied, now) {
    passes_no_flip(run, after_rest(run.steps, request, now), copied, now)
  }
}

pub proof fn never_flips(run: Run, slot: Int) {
  require has_no_flips(run.steps), slot >= run.start
  decreases slot - run.start
  claim run.request_at(slot).flipped == run.first.request.flipped

  if slot == run.start {
    passes_no_flip(run, run.first.request, run.first.copied, slot)
  } else {
    never_flips(run, slot - 1)
  }
}

// The request as a slot ends, before any step that's then over has been passed.
pub spec fn Run.request_after(self, slot: Int) -> Request {
  request = @request_at(slot)
  if @serves(slot) { after_access(@steps, request, slot + 1) } else { request }
}

// What one slot does for the processor.
pub proof fn one_slot(run: Run, slot: Int) {
  require slot >= run.start

  spec request = run.request_at(slot)
  claim run.serves(slot)
    == (run.uses.get(slot) == Use.free
      and run.delay_in(slot) is some(delay)
      and waits_at(run.steps, request, slot) >= delay)
  claim run.reaches(run.request_after(slot), slot + 1)
}

pub proof fn request_stays(run: Run, start: Int, end: Int) {
  require run.start <= start <= end, every slot in start..end { not run.serves(slot) }
  require waits_at(run.steps, run.request_at(start), start) >= 0
  decreases end - start
  claim run.request_at(end) == run.request_at(start)

  if end > start { request_stays(run, start, end - 1) }
}

// Whether a request can have none of the slots from `start` up to `end`, and outlasts them.
pub spec fn Run.passes_over(self, request: Request, start: Int, end: Int) -> Bool {
  every slot in start..end {
    waits = waits_at(@steps, request, slot)
    not @is_over_in(request, slot)
      and (waits < 0
        or @uses.get(slot) != Use.free
        or @steps_by(slot) != request.step
        or not (@delay_in(slot) is some(delay) and waits >= delay))
  }
}

pub proof fn waits_through(run: Run, request: Request, start: Int, end: Int) {
  require run.reaches(request, start), start <= end, run.passes_over(request, start, end)
  decreases end - start
  claim run.reaches(request, end)
  claim every slot in start..end { not run.serves(slot) }

  if end > start { waits_through(run, request, start, end - 1) }
}

// The processor asks for nothing until a step that needs no memory has ended.
pub proof fn works_through(run: Run, request: Request, start: Int, end: Int) {
  require run.reaches(request, start), start <= end
  require run.steps.get(request.step) is some(step) and accesses_of(step) == 0
  require every slot in start..end { not run.is_over_in(request, slot) }

  claim run.reaches(request, end)
  claim if run.is_over_in(request, end) {
    run.rests(request.step + 1, end, after_rest(run.steps, request, end).flipped)
  }

  claim every slot in start..end { not run.serves(slot) }
}

pub proof fn resting_serves_nothing(run: Run, request: Request, copied: Int, now: Int) {
  require request.is_in(run.steps)
  decreases run.steps.size - request.step

  spec next = run.next_request(request, copied, now)
  claim next.is_in(run.steps)
  claim served_before(run.steps, next.step) + next.made
    == served_before(run.steps, request.step) + request.made

  if run.is_over(request, copied, now) {
    resting_serves_nothing(run, after_rest(run.steps, request, now), copied, now)
  }
}

pub proof fn served_at_rest(run: Run, index: Int, now: Int, flipped: Int) {
  require run.rests(index, now, flipped)
  claim run.served_by(now) == served_before(run.steps, index)

  resting_serves_nothing(run, Request { step: index, since: now, flipped }, run.copied_by(now), now)
}

pub proof fn request_is_in_steps(run: Run, slot: Int) {
  require slot >= run.start
  decreases slot - run.start
  claim run.request_at(slot).is_in(run.steps)

  if slot == run.start {
    resting_serves_nothing(run, run.first.request, run.first.copied, slot)
  } else {
    request_is_in_steps(run, slot - 1)
    resting_serves_nothing(run, run.request_after(slot - 1), run.copied_by(slot), slot)
  }
}

pub proof fn jobs_go_forward(run: Run, start: Int, end: Int) {
  require run.start <= start <= end
  decreases end - start
  claim run.copied_by(start) <= run.copied_by(end) and run.steps_by(start) <= run.steps_by(end)

  if end > start { jobs_go_forward(run, start, end - 1) }
}

// Each slot adds one to the count of the unit that has it.
pub proof fn counts_one_slot(run: Run, slot: Int) {
  require slot >= run.start
  claim run.served_by(slot + 1) == run.served_by(slot) + Int(run.serves(slot))
  claim run.copied_by(slot + 1) == run.copied_by(slot) + Int(run.copies(slot))
  claim run.copies(slot)
    == (run.uses.get(slot) == Use.free and run.manner_in(slot) is not none and not run.serves(slot))

  request_is_in_steps(run, slot)
  resting_serves_nothing(run, run.request_after(slot), run.copied_by(slot + 1), slot + 1)
}

// The slot from which the copier may work on the blit before `index`.
pub spec fn earliest_start(blits: [Blit], index: Int) -> Int {
  claim result >= 0

  if index <= 0 { return 0 }
  max(
    earliest_start(blits, index - 1),
    if blits.get(index - 1) is some(blit) { blit.not_before } else { 0 },
  )
}

// How many steps have to be done before the copier may work on the blit before `index`.
pub spec fn steps_needed(blits: [Blit], index: Int) -> Int {
  claim result >= 0

  if index <= 0 { return 0 }
  max(
    steps_needed(blits, index - 1),
    if blits.get(index - 1) is some(blit) and blit.after_step is some(step) { step + 1 } else { 0 },
  )
}

// Whether all the blits before `index` may start.
pub spec fn are_ready(blits: [Blit], index: Int, steps_done: Int, now: Int) -> Bool {
  now >= earliest_start(blits, index) and steps_done >= steps_needed(blits, index)
}

pub proof fn blits_go_in_order(blits: [Blit], index: Int, later: Int) {
  require index <= later
  claim copied_before(blits, index) <= copied_before(blits, later)
  claim earliest_start(blits, index) <= earliest_start(blits, later)
  claim steps_needed(blits, index) <= steps_needed(blits, later)
}

// The copier is past the blits whose accesses it has made, once they may all start.
pub proof fn passes_blits(run: Run, index: Int, slot: Int) {
  spec (blits, copied, steps_done) = (run.blits, run.copied_by(slot), run.steps_by(slot))

  require 0 <= index <= blits.size, copied >= copied_before(blits, index), slot >= run.start
  decreases index

  claim run.manner_in(slot)
    == if are_ready(blits, index, steps_done, slot) {
      manner_at(blits, index, copied, steps_done, slot)
    } else {
      none
    }

  request_is_in_steps(run, slot)
  if index > 0 { passes_blits(run, index - 1, slot) }
}

// The copier wants no slot until the blit at `index` may start, or for good if that was the last.
pub proof fn copier_waits(run: Run, index: Int, slot: Int) {
  require slot >= run.start, 0 <= index <= run.blits.size
  require run.copied_by(slot) >= copied_before(run.blits, index)
  claim run.manner_in(slot) is none
    or (index < run.blits.size and are_ready(run.blits, index + 1, run.steps_by(slot), slot))

  passes_blits(run, index, slot)
}

pub proof fn copier_rests(run: Run, index: Int, start: Int, end: Int) {
  require run.start <= start <= end, 0 <= index <= run.blits.size
  require run.copied_by(start) >= copied_before(run.blits, index)
  require end == start
    or index == run.blits.size
    or not are_ready(run.blits, index + 1, run.steps_by(end - 1), end - 1)
  decreases end - start
  claim run.copied_by(end) == run.copied_by(start)
  claim every slot in start..end { run.manner_in(slot) is none }

  if end > start {
    copier_rests(run, index, start, end - 1)
    copier_waits(run, index, end - 1)
  }
}

// A step finds the blits before `count` done, and no later one that can't start or has accesses
// left.
pub proof fn step_finds_blits(run: Run, count: Int, index: Int, slot: Int, is_exact: Bool) {
  spec (blits, copied) = (run.blits, run.copied_by(slot))

  require 0 <= count <= blits.size,
    copied >= copied_before(blits, count),
    are_ready(blits, count, index, slot)
  require if is_exact
      and run.steps.get(index) is some(:wait_blit(blit))
      and count <= blit < blits.size {
    copied < copied_before(blits, blit + 1) or not are_ready(blits, count + 1, index, slot)
  }

  claim run.finds_blits_done(count, index, slot, is_exact)
}

proof fn passes_wait(run: Run, request: Request, index: Int, blit: Size, now: Int) {
  spec copied = run.copied_by(now)

  require run.steps.get(index) == Step.wait_blit(blit)
  require request.step <= index < run.next_request(request, copied, now).step
  decreases index - request.step

  claim is_blit_done(run.blits, blit, copied, index, now)

  if request.step < index {
    passes_wait(run, after_rest(run.steps, request, now), index, blit, now)
  }
}

// There's no deadlock if each step waits only for a blit that needs just the steps before it.
pub proof fn waits_all_end(blits: [Blit], steps: [Step], frame_lines: Int) {
  require steps_needed(blits, blits.size) <= steps.size, frame_lines > 0 or has_no_flips(steps)
  require every index, step in steps {
    if step is :wait_blit(blit) { blit < blits.size and steps_needed(blits, blit + 1) <= index }
  }

  claim has_no_deadlock(blits, steps, frame_lines)
}
