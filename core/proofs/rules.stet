part of rules

pub spec fn Run.request_at(self, slot: Int) -> Request { @state_at(slot).request }

pub spec fn Run.copied_by(self, slot: Int) -> Int { @state_at(slot).copied }

// Whether the processor gets a slot.
pub spec fn Run.serves(self, slot: Int) -> Bool {
  opaque

  @owner(slot) == Unit.processor
}

pub spec fn Run.copies(self, slot: Int) -> Bool {
  opaque

  @owner(slot) == Unit.copier
}

pub spec fn Run.manner_in(self, slot: Int) -> Manner? {
  manner_at(@blits, 0, @copied_by(slot), slot)
}

// The number of accesses that the steps before `index` make.
pub spec fn served_before(steps: [Step], index: Int) -> Int {
  claim result >= 0

  if index <= 0 { return 0 }
  served_before(steps, index - 1)
    + if steps.get(index - 1) is some(step) { accesses_of(step) } else { 0 }
}

// The number of accesses that the processor has made before a slot.
pub spec fn Run.served_by(self, slot: Int) -> Int {
  served_before(@steps, @request_at(slot).step) + @request_at(slot).made
}

// Whether the processor may have each free slot from `start` up to `end` once it has waited for
// `delay`.
pub spec fn Run.has_delay(self, start: Int, end: Int, delay: Size) -> Bool {
  every slot in start..end { @delay_in(slot) == delay }
}

pub spec fn Run.delay_in(self, slot: Int) -> Size? {
  opaque

  match @manner_in(slot) {
    none => 0
    some(:polite(promised)) => promised
    some(:greedy) => none
  }
}

// Whether the steps before the one at `index` are done by the slot `now`, and it starts then.
pub spec fn Run.rests(self, index: Int, now: Int) -> Bool {
  now >= @start and index >= 0 and @request_at(now) == next_request(@steps, index, now)
}

// Whether some pages have just the processor's slots before `end`.
pub spec fn Run.has_marks(self, pages: [Page], end: Int) -> Bool {
  opaque

  every slot: Int {
    marks.has(pages, slot) == (@start <= slot < end and @serves(slot))
  }
}

// Whether a page has just the processor's slots from its own start up to `end`.
pub spec fn Run.has_page(self, page: Page, end: Int) -> Bool {
  opaque

  @start <= page.start <= end and every slot: Int {
    page.has(slot) == (page.start <= slot < end and @serves(slot))
  }
}

// Whether `done` says when `count` steps from the one at `first` finished, which was by `end`. It's
// enough that the processor had then made their accesses, and no others.
pub spec fn Run.has_ends(self, done: [Size], first: Int, count: Int, end: Int) -> Bool {
  opaque

  count <= done.size and every index in 0..count {
    @start <= done[index] <= end
      and @served_by(done[index]) == served_before(@steps, first + index + 1)
  }
}

pub proof fn one_more_end(run: Run, done: [Size], first: Int, count: Int, earlier: Int, now: Size) {
  require run.has_ends(done, first, count, earlier), 0 <= count < done.size, earlier <= now
  require run.rests(first + count + 1, now)
  claim run.has_ends(done.with_item_at(count, now), first, count + 1, now)

  served_at_rest(run.steps, first + count + 1, now)
}

// Whether the steps before the one at `index` are done by the slot `now`.
pub spec fn Run.has_finished(self, index: Int, now: Int) -> Bool {
  if index < @steps.size { @rests(index, now) } else { @request_at(now).step >= @steps.size }
}

// What one slot does for the processor.
pub proof fn one_slot(run: Run, slot: Int) {
  require slot >= run.start

  spec request = run.request_at(slot)
  claim run.serves(slot)
    == (run.uses.get(slot) == Use.free
      and run.delay_in(slot) is some(delay)
      and waits_at(run.steps, request, slot) >= delay)
  claim run.request_at(slot + 1)
    == if run.serves(slot) { after_access(run.steps, request, slot + 1) } else { request }
}

pub proof fn request_stays(run: Run, start: Int, end: Int) {
  require run.start <= start <= end, every slot in start..end { not run.serves(slot) }
  decreases end - start
  claim run.request_at(end) == run.request_at(start)

  if end > start { request_stays(run, start, end - 1) }
}

// Whether a request can have none of the slots from `start` up to `end`.
pub spec fn Run.passes_over(self, request: Request, start: Int, end: Int) -> Bool {
  every slot in start..end {
    waits = waits_at(@steps, request, slot)
    waits < 0
      or @uses.get(slot) != Use.free
      or not (@delay_in(slot) is some(delay) and waits >= delay)
  }
}

pub proof fn waits_through(run: Run, start: Int, end: Int) {
  require run.start <= start <= end, run.passes_over(run.request_at(start), start, end)
  decreases end - start
  claim run.request_at(end) == run.request_at(start)
  claim every slot in start..end { not run.serves(slot) }

  if end > start { waits_through(run, start, end - 1) }
}

// The processor asks for nothing until a step that needs no memory has ended.
pub proof fn works_through(run: Run, index: Int, now: Int) {
  require run.rests(index, now), index < run.steps.size, accesses_of(run.steps[index]) == 0

  spec end = end_of(run.steps[index], now)
  claim run.rests(index + 1, end) and run.request_at(end) == run.request_at(now)
  claim every slot in now..end { not run.serves(slot) }

  waits_through(run, now, end)
}

pub proof fn served_at_rest(steps: [Step], index: Int, now: Int) {
  require index >= 0
  decreases steps.size - index
  claim served_before(steps, next_request(steps, index, now).step) == served_before(steps, index)

  if steps.get(index) is some(step) and accesses_of(step) == 0 {
    served_at_rest(steps, index + 1, end_of(step, now))
  }
}

pub proof fn request_is_in_steps(run: Run, slot: Int) {
  decreases slot - run.start
  claim run.request_at(slot).is_in(run.steps)

  if slot > run.start { request_is_in_steps(run, slot - 1) }
}

// Each slot adds one to the count of the unit that has it.
pub proof fn counts_one_slot(run: Run, slot: Int) {
  require slot >= run.start
  claim run.served_by(slot + 1) == run.served_by(slot) + Int(run.serves(slot))
  claim run.copied_by(slot + 1) == run.copied_by(slot) + Int(run.copies(slot))
  claim run.copies(slot)
    == (run.uses.get(slot) == Use.free and run.manner_in(slot) is not none and not run.serves(slot))

  request_is_in_steps(run, slot)
  served_at_rest(run.steps, run.request_at(slot).step + 1, slot + 1)
}

// The slot from which the copier may work on the blit before `index`.
pub spec fn earliest_start(blits: [Blit], index: Int) -> Int {
  claim result >= 0

  if index <= 0 { return 0 }
  max(
    earliest_start(blits, index - 1),
    if blits.get(index - 1) is some(blit) { blit.not_before } else { 0 },
  )
}

pub proof fn blits_go_in_order(blits: [Blit], index: Int, later: Int) {
  require index <= later
  claim copied_before(blits, index) <= copied_before(blits, later)
  claim earliest_start(blits, index) <= earliest_start(blits, later)
}

// The copier is past the blits whose accesses it has made, once their times have come.
pub proof fn passes_blits(blits: [Blit], index: Int, copied: Int, slot: Int) {
  require 0 <= index <= blits.size, copied >= copied_before(blits, index), slot >= 0
  decreases index
  claim manner_at(blits, 0, copied, slot)
    == if slot < earliest_start(blits, index) {
      none
    } else {
      manner_at(blits, index, copied, slot)
    }

  if index > 0 { passes_blits(blits, index - 1, copied, slot) }
}

// The copier rests until the blit at `index` may start, or for good if that was the last.
pub proof fn copier_rests(run: Run, index: Int, start: Int, end: Int) {
  require run.start <= start <= end, 0 <= index <= run.blits.size
  require run.copied_by(start) == copied_before(run.blits, index)
  require end == start or index == run.blits.size or end <= earliest_start(run.blits, index + 1)
  decreases end - start
  claim run.copied_by(end) == run.copied_by(start) and run.has_delay(start, end, 0)
  claim every slot in start..end { run.manner_in(slot) is none }

  if end > start {
    copier_rests(run, index, start, end - 1)
    passes_blits(run.blits, index, run.copied_by(start), end - 1)
  }
}

// The copier doesn't get past a blit before that may start.
pub proof fn waits_for_blit(run: Run, index: Int, start: Int, end: Int) {
  require run.start <= start <= end, 0 <= index < run.blits.size, end <= run.blits[index].not_before
  require run.copied_by(start) >= copied_before(run.blits, index)
  decreases end - start
  claim run.copied_by(end) == run.copied_by(start)

  if end > start {
    waits_for_blit(run, index, start, end - 1)
    passes_blits(run.blits, index, run.copied_by(start), end - 1)
  }
}
