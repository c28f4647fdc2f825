part of processor

spec fn Processor.request(self) -> rules.Request {
  (step, flipped) = (@steps_done(), @flips.last)
  if @left > 0 and @run.steps.get(step) is some(current) {
    rules.Request {
      step,
      made: rules.accesses_of(current) - @left,
      since: @asks_at - @pause,
      flipped,
    }
  } else {
    rules.Request { step, since: @finished_at, flipped }
  }
}

// Whether the rules come to its request in the slot `now`, and began its step when it did.
spec fn Processor.asks_as_ruled(self, now: Int) -> Bool {
  @run.reaches(@request(), now)
    and @finished_at <= now
    and (@rests_until <= @finished_at or @outlasts(now, @rests_until))
    and (@finished_at == @start or @run.steps_by(@finished_at - 1) < @steps_done())
    and if @left == 0 {
      @steps.is_at(@finished) and (now == @finished_at or not @run.is_over_in(@request(), now - 1))
    } else {
      @finished < @steps.briefs.size
        and @steps.is_at(@finished + 1)
        and @run.steps.get(@steps_done()) is some(step)
        and @pause == rules.pause_of(step)
        and @left <= rules.accesses_of(step)
    }
}

// Whether its step needs no memory, and isn't over in any slot from `now` up to `end`.
spec fn Processor.outlasts(self, now: Int, end: Int) -> Bool {
  @left == 0
    and @run.steps.get(@steps_done()) is some(step)
    and rules.accesses_of(step) == 0
    and every slot in now..end { not @run.is_over_in(@request(), slot) }
}

// How far it has come, once it has looked for its next access from `now`.
spec fn Processor.reached(self, now: Int, end: Int, stop: Int) -> Int {
  if @left == 0 and @finished < stop { end } else { now }
}

// Where it stopped, once it has been given the slots from `start` up to `end`.
spec fn Processor.stopped(self, start: Int, end: Int, stop: Int) -> Int {
  if @finished == stop { max(start, @finished_at) } else { end }
}

spec fn Processor.is_end_of_rest(self, timing: Timing, now: Int, end: Int?) -> Bool {
  match timing {
    :access(_) => end is none
    :work(slots) => end is some(slot) and slot == @finished_at + slots
    :wait_until(until) => end is some(slot) and slot == max(now, until)
    :wait_blit(blit) => if blit < @blits_done {
      end is some(slot) and slot == now
    } else {
      end is none
    }
    :flip => @flips.is_next(now, end)
  }
}

spec fn Processor.has_ends(self, done: [Size]) -> Bool {
  if @keeps_record {
    done.size == @steps.briefs.size and @run.has_ends(done, @steps.first, @finished, @finished_at)
  }
}

pub spec fn Processor.has_marks(self, now: Int) -> Bool {
  @run.has_marks(@pages, @page.start) and @run.has_page(@page, now)
}

// Whether it has just finished a step, and hasn't looked at the next.
spec fn Processor.rests(self) -> Bool {
  @left == 0
    and @rests_until <= @finished_at
    and @steps.is_at(@finished)
    and @run.rests(@steps_done(), @finished_at, @flips.last)
}

spec fn Processor.is_between_steps(self, done: [Size]) -> Bool {
  @rests()
    and @cursor.slot <= @finished_at
    and @has_ends(done)
    and if @keeps_record { @has_marks(@finished_at) }
}

// Nothing happens to the processor in slots that it doesn't get.
proof fn stays(processor: Processor, start: Int, end: Int, done: [Size]) {
  spec run = processor.run

  require processor.is_at(start, done), start <= end <= processor.end
  require run.passes_over(processor.request(), start, end)

  claim processor.is_at(end, done) and run.served_by(end) == run.served_by(start)

  request = processor.request()
  rules.waits_through(run, request, start, end)
  rules.resting_serves_nothing(run, request, run.copied_by(end), end)
}

proof fn asks_now(processor: Processor, now: Int, done: [Size]) {
  require processor.is_at(now, done), processor.left > 0
  claim processor.run.request_at(now) == processor.request()
}

// A rest ends just when the rules say, or outlasts the slots before `end`.
proof fn rest_is_as_ruled(
  processor: Processor,
  timing: Timing,
  now: Int,
  rest_end: Int?,
  end: Int,
  done: [Size],
) {
  spec (run, index, until) = (processor.run, processor.steps_done(), min(rest_end else end, end))

  require processor.is_at(now, done), processor.left == 0, now <= end <= processor.end
  require run.steps.get(index) is some(step) and script.is_timing(timing, step),
    timing is not :access(_)
  require processor.is_end_of_rest(timing, now, rest_end),
    processor.knows_blits(now, end, processor.finished + 1)

  claim now <= until and processor.is_at(until, done) and run.served_by(until) == run.served_by(now)
  claim if rest_end is some(slot) { processor.outlasts(now, slot) }
  claim if rest_end is some(slot) and slot <= end {
    processor.rests_until <= slot
      and run.rests(index + 1, slot, if timing is :flip { slot } else { processor.flips.last })
  }

  stays(processor, now, until, done)
}

// The rules have done just its steps before a slot, and may pass on to more in that slot.
pub proof fn steps_so_far(processor: Processor, now: Int, done: [Size]) {
  spec run = processor.run

  require processor.is_at(now, done)

  claim run.start <= now <= processor.end and processor.steps_done() <= run.steps_by(now)
  claim now == run.start or run.steps_by(now - 1) <= processor.steps_done()
}

proof fn waits_until(processor: Processor, start: Int, end: Int, delay: Size, done: [Size]) {
  spec run = processor.run

  require processor.is_at(start, done),
    start <= end <= processor.end,
    run.has_delay(start, end, delay, processor.steps_done() + 1)
  require processor.left > 0, end == start or end <= processor.asks_at + delay

  claim processor.is_at(end, done) and run.served_by(end) == run.served_by(start)

  stays(processor, start, end, done)
}

proof fn waits_for_free(processor: Processor, start: Int, end: Int, free: Size?, done: [Size]) {
  spec (run, next) = (processor.run, min(free else end, end))

  require processor.is_at(start, done), start <= end <= processor.end
  require processor.left > 0, uses.is_found(run.uses, :free, start, 0, free)

  claim processor.is_at(next, done) and run.served_by(next) == run.served_by(start)

  stays(processor, start, next, done)
}

// Whether a mask has the free slots from `start` up to `end`, in which the processor has `left`
// accesses to make and has waited long enough for the first.
spec fn is_offered(
  run: Run,
  start: Int,
  end: Int,
  delay: Size,
  free: u64,
  slots: u64,
  left: Int,
) -> Bool {
  request = run.request_at(start)
  run.start <= start <= end <= start + 64
    and run.has_delay(start, end, delay, request.step + 1)
    and (every bit in 0..64 {
      has_bit(free, bit) == (start + bit < end and run.uses.get(start + bit) == Use.free)
    })
    and run.steps.get(request.step) is some(step)
    and left == rules.accesses_of(step) - request.made > 0
    and rules.waits_at(run.steps, request, start) >= delay
    and bits.are_first_paced(slots, free, rules.pause_of(step) + delay + 1, left)
}

// Whether a request has made `count` of its `left` accesses by `now`, and the last ended in
// `since`.
spec fn has_made(
  run: Run,
  request: rules.Request,
  left: Int,
  count: Int,
  since: Int,
  now: Int,
) -> Bool {
  if count == 0 { return run.request_at(now) == request }
  if count == left {
    return since == now and run.rests(request.step + 1, now, request.flipped)
  }

  run.request_at(now) == rules.Request { ..request, made: request.made + count, since }
}

proof fn bits_follow_rules(
  run: Run,
  start: Int,
  end: Int,
  delay: Size,
  free: u64,
  slots: u64,
  left: Int,
  size: Int,
) {
  require is_offered(run, start, end, delay, free, slots, left), 0 <= size <= end - start
  require size == 0 or bits.rank_of(slots, size - 1) < left
  decreases size

  spec (count, since) = (bits.rank_of(slots, size), start + bits.end_before(slots, size))
  claim has_made(run, run.request_at(start), left, count, since, start + size)
  claim every slot in start..start + size { run.serves(slot) == has_bit(slots, slot - start) }

  if size > 0 {
    bits_follow_rules(run, start, end, delay, free, slots, left, size - 1)
    rules.one_slot(run, start + size - 1)
  }
}

proof fn mask_follows_rules(
  run: Run,
  start: Int,
  end: Int,
  delay: Size,
  free: u64,
  slots: u64,
  left: Int,
) {
  require is_offered(run, start, end, delay, free, slots, left), run.request_at(start).step >= 0

  spec (count, since) = (slots.count_ones(), start + slots.bit_width())
  spec next = if count < left { end } else { since }
  claim count <= left and since <= end and (count == 0) == (slots == 0)
  claim has_made(run, run.request_at(start), left, count, since, next)
  claim run.served_by(next) == run.served_by(start) + count
  claim if count < left { run.reaches(run.request_at(next), next) }
  claim every bit in 0..64 {
    has_bit(slots, bit) == (start + bit < next and run.serves(start + bit))
  }

  claim if slots != 0 {
    start + slots.trailing_zeros() < end
      and run.uses.get(start + slots.trailing_zeros()) == Use.free
  }

  bits.ends_of_mask(slots)
  prove every bit in 0..64 {
    if has_bit(slots, bit) { has_bit(free, bit) and bits.rank_of(slots, bit) < left }
  }

  bits.after_last_slot(slots, next - start)
  bits_follow_rules(run, start, end, delay, free, slots, left, next - start)
  request = run.request_at(start)
  if count == left {
    rules.served_at_rest(run, request.step + 1, since, request.flipped)
  }

  if next > run.start { rules.jobs_go_forward(run, next - 1, next) }
}

proof fn mask_is_marked(run: Run, before: Page, page: Page, start: Int, end: Int, slots: u64) {
  require run.has_page(before, start), page.is_like(before)
  require start <= end <= min(start + 64, page.end)
  require every bit in 0..64 {
    has_bit(slots, bit) == (start + bit < end and run.serves(start + bit))
  }

  require every slot: Int {
    page.has(slot) == (before.has(slot) or has_bit(slots, slot - start))
  }

  claim run.has_page(page, end)
}

proof fn shows_free_slot(cursor: Cursor, slot: Int) {
  require cursor.slot <= slot < cursor.stretch_end, cursor.reserved.uses.get(slot) == Use.free
  claim hops.has_free_slot(cursor)

  line_slots = cursor.reserved.line_slots
  prove hops.is_free(cursor.reserved.line_of(cursor.pattern), line_slots, slot % line_slots)
}

// What a processor has done by its end.
pub proof fn at_end(processor: Processor, done: [Size]) {
  spec (run, first, end) = (processor.run, processor.steps.first, processor.end)

  require processor.is_at(end, done), run.first.request.flipped == 0

  claim if processor.keeps_record {
    processor.has_marks(end) and run.has_ends(done, first, processor.finished, end)
  }

  claim rules.served_before(run.steps, first + processor.finished)
    <= run.served_by(end)
    <= rules.served_before(run.steps, first + processor.finished + 1)
  claim if processor.finished == processor.steps.briefs.size {
    run.has_finished(first + processor.finished, end)
  }

  rules.resting_serves_nothing(run, processor.request(), run.copied_by(end), end)
  if rules.has_no_flips(run.steps) {
    rules.never_flips(run, end)
    rules.passes_no_flip(run, processor.request(), run.copied_by(end), end)
  }
}
