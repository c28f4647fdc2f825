part of processor

// Whether its request is the one that the rules have in the slot `now`. If it has none, the rules
// have none before its end.
spec fn Processor.asks_as_ruled(self, now: Int) -> Bool {
  (request, index) = (@run.request_at(now), @steps.first + @finished)
  if @left == 0 {
    return request == rules.next_request(@run.steps, index, @finished_at)
      and (request.step >= @run.steps.size or request.since >= @end)
      and if @finished == @steps.briefs.size { @run.rests(index, @finished_at) }
  }

  @finished < @steps.briefs.size
    and @steps.is_at(@finished + 1)
    and @run.steps.get(index) is some(step)
    and @pause == rules.pause_of(step)
    and request.step == index
    and request.made == rules.accesses_of(step) - @left >= 0
    and request.since == @asks_at - @pause >= @finished_at
}

spec fn Processor.has_ends(self, done: [Size]) -> Bool {
  if done.size == @steps.briefs.size {
    @run.has_ends(done, @steps.first, @finished, @finished_at)
  } else {
    done.is_empty()
  }
}

pub spec fn Processor.has_marks(self, now: Int) -> Bool {
  @run.has_marks(@pages, @page.start) and @run.has_page(@page, now)
}

// Whether it has just finished a step, and hasn't looked at the next.
spec fn Processor.rests(self) -> Bool {
  @left == 0 and @steps.is_at(@finished) and @run.rests(@steps.first + @finished, @finished_at)
}

spec fn Processor.is_between_steps(self, done: [Size]) -> Bool {
  @rests()
    and @cursor.slot <= @finished_at
    and @has_ends(done)
    and if done.size == @steps.briefs.size { @has_marks(@finished_at) }
}

// Nothing happens to the processor in slots that it doesn't get.
pub proof fn stays(processor: Processor, start: Int, end: Int, done: [Size]) {
  spec run = processor.run

  require processor.is_at(start, done), start <= end <= processor.end
  require run.passes_over(run.request_at(start), start, end)

  claim processor.is_at(end, done) and run.served_by(end) == run.served_by(start)

  rules.waits_through(run, start, end)
}

proof fn waits_until(processor: Processor, start: Int, end: Int, delay: Size, done: [Size]) {
  spec run = processor.run

  require processor.is_at(start, done),
    start <= end <= processor.end,
    run.has_delay(start, end, delay)
  require processor.left == 0 or end == start or end <= processor.asks_at + delay

  claim processor.is_at(end, done) and run.served_by(end) == run.served_by(start)

  stays(processor, start, end, done)
}

proof fn waits_for_free(processor: Processor, start: Int, end: Int, free: Size?, done: [Size]) {
  spec (run, next) = (processor.run, min(free else end, end))

  require processor.is_at(start, done), start <= end <= processor.end
  require uses.is_found(run.uses, :free, start, 0, free)

  claim processor.is_at(next, done) and run.served_by(next) == run.served_by(start)

  stays(processor, start, next, done)
}

// Whether a mask has the free slots from `start` up to `end`, in which the processor has `left`
// accesses to make and has waited long enough for the first.
spec fn is_offered(
  run: Run,
  start: Int,
  end: Int,
  delay: Size,
  free: u64,
  slots: u64,
  left: Int,
) -> Bool {
  request = run.request_at(start)
  run.start <= start <= end <= start + 64
    and run.has_delay(start, end, delay)
    and (every bit in 0..64 {
      has_bit(free, bit) == (start + bit < end and run.uses.get(start + bit) == Use.free)
    })
    and run.steps.get(request.step) is some(step)
    and left == rules.accesses_of(step) - request.made > 0
    and rules.waits_at(run.steps, request, start) >= delay
    and bits.are_first_paced(slots, free, rules.pause_of(step) + delay + 1, left)
}

// The request after `count` of a step's `left` accesses, the last of which ended in `since`.
spec fn request_after(
  run: Run,
  request: rules.Request,
  left: Int,
  count: Int,
  since: Int,
) -> rules.Request {
  if count == 0 { return request }
  if count == left {
    return rules.next_request(run.steps, request.step + 1, since)
  }

  rules.Request { step: request.step, made: request.made + count, since }
}

proof fn bits_follow_rules(
  run: Run,
  start: Int,
  end: Int,
  delay: Size,
  free: u64,
  slots: u64,
  left: Int,
  size: Int,
) {
  require is_offered(run, start, end, delay, free, slots, left), 0 <= size <= end - start
  require size == 0 or bits.rank_of(slots, size - 1) < left
  decreases size
  claim run.request_at(start + size) == request_after(
    run,
    run.request_at(start),
    left,
    bits.rank_of(slots, size),
    start + bits.end_before(slots, size),
  )
  claim every slot in start..start + size { run.serves(slot) == has_bit(slots, slot - start) }

  if size > 0 {
    bits_follow_rules(run, start, end, delay, free, slots, left, size - 1)
    rules.one_slot(run, start + size - 1)
  }
}

proof fn mask_follows_rules(
  run: Run,
  start: Int,
  end: Int,
  delay: Size,
  free: u64,
  slots: u64,
  left: Int,
) {
  require is_offered(run, start, end, delay, free, slots, left), run.request_at(start).step >= 0

  spec (count, since) = (slots.count_ones(), start + slots.bit_width())
  spec next = if count < left { end } else { since }
  claim count <= left and since <= end and (count == 0) == (slots == 0)
  claim run.request_at(next) == request_after(run, run.request_at(start), left, count, since)
  claim run.served_by(next) == run.served_by(start) + count
  claim every bit in 0..64 {
    has_bit(slots, bit) == (start + bit < next and run.serves(start + bit))
  }

  claim if slots != 0 {
    start + slots.trailing_zeros() < end
      and run.uses.get(start + slots.trailing_zeros()) == Use.free
  }

  bits.ends_of_mask(slots)
  prove every bit in 0..64 {
    if has_bit(slots, bit) { has_bit(free, bit) and bits.rank_of(slots, bit) < left }
  }

  bits.after_last_slot(slots, next - start)
  bits_follow_rules(run, start, end, delay, free, slots, left, next - start)
  rules.served_at_rest(run.steps, run.request_at(start).step + 1, since)
}

proof fn mask_is_marked(run: Run, before: Page, page: Page, start: Int, end: Int, slots: u64) {
  require run.has_page(before, start), page.is_like(before)
  require start <= end <= min(start + 64, page.end)
  require every bit in 0..64 {
    has_bit(slots, bit) == (start + bit < end and run.serves(start + bit))
  }

  require every slot: Int {
    page.has(slot) == (before.has(slot) or has_bit(slots, slot - start))
  }

  claim run.has_page(page, end)
}

proof fn shows_free_slot(cursor: Cursor, slot: Int) {
  require cursor.slot <= slot < cursor.stretch_end, cursor.reserved.uses.get(slot) == Use.free
  claim hops.has_free_slot(cursor)

  line_slots = cursor.reserved.line_slots
  prove hops.is_free(cursor.reserved.line_of(cursor.pattern), line_slots, slot % line_slots)
}

// What a processor has done by its end.
pub proof fn at_end(processor: Processor, done: [Size]) {
  spec (run, first, end) = (processor.run, processor.steps.first, processor.end)

  require processor.is_at(end, done)

  claim if done.size == processor.steps.briefs.size {
    processor.has_marks(end) and run.has_ends(done, first, processor.finished, end)
  }

  claim rules.served_before(run.steps, first + processor.finished)
    <= run.served_by(end)
    <= rules.served_before(run.steps, first + processor.finished + 1)
  claim if processor.finished == processor.steps.briefs.size {
    run.has_finished(first + processor.finished, end)
  }

  rules.served_at_rest(run.steps, first + processor.finished, processor.finished_at)
}
