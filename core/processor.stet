// Works out when the processor asks for memory, and which slots it gets.
//
// If it `keeps_record`, it notes when each step finished in `done`, which has room for them all,
// and keeps its slots in pages. Otherwise it makes no pages, and never touches `done`.
part proofs/processor

import ./bits
import ./flips { Flips }
import ./hops { Course, Hops }
import ./page { Page }
import ./reservations { Cursor, Reservations }
import ./rules { Run }
import ./script { Excerpt, Timing }
import ./uses { Use }

// A page this long is seldom turned, and wastes little if it has only one access.
const page_slots = 1 << 14

pub type Processor {
  pub readonly steps: Excerpt,
  start: Size,
  pub readonly end: Size,
  cursor: Cursor,
  hops: Hops,
  pub readonly keeps_record: Bool,

  // How many steps have finished, and when the last of them did. The current step is the next one.
  pub readonly finished: Size = 0,
  pub readonly finished_at: Size,

  // The current step's remaining accesses, which is 0 unless it has begun one that needs memory.
  left: Size = 0,
  pause: Size = 0,

  // The slot in which the next access is first wanted.
  asks_at: Int = 0,
  past_waits: Size = 0,

  // If the current step needs no memory, it's known to last until this slot at least.
  rests_until: Int = 0,

  // How many blits it knows to be done.
  pub readonly blits_done: Size = 0,
  pub readonly flips: Flips,

  // Its slots go on `page`, which comes after all of `pages`.
  pages: List<Page> = [],
  page: Page,
  most_pages: Size = Size.largest(),

  // The run whose rules it follows.
  pub readonly run: ProofOnly<Run>,
}
  claim @run.start == @start <= @finished_at <= @end <= @run.uses.size
  claim @cursor.reserved.uses == @run.uses and @hops.are_for(@cursor.reserved)
  claim @finished <= @steps.briefs.size and has_all_steps(@run, @steps, @end)
  claim @flips.frame_slots == @run.frame_slots

// The processor had `count` of the slots that it was offered before `end`. That's short of the
// offer's end if it ran out of pages.
pub data Taken { count: Size, end: Size }

// Whether these are steps of the run, and none after them could start before `end`.
pub spec fn has_all_steps(run: Run, steps: Excerpt, end: Int) -> Bool {
  identical(steps.steps, run.steps)
    and if run.steps.get(steps.first + steps.briefs.size) is some(next) {
      next is :wait_until(slot) and slot == end
    }
}

// Whether it's where the rules have it in the slot `now`, and has recorded how it got there.
pub spec fn Processor.is_at(self, now: Int, done: [Size]) -> Bool {
  opaque

  @start <= now <= @end
    and @cursor.slot <= now
    and @asks_as_ruled(now)
    and @has_ends(done)
    and if @keeps_record { @has_marks(now) }
}

pub spec fn Processor.is_like(self, other: Processor) -> Bool {
  identical(@run, other.run)
    and @end == other.end
    and @keeps_record == other.keeps_record
    and @steps.first == other.steps.first
    and @steps.briefs.size == other.steps.briefs.size
}

// Whether it has only gone on with its steps since it was `earlier`.
pub spec fn Processor.follows(self, earlier: Processor) -> Bool {
  @is_like(earlier) and @finished >= earlier.finished and @blits_done == earlier.blits_done
}

// How many of the run's steps it has done.
pub spec fn Processor.steps_done(self) -> Int { @steps.first + @finished }

// Whether its steps before the one at `stop` find just the blits done that it knows of, from the
// slot `start` up to `end`.
pub spec fn Processor.knows_blits(self, start: Int, end: Int, stop: Int) -> Bool {
  @run.has_blits_done(@blits_done, start, end, @steps_done(), @steps.first + stop)
}

// Returns a processor that takes its steps from the slot `start`, and stops at `end`.
internal fn Processor.new(
  steps: Excerpt,
  reserved: read Reservations,
  start: Size,
  end: Size,
  frame_slots: i128,
  keeps_record: Bool,
  run: ProofOnly<Run>,
) -> Processor {
  proved require run.start == start <= end <= reserved.size and identical(run.uses, reserved.uses)
  proved require has_all_steps(run, steps, end)
    and steps.is_at(0)
    and run.rests(steps.first, start, 0)
  proved require frame_slots == run.frame_slots
  claim identical(result.run, run) and result.end == end and result.finished == 0
  claim result.steps.first == steps.first and result.steps.briefs.size == steps.briefs.size
  claim result.keeps_record == keeps_record
  claim every done: List<Size> {
    if not keeps_record or done.size == steps.briefs.size { result.is_at(start, done) }
  }

  hops = Hops.new(reserved.line_slots, reserved.patterns(), steps.briefs.size)
  Processor {
    steps,
    start,
    end,
    cursor: Cursor.new(reserved),
    hops,
    keeps_record,
    finished_at: start,
    flips: Flips.new(frame_slots),
    page: Page.new(start, start),
    run,
  }
}

// Gives the processor the free slots that it asks for, from `start` up to but not including `end`.
// It passes up those that come before it has waited for `delay`, as they're the copier's.
internal inline fn Processor.take_slots(
  edit self,
  start: Size,
  end: Size,
  delay: Size,
  edit done: [Size],
) -> Taken {
  proved require @is_at(start, done) and start <= end <= @end
  proved require @run.has_delay(start, end, delay, @steps.first + @steps.briefs.size)
  proved require @knows_blits(start, end, @steps.briefs.size)
  claim start <= result.end <= end and @is_at(result.end, done) and @follows(old self)
  claim done.size == old done.size
  claim result.count == @run.served_by(result.end) - @run.served_by(start)

  if @rests_until > end { return Taken { count: 0, end } }

  taken = @take_steps(start, end, delay, @steps.briefs.size, edit done)
  proof if @finished == @steps.briefs.size { stays(self, max(start, @finished_at), end, done) }
  taken
}

// Gives the processor the free slots that it asks for from `start`, until it has done `count` of
// the run's steps, or has no more slots or pages. Returns the slot that it has then reached.
internal inline fn Processor.finish_steps(
  edit self,
  start: Size,
  count: Int,
  edit done: [Size],
) -> Size {
  proved require @is_at(start, done) and @run.has_delay(start, @end, 0, count)
  proved require @knows_blits(start, @end, count - @steps.first)
  claim @is_at(result, done) and @follows(old self) and done.size == old done.size
  claim start <= result <= @end
  claim result == start or @run.steps_by(result - 1) < count

  stop = count - @steps.first
  if @finished >= stop { return start }
  taken = @take_steps(start, @end, 0, min(stop, @steps.briefs.size), edit done)
  proof if @finished == @steps.briefs.size < stop {
    stays(self, max(start, @finished_at), @end, done)
  }

  if @finished == stop { @finished_at } else { taken.end }
}

// Lets the slots from `start` up to `end` go by. It gets on with any steps that need no memory.
internal inline fn Processor.go_without(edit self, start: Size, end: Size, edit done: [Size]) {
  proved require @is_at(start, done) and start <= end <= @end
  proved require every slot in start..end { @run.delay_in(slot) is none }
  proved require @knows_blits(start, end, @steps.briefs.size)
  claim @is_at(end, done) and @follows(old self) and done.size == old done.size
  claim @run.served_by(end) == @run.served_by(start)

  var now: Int = start
  proof if @rests_until > end { stays(self, start, end, done) }
  if @left == 0 and @rests_until <= end {
    @start_next_access(edit now, end, @steps.briefs.size, edit done)
  }

  proof stays(self, @reached(now, end, @steps.briefs.size), end, done)
}

// Tells it that `count` blits are done, as of the slot that it has reached.
internal inline fn Processor.note_blits_done(edit self, count: Size) { @blits_done = count }

// Has it stop wherever it would need more than `count` pages in all.
internal inline fn Processor.limit_pages(edit self, count: Size) { @most_pages = count }

// Returns true if it has done `count` of the run's steps.
pub inline fn Processor.has_done(self, count: Int) -> Bool { @steps.first + @finished >= count }

// Returns all of the processor's waits, once its slots have been dealt.
pub fn Processor.waits(self) -> Size {
  if @left > 0 and @asks_at < @end { @past_waits + @end - @asks_at } else { @past_waits }
}

// Returns when the last step finished, or none if it hasn't.
pub fn Processor.done_at(self) -> Size? {
  if @finished == @steps.briefs.size { @finished_at } else { none }
}

// Returns the pages that have its slots, once those have been dealt.
pub fn Processor.into_pages(take self) -> List<Page> {
  claim if @has_marks(@end) { @run.has_marks(result, @end) }

  @pages.push(take @page)
  take @pages
}

// Takes slots as `take_slots` does, but doesn't begin the step at `stop`. As a `simd fn`, it may
// use the machine's own instruction for counting bits.
simd fn Processor.take_steps(
  edit self,
  start: Size,
  end: Size,
  delay: Size,
  stop: Size,
  edit done: [Size],
) -> Taken {
  proved require @is_at(start, done) and start <= end <= @end
  proved require @finished <= stop <= @steps.briefs.size and (@finished < stop or @left == 0)
  proved require @run.has_delay(start, end, delay, @steps.first + stop)
    and @knows_blits(start, end, stop)
  claim @follows(old self) and @finished <= stop and done.size == old done.size
  claim @finished == old @finished or @finished_at >= start
  claim result.end == end or (start <= result.end < end and @finished < stop)
  claim @is_at(@stopped(start, result.end, stop), done) and @stopped(start, result.end, stop) <= end
  claim result.count == @run.served_by(@stopped(start, result.end, stop)) - @run.served_by(start)

  var now: Int = start, taken = 0
  if @left == 0 { @start_next_access(edit now, end, stop, edit done) }
  spec var dealt = @reached(now, end, stop)
  while @left > 0 {
    invariant start <= now <= end and dealt == @reached(now, end, stop) and @is_at(dealt, done)
    invariant taken == @run.served_by(dealt) - @run.served_by(start) and @follows(old self)
    invariant @finished < stop
      or (@finished == stop and @left == 0 and now == max(start, @finished_at))

    now = max(now, @asks_at + delay)
    proof waits_until(self, dealt, min(now, end), delay, done)
    spec dealt = min(now, end)
    if now >= end { break }
    if now >= @page.end and @pages.size >= @most_pages { return Taken { count: taken, end: now } }

    until = if @keeps_record { min(end, @turn_to(now)) } else { end }
    count = @take_mask(edit now, until, delay, edit done)
    taken += count
    if @left == 0 {
      @hops.note_miss(@cursor, @pause + delay)
      taken += @hop(min(until, @cursor.stretch_end), delay, stop, edit done)
      now = @finished_at
      @start_next_access(edit now, end, stop, edit done)
    } else if count == 0 and now < end {
      // Video and sound had the whole mask, and may have many more.
      free = @cursor.reserved.find(:free, now, skipped: 0)
      proof waits_for_free(self, now, end, free, done)
      now = min(free else end, end)
    }

    spec dealt = @reached(now, end, stop)
  }

  Taken { count: taken, end }
}

// Starts a new page at `now` if that's past the current one. Returns where the page ends.
inline fn Processor.turn_to(edit self, now: Size) -> Size {
  proved require @has_marks(now) and now < @end
  claim @has_marks(now) and now < result == @page.end
  claim identical(self, Processor { ..old self, pages: @pages, page: @page })

  if now >= @page.end {
    @pages.push(replace(edit @page, Page.new(now, min(now + page_slots, @end))))
  }

  @page.end
}

// Takes the current step's slots among the next 64, and moves `now` past those or to the step's
// end. Returns how many it took.
inline fn Processor.take_mask(
  edit self,
  edit now: Int,
  end: Size,
  delay: Size,
  edit done: [Size],
) -> Size {
  proved require @is_at(now, done) and @left > 0 and @asks_at + delay <= now < end <= @end
  proved require @run.has_delay(now, end, delay, @steps_done() + 1)
    and (not @keeps_record or end <= @page.end)
  claim @page.is_like(old @page) and @follows(old self) and done.size == old done.size
  claim old now <= now <= end and result == @run.served_by(now) - @run.served_by(old now)
  claim if @left > 0 {
    @is_at(now, done) and (@finished, @finished_at) == (old @finished, old @finished_at)
  }

  claim if @left == 0 {
    @is_between_steps(done)
      and @finished == old @finished + 1
      and @finished_at == now <= @cursor.stretch_end
      and hops.has_free_slot(@cursor)
  }

  spec earlier_page = @page
  proof asks_now(self, now, done)
  @cursor.move_to(now)
  (free, mask_end) = @cursor.mask_before(:free, end)
  slots = bits.first_paced(free, @pause + delay + 1, @left)
  spec next = if slots.count_ones() < @left { mask_end } else { now + slots.bit_width() }
  proof mask_follows_rules(@run, now, mask_end, delay, free, slots, @left)
  proof if slots != 0 { shows_free_slot(@cursor, now + slots.trailing_zeros()) }
  var taken = 0
  if slots != 0 {
    if @keeps_record { @page.add(now, slots) }
    taken = @accept(now, slots)
  }

  proof if @keeps_record { mask_is_marked(@run, earlier_page, @page, now, next, slots) }

  if @left > 0 {
    now = mask_end
  } else {
    now += slots.bit_width()
    @finish_step(now, edit done)
  }

  taken
}

// Takes a mask of the slots from `start` for the current step, and returns how many it has.
inline fn Processor.accept(edit self, start: Size, slots: u64) -> Size {
  (count, end) = (slots.count_ones(), start + slots.bit_width())
  @past_waits += end - @asks_at - count - (count - 1) * @pause
  @left -= count
  @asks_at = end + @pause
  count
}

// Takes whole steps before the one at `stop`, for as long as they have hops that finish by `end`,
// which is within the cursor's stretch. Returns how many accesses they made.
inline fn Processor.hop(edit self, end: Size, delay: Size, stop: Size, edit done: [Size]) -> Size {
  proved require @is_between_steps(done) and @finished_at <= end <= min(@end, @cursor.stretch_end)
  proved require @cursor.slot < @cursor.stretch_end
    and @run.has_delay(@finished_at, end, delay, @steps.first + stop)
  proved require @finished <= stop <= @steps.briefs.size
  proved require not @keeps_record or end <= @page.end
  claim @is_between_steps(done) and @follows(old self) and old @finished_at <= @finished_at <= end
  claim done.size == old done.size and @finished <= stop
  claim result == @run.served_by(@finished_at) - @run.served_by(old @finished_at)

  var accesses = 0, pause = @pause
  while @hops.table(@cursor.pattern, pause + delay) is some(table) {
    invariant accesses == @run.served_by(@finished_at) - @run.served_by(old @finished_at)

    course = Course {
      step: @finished,
      start: @finished_at,
      position: @cursor.position_of(@finished_at),
      end,
      pause,
      run: @run,
      first: proof_only(@steps.first),
      delay: proof_only(delay),
      flipped: proof_only(@flips.last),
    }

    briefs = @steps.briefs[..stop]
    prove table.suits(briefs, course)
    reached = if @keeps_record {
      table.hop_and_record(briefs, course, edit done, edit @page)
    } else {
      table.hop(briefs, course)
    }

    proof script.skips_briefs(@steps, @finished, reached.step)
    proof rules.served_at_rest(@run, @steps.first + reached.step, reached.now, @flips.last)
    (@finished, @finished_at) = (reached.step, reached.now)
    @past_waits += reached.waits
    accesses += reached.accesses

    // A step with another pause needs another table.
    next = briefs.get(@finished) else break
    if next.count == 0 or next.pause == pause { break }
    pause = next.pause
  }

  accesses
}

// Finishes the steps that need no memory, and moves `now` past them. It stops at one that does, one
// that lasts beyond `end`, or the one at `stop`.
inline fn Processor.start_next_access(
  edit self,
  edit now: Int,
  end: Size,
  stop: Size,
  edit done: [Size],
) {
  proved require @is_at(now, done) and @left == 0 and now <= end <= @end
  proved require @finished <= stop <= @steps.briefs.size and @knows_blits(now, end, stop)
  claim @follows(old self) and identical(@cursor, old @cursor) and done.size == old done.size
  claim old now <= now <= end and @is_at(@reached(now, end, stop), done)
  claim @run.served_by(@reached(now, end, stop)) == @run.served_by(old now)
  claim @finished < stop or (@finished == stop and @left == 0)
  claim @finished_at == now
    or (@finished, @finished_at, now) == (old @finished, old @finished_at, old now)

  while @finished < stop {
    invariant @is_at(now, done) and @left == 0 and old now <= now <= end and @finished <= stop
    invariant @run.served_by(now) == @run.served_by(old now) and @follows(old self)

    timing = @steps.read(@finished)
    if timing is :access(accesses) {
      (@left, @pause, @asks_at) = (accesses.count, accesses.pause, @finished_at + accesses.pause)
      @steps.pass(@finished)
      return
    }

    rest_end = @end_of_rest(timing, now)
    proof rest_is_as_ruled(self, timing, now, rest_end, end, done)
    step_end = rest_end else return
    if step_end > end {
      @rests_until = step_end
      return
    }

    now = step_end
    if timing is :flip { @flips.add(@finished_at, now) }
    @steps.pass(@finished)
    @finish_step(now, edit done)
  }
}

// Returns when the current step ends, or none if that can't be told in the slot `now`.
inline fn Processor.end_of_rest(self, timing: Timing, now: Size) -> Int? {
  claim @is_end_of_rest(timing, now, result)

  match timing {
    :work(slots) => @finished_at + slots
    :wait_until(slot) => max(now, slot)
    :wait_blit(blit) if blit < @blits_done => now
    :flip => @flips.next(now)
    :wait_blit(_) | :access(_) => none
  }
}

inline fn Processor.finish_step(edit self, end: Size, edit done: [Size]) {
  proved require @has_ends(done) and @finished < @steps.briefs.size and @finished_at <= end <= @end
  proved require @run.rests(@steps_done() + 1, end, @flips.last)
  claim @has_ends(done) and done.size == old done.size
  claim identical(self, Processor { ..old self, finished: old @finished + 1, finished_at: end })

  proof if @keeps_record {
    rules.one_more_end(@run, done, @steps.first, @finished, @finished_at, end, @flips.last)
  }

  if @keeps_record { done[@finished] = end }
  (@finished, @finished_at) = (@finished + 1, end)
}
