// Works out when the processor asks for memory, and which slots it gets.
//
// It notes when each step finished in `done`, and adds its slots to `words`, counting them from its
// own start. If `done` is empty it records neither.
import ./bits
import ./hops { Course, Hops }
import ./marks
import ./reservations { Cursor, Reservations }
import ./rules { Run }
import ./script { Excerpt }

pub type Processor {
  steps: Excerpt,
  start: Size,
  end: Size,
  cursor: Cursor,
  hops: Hops,

  // How many steps have finished, and when the last of them did. The current step is the next one.
  pub readonly finished: Size = 0,
  finished_at: Size,

  // The current step's remaining accesses, which is 0 only if no step will ask for more.
  left: Size = 0,
  pause: Size = 0,

  // The slot in which the next access is first wanted.
  asks_at: Int = 0,
  past_waits: Size = 0,

  // The run whose rules it follows.
  pub readonly run: ProofOnly<Run>,
}

// Returns a processor that takes its steps from the slot `start`, and stops at `end`.
pub fn Processor.new(
  steps: Excerpt,
  reserved: read Reservations,
  start: Size,
  end: Size,
  edit done: [Size],
  run: ProofOnly<Run>,
) -> Processor {
  hops = Hops.new(reserved.line_slots, reserved.patterns(), steps.briefs.size)
  var processor = Processor {
    steps,
    start,
    end,
    cursor: Cursor.new(reserved),
    hops,
    finished_at: start,
    run,
  }

  processor.start_next_access(edit done)
  processor
}

// Gives the processor the free slots that it asks for, from `start` up to but not including `end`,
// and returns how many. It passes up those that come before it has waited for `delay`, as they're
// the copier's.
pub fn Processor.take_slots(
  edit self,
  start: Size,
  end: Size,
  delay: Size,
  edit done: [Size],
  edit words: [u64],
) -> Size {
  var now: Int = start, taken = 0
  while @left > 0 {
    now = max(now, @asks_at + delay)
    if now >= end { break }

    @cursor.move_to(now)
    (free, mask_end) = @cursor.mask_before(:free, end)
    slots =
      bits.earliest(if @left == 1 { free } else { bits.paced(free, @pause + delay + 1) }, @left)
    if slots != 0 {
      if not done.is_empty() { marks.add(edit words, now - @start, slots) }
      taken += @accept(now, slots)
    }

    if @left > 0 {
      now = mask_end
      continue
    }

    now += slots.bit_width()
    @finish_step(now, edit done)
    @hops.note_miss(@cursor, @pause + delay)
    taken += @hop(min(end, @cursor.stretch_end), delay, edit done, edit words)
    @start_next_access(edit done)
  }

  taken
}

// Returns all of the processor's waits, once its slots have been dealt.
pub fn Processor.waits(self) -> Size {
  if @left > 0 and @asks_at < @end { @past_waits + @end - @asks_at } else { @past_waits }
}

// Returns when the last step finished, or none if it hasn't.
pub fn Processor.done_at(self) -> Size? {
  if @finished == @steps.briefs.size { @finished_at } else { none }
}

// Takes a mask of the slots from `start` for the current step, and returns how many it has.
inline fn Processor.accept(edit self, start: Size, slots: u64) -> Size {
  (count, end) = (slots.count_ones(), start + slots.bit_width())
  @past_waits += end - @asks_at - count - (count - 1) * @pause
  @left -= count
  @asks_at = end + @pause
  count
}

// Takes whole steps for as long as they have hops that finish by `end`, which is within the
// cursor's stretch. Returns how many accesses they made.
inline fn Processor.hop(
  edit self,
  end: Size,
  delay: Size,
  edit done: [Size],
  edit words: [u64],
) -> Size {
  var accesses = 0, pause = @pause
  while @hops.table(@cursor.pattern, pause + delay) is some(table) {
    course = Course {
      step: @finished,
      start: @finished_at,
      position: @cursor.position_of(@finished_at),
      end,
      pause,
      origin: @start,
      run: @run,
      first: @steps.first,
      delay: proof_only(delay),
    }

    briefs = @steps.briefs
    reached = if done.is_empty() {
      table.hop(briefs, course)
    } else {
      table.hop_and_record(briefs, course, edit done, edit words)
    }

    (@finished, @finished_at) = (reached.step, reached.now)
    @past_waits += reached.waits
    accesses += reached.accesses

    // A step with another pause needs another table.
    next = briefs.get(@finished) else break
    if next.count == 0 or next.pause == pause { break }
    pause = next.pause
  }

  accesses
}

// Finishes the steps that need no memory, and stops at one that does or that lasts beyond the end.
inline fn Processor.start_next_access(edit self, edit done: [Size]) {
  var now: Int = @finished_at
  while @finished < @steps.briefs.size {
    match @steps.read(@finished) {
      :access(run) => (@left, @pause) = (run.count, run.pause)
      :work(slots) => now += slots
      :wait_until(slot) => now = max(now, slot)
    }

    if @left > 0 or now > @end { break }
    @finish_step(now, edit done)
  }

  @asks_at = now + @pause
}

inline fn Processor.finish_step(edit self, end: Size, edit done: [Size]) {
  if not done.is_empty() { done[@finished] = end }
  (@finished, @finished_at) = (@finished + 1, end)
}
