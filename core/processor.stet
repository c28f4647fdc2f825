// Works out when the processor asks for memory, and which slots it gets.
import hint
import ./bits
import ./hops { Hops, Table, mask_slots, most_accesses }
import ./marks { Marks }
import ./reservations { Cursor, Reservations }
import ./script { Brief, Script }
import ./threads

// When each finished step ended, and the slots that the processor had.
pub data Record { done: List<Size>, slots: Marks }

pub type Processor {
  script: read Script,
  run_end: Size,
  cursor: Cursor,
  hops: Hops,

  // Until the run has been dealt, `record.done` has an item for every step, if it's being kept.
  keeps_record: Bool,
  record: Record,

  // How many steps have finished, and when the last of them did. The current step is the next one.
  finished: Size = 0,
  finished_at: Size = 0,
  long_steps: Size = 0,

  // The current step's remaining accesses, which is 0 only if no step will ask for more.
  left: Size = 0,
  pause: Size = 0,

  // The slot in which the next access is first wanted.
  asks_at: Int = 0,
  past_waits: Size = 0,
}

// Steps may hop from the one at `step`, which starts in the slot `start` at `position` in a line,
// for as long as they have this pause and finish by `end`.
data Course { step: Size, start: Size, position: Size, end: Size, pause: Size }

// The hops stopped at `step`, in the slot `now`.
data Progress { step: Size, now: Size, accesses: Size, waits: Size }

pub fn Processor.new(
  script: read Script,
  reserved: read Reservations,
  keeps_record: Bool,
) -> Processor {
  steps = script.briefs.size
  record = if keeps_record and steps > 0 {
    Record { done: threads.zeros(steps, steps, 0), slots: Marks.with_room(reserved.size, steps) }
  } else {
    Record { done: [], slots: Marks.empty() }
  }

  var processor = Processor {
    script,
    run_end: reserved.size,
    cursor: Cursor.new(reserved),
    hops: Hops.new(reserved.line_slots, reserved.patterns(), steps),
    keeps_record,
    record,
  }

  processor.start_next_access()
  processor
}

// Gives the processor the free slots that it asks for, from `start` up to but not including `end`,
// and returns how many. It passes up those that come before it has waited for `delay`, as they're
// the copier's.
pub fn Processor.take_slots(edit self, start: Size, end: Size, delay: Size) -> Size {
  var now: Int = start, taken = 0
  while @left > 0 {
    now = max(now, @asks_at + delay)
    if now >= end { break }

    @cursor.move_to(now)
    (free, mask_end) = @cursor.free_before(end)
    slots =
      bits.earliest(if @left == 1 { free } else { bits.paced(free, @pause + delay + 1) }, @left)
    if slots != 0 { taken += @accept(now, slots) }
    if @left > 0 {
      now = mask_end
      continue
    }

    now += slots.bit_width()
    @finish_step(now)
    @hops.note_miss(@cursor, @pause + delay)
    taken += @hop(min(end, @cursor.stretch_end), delay)
    @start_next_access()
  }

  taken
}

// Returns all of the processor's waits, once the whole run has been dealt.
pub fn Processor.waits(self) -> Size {
  if @left > 0 and @asks_at < @run_end { @past_waits + @run_end - @asks_at } else { @past_waits }
}

// Returns when the last step finished, or none if it hasn't.
pub fn Processor.done_at(self) -> Size? {
  if @finished == @script.briefs.size { @finished_at } else { none }
}

pub fn Processor.into_record(take self) -> Record {
  @record.done.truncate(@finished)
  take @record
}

// Takes a mask of the slots from `start` for the current step, and returns how many it has.
inline fn Processor.accept(edit self, start: Size, slots: u64) -> Size {
  (count, end) = (slots.count_ones(), start + slots.bit_width())
  if @keeps_record { @record.slots.add(start, slots) }
  @past_waits += end - @asks_at - count - (count - 1) * @pause
  @left -= count
  @asks_at = end + @pause
  count
}

// Takes whole steps for as long as they have hops that finish by `end`, which is within the
// cursor's stretch. Returns how many accesses they made.
inline fn Processor.hop(edit self, end: Size, delay: Size) -> Size {
  var accesses = 0, pause = @pause
  while @hops.table(@cursor.pattern, pause + delay) is some(table) {
    course = Course {
      step: @finished,
      start: @finished_at,
      position: @cursor.position_of(@finished_at),
      end,
      pause,
    }

    briefs = @script.briefs[..]
    reached = if @keeps_record {
      hop_and_record(table, briefs, course, edit @record)
    } else {
      hop_only(table, briefs, course)
    }

    (@finished, @finished_at) = (reached.step, reached.now)
    @past_waits += reached.waits
    accesses += reached.accesses

    // A step with another pause needs another table.
    next = briefs.get(@finished) else break
    if next.count == 0 or next.pause == pause { break }
    pause = next.pause
  }

  accesses
}

// Finishes the steps that need no memory, and stops at one that does or that outlasts the run.
inline fn Processor.start_next_access(edit self) {
  var now: Int = @finished_at
  while @finished < @script.briefs.size {
    match @script.read(@finished, edit @long_steps) {
      :access(run) => (@left, @pause) = (run.count, run.pause)
      :work(slots) => now += slots
      :wait_until(slot) => now = max(now, slot)
    }

    if @left > 0 or now > @run_end { break }
    @finish_step(now)
  }

  @asks_at = now + @pause
}

inline fn Processor.finish_step(edit self, end: Size) {
  if @keeps_record { @record.done[@finished] = end }
  (@finished, @finished_at) = (@finished + 1, end)
}

// These two are the hottest loops. Each is a function of its own so that it has enough registers.
fn hop_only(table: Table, briefs: [Brief], course: Course) -> Progress {
  hint.no_inline()
  var unused = Record { done: [], slots: Marks.empty() }
  hop_through(table, briefs, course, edit unused, keeps_record: false)
}

simd fn hop_and_record(
  table: Table,
  briefs: [Brief],
  course: Course,
  edit record: Record,
) -> Progress {
  hop_through(table, briefs, course, edit record, keeps_record: true)
}

inline fn hop_through(
  table: Table,
  briefs: [Brief],
  course: Course,
  edit record: Record,
  keeps_record: Bool,
) -> Progress {
  line_slots = table.masks.size
  var step = course.step, now = course.start, position: Int = course.position
  var accesses = 0, worked = 0
  while step < briefs.size {
    (count, pause) = (Int(briefs[step].count), Int(briefs[step].pause))
    if count == 0 {
      if now + pause > course.end { break }
      now += pause
      worked += pause
      position += pause
      if position >= line_slots { position %= line_slots }
    } else {
      if count > most_accesses or pause != course.pause { break }
      hop = table.hops[(count - 1) * line_slots + position]
      if now + hop.slots > course.end { break }
      if keeps_record {
        if hop.slots > mask_slots { break }
        record.slots.add_first(now, table.masks[position], hop.slots)
      }

      now += hop.slots
      accesses += count
      position = hop.position
    }

    if keeps_record { record.done[step] = now }
    step += 1
  }

  waits = now - course.start - worked - accesses * (course.pause + 1)
  Progress { step, now, accesses, waits }
}
