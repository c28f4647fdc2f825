// Works out when the processor asks for memory, and which slots it gets.
import ./bits
import ./marks { Marks }
import ./plan { Step }
import ./reservations { Cursor, Reservations }

pub type Processor {
  steps: [Step],
  run_end: Size,
  cursor: Cursor,
  slots: Marks,

  // When each finished step ended. The current step is the one after those.
  done: List<Size> = [],

  // The current step's remaining accesses, which is 0 only if no step will ask for more.
  left: Size = 0,
  pause: Size = 0,

  // The slot in which the next access is first wanted.
  asks_at: Int = 0,
  past_waits: Size = 0,
}

pub fn Processor.new(steps: [Step], reserved: read Reservations) -> Processor {
  slots = if steps.is_empty() { Marks.empty() } else { Marks.with_room(reserved.size) }
  var processor = Processor { steps, run_end: reserved.size, cursor: Cursor.new(reserved), slots }
  processor.start_next_access(0)
  processor
}

// Gives the processor the free slots that it asks for, from `start` up to but not including `end`,
// and returns how many. It passes up those that come before it has waited for `delay`, as they're
// the copier's.
pub fn Processor.take_slots(edit self, start: Size, end: Size, delay: Size) -> Size {
  var now: Int = start, taken = 0
  while @left > 0 {
    now = max(now, @asks_at + delay)
    if now >= end { break }

    @cursor.move_to(now)
    (free, mask_end) = @cursor.free_before(end)
    slots =
      bits.earliest(if @left == 1 { free } else { bits.paced(free, @pause + delay + 1) }, @left)
    if slots != 0 {
      @slots.add(now, slots)
      taken += slots.count_ones()
      if @record(slots.count_ones(), now + slots.bit_width()) { continue }
    }

    now = mask_end
  }

  taken
}

// Returns when each finished step ended, and the slots that the processor had.
pub fn Processor.into_record(take self) -> (List<Size>, Marks) { (take @done, take @slots) }

// Returns all of the processor's waits, once the whole run has been dealt.
pub fn Processor.waits(self) -> Size {
  if @left > 0 and @asks_at < @run_end { @past_waits + @run_end - @asks_at } else { @past_waits }
}

// Notes `count` accesses, the last of which ended at `end`. Returns true if they finished the step.
inline fn Processor.record(edit self, count: Size, end: Size) -> Bool {
  @past_waits += end - @asks_at - count - (count - 1) * @pause
  @left -= count
  if @left > 0 {
    @asks_at = end + @pause
    return false
  }

  @done.push(end)
  @start_next_access(end)
  true
}

// Finishes the steps that need no memory, and stops at one that does or that outlasts the run.
fn Processor.start_next_access(edit self, start: Size) {
  var now: Int = start
  for step in @steps[@done.size..] {
    match step {
      :read(run) => (@left, @pause) = (run.size, run.pause)
      :write(run) => (@left, @pause) = (run.bytes.size, run.pause)
      :work(slots) => now += slots
      :wait_until(slot) => now = max(now, slot)
    }

    if @left > 0 or now > @run_end { break }
    @done.push(now)
  }

  @asks_at = now + @pause
}
