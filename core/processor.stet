// Works out when the processor asks for memory, and which slots it gets.
import ./bits { word_size }
import ./chart { Chart, window }
import ./plan { Step }

pub type Processor {
  steps: [Step],
  run_end: Size,

  // When each finished step ended. The current step is the one after those.
  pub readonly done: List<Size> = [],

  // The current step's remaining accesses, which is 0 only if no step will ask for more.
  left: Size = 0,
  pause: Size = 0,

  // The slot in which the next access is first wanted.
  asks_at: Int = 0,
  past_waits: Size = 0,
}

pub fn Processor.new(steps: [Step], run_end: Size) -> Processor {
  var processor = Processor { steps, run_end }
  processor.start_next_access(0)
  processor
}

// Gives the processor the free slots that it asks for, from `start` up to but not including `end`.
// It passes up those that come before it has waited for `delay`, as they're the copier's.
pub fn Processor.take_slots(edit self, edit chart: Chart, start: Size, end: Size, delay: Size) {
  claim chart.has_reservations_of(old chart)

  var now: Int = start
  while @left > 0 {
    invariant chart.has_reservations_of(old chart)

    now = max(now, @asks_at + delay)
    if now >= end { return }

    index = now / word_size
    free = chart.free(index) & window(index, now, end)
    slots =
      bits.earliest(if @left == 1 { free } else { bits.paced(free, @pause + delay + 1) }, @left)
    if slots != 0 {
      chart.grant(:processor, index, slots)
      if @record(slots.count_ones(), index * word_size + slots.bit_width()) { continue }
    }

    now = (index + 1) * word_size
  }
}

// Returns all of the processor's waits, once the whole run has been dealt.
pub fn Processor.waits(self) -> Size {
  if @left > 0 and @asks_at < @run_end { @past_waits + @run_end - @asks_at } else { @past_waits }
}

// Notes `count` accesses, the last of which ended at `end`. Returns true if they finished the step.
inline fn Processor.record(edit self, count: Size, end: Size) -> Bool {
  @past_waits += end - @asks_at - count - (count - 1) * @pause
  @left -= count
  if @left > 0 {
    @asks_at = end + @pause
    return false
  }

  @done.push(end)
  @start_next_access(end)
  true
}

// Finishes the steps that need no memory, and stops at one that does or that outlasts the run.
fn Processor.start_next_access(edit self, start: Size) {
  var now: Int = start
  for step in @steps[@done.size..] {
    match step {
      :read(run) => (@left, @pause) = (run.size, run.pause)
      :write(run) => (@left, @pause) = (run.bytes.size, run.pause)
      :work(slots) => now += slots
      :wait_until(slot) => now = max(now, slot)
    }

    if @left > 0 or now > @run_end { break }
    @done.push(now)
  }

  @asks_at = now + @pause
}
