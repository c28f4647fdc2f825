// Works out when the processor asks for memory, and which slots it gets.
import ./bits { word_size }
import ./hops { Hops, mask_slots, most_accesses }
import ./marks { Marks }
import ./reservations { Cursor, Reservations }
import ./script { Script }

// When each finished step ended, and the slots that the processor had.
pub data Record { done: List<Size>, slots: Marks }

pub type Processor {
  script: read Script,
  line_slots: Size,
  run_end: Size,
  cursor: Cursor,
  hops: Hops,

  // Until the run has been dealt, `record.done` has an item for every step, if it's being kept.
  keeps_record: Bool,
  record: Record,

  // How many steps have finished, and when the last of them did. The current step is the next one.
  finished: Size = 0,
  finished_at: Size = 0,
  long_steps: Size = 0,

  // The current step's remaining accesses, which is 0 only if no step will ask for more.
  left: Size = 0,
  pause: Size = 0,

  // The slot in which the next access is first wanted.
  asks_at: Int = 0,
  past_waits: Size = 0,
}

pub fn Processor.new(
  script: read Script,
  reserved: read Reservations,
  keeps_record: Bool,
) -> Processor {
  steps = script.briefs.size
  record = if keeps_record and steps > 0 {
    Record { done: List.filled(steps, 0), slots: Marks.with_room(reserved.size) }
  } else {
    Record { done: [], slots: Marks.empty() }
  }

  var processor = Processor {
    script,
    line_slots: reserved.line_slots,
    run_end: reserved.size,
    cursor: Cursor.new(reserved),
    hops: Hops.new(reserved.line_slots, reserved.patterns(), steps),
    keeps_record,
    record,
  }

  processor.start_next_access(0)
  processor
}

// Gives the processor the free slots that it asks for, from `start` up to but not including `end`,
// and returns how many. It passes up those that come before it has waited for `delay`, as they're
// the copier's.
pub fn Processor.take_slots(edit self, start: Size, end: Size, delay: Size) -> Size {
  var now: Int = start, taken = 0
  while @left > 0 {
    now = max(now, @asks_at + delay)
    if now >= end { break }

    @cursor.move_to(now)
    (free, mask_end) = @cursor.free_before(end)
    slots =
      bits.earliest(if @left == 1 { free } else { bits.paced(free, @pause + delay + 1) }, @left)
    if slots != 0 { taken += @accept(now, slots) }
    if @left > 0 {
      now = mask_end
      continue
    }

    now += slots.bit_width()
    @finish_step(now)
    @hops.note_miss(@cursor, @pause + delay)
    (ready, accesses) = @hop(now, min(end, @cursor.stretch_end), delay)
    taken += accesses
    @start_next_access(ready)
  }

  taken
}

// Returns all of the processor's waits, once the whole run has been dealt.
pub fn Processor.waits(self) -> Size {
  if @left > 0 and @asks_at < @run_end { @past_waits + @run_end - @asks_at } else { @past_waits }
}

// Returns when the last step finished, or none if it hasn't.
pub fn Processor.done_at(self) -> Size? {
  if @finished == @script.briefs.size { @finished_at } else { none }
}

pub fn Processor.into_record(take self) -> Record {
  @record.done.truncate(@finished)
  take @record
}

// Takes a mask of the slots from `start` for the current step, and returns how many it has.
inline fn Processor.accept(edit self, start: Size, slots: u64) -> Size {
  (count, end) = (slots.count_ones(), start + slots.bit_width())
  if @keeps_record { @record.slots.add(start, slots) }
  @past_waits += end - @asks_at - count - (count - 1) * @pause
  @left -= count
  @asks_at = end + @pause
  count
}

// Takes whole steps from `start` for as long as they have hops that finish by `end`, which is
// within the cursor's stretch. Returns when the last one finished, and how many accesses they made.
simd fn Processor.hop(edit self, start: Size, end: Size, delay: Size) -> (Size, Size) {
  // Each side gets its own copy of the loop.
  if @keeps_record {
    @hop_loop(start, end, delay, keeps_record: true)
  } else {
    @hop_loop(start, end, delay, keeps_record: false)
  }
}

inline fn Processor.hop_loop(
  edit self,
  start: Size,
  end: Size,
  delay: Size,
  keeps_record: Bool,
) -> (Size, Size) {
  (briefs, hops, masks) = (@script.briefs[..], @hops.hops[..], @hops.masks[..])
  entries = @hops.entries_of(@cursor.pattern)
  line_slots = @line_slots
  var now: Int = start, position: Int = @cursor.position_of(start), index = @finished
  var accesses = 0, waits = 0
  while index < briefs.size {
    (count, pause) = (Int(briefs[index].count), Int(briefs[index].pause))
    if count == 0 {
      if now + pause > end { break }
      now += pause
      position += pause
      if position >= line_slots { position %= line_slots }
    } else {
      if count > most_accesses { break }
      some(:table(table)) = entries.get(pause + delay) else break
      hop = hops[(Int(table) * most_accesses + count - 1) * line_slots + position]
      if now + hop.slots > end { break }
      if keeps_record {
        if hop.slots > mask_slots { break }
        @record.slots.add_first(now, masks[Int(table) * line_slots + position], hop.slots)
      }

      accesses += count
      waits += hop.slots - count * (pause + 1)
      now += hop.slots
      position = hop.position
    }

    if keeps_record { @record.done[index] = now }
    index += 1
  }

  (@finished, @finished_at) = (index, now)
  @past_waits += waits
  (now, accesses)
}

// Finishes the steps that need no memory, and stops at one that does or that outlasts the run.
inline fn Processor.start_next_access(edit self, start: Size) {
  var now: Int = start
  while @finished < @script.briefs.size {
    match @script.read(@finished, edit @long_steps) {
      :access(run) => (@left, @pause) = (run.count, run.pause)
      :work(slots) => now += slots
      :wait_until(slot) => now = max(now, slot)
    }

    if @left > 0 or now > @run_end { break }
    @finish_step(now)
  }

  @asks_at = now + @pause
}

inline fn Processor.finish_step(edit self, end: Size) {
  if @keeps_record { @record.done[@finished] = end }
  (@finished, @finished_at) = (@finished + 1, end)
}
