// Records which unit has each slot of a run. Slots are numbered from the start of the run.
part proofs/chart

import ./bits
import ./marks { Marks }
import ./plan { Blit }
import ./reservations { Cursor, Reservations }
import ./rules { Run, copied_before }
import ./timeline { Timeline }
import ./uses { Use, count_of }

// A search for this many free slots is quicker than counting them off a mask at a time.
const many_slots = 8 * bits.word_size

pub table Unit | symbol: Str {
  video        | "V"
  sound        | "S"
  copier       | "c"
  processor    | "p"
}

pub type Chart {
  pub readonly line_slots: Size,
  pub readonly lines: Size,
  reserved: Reservations,
  processor: Marks,

  // The copier rests in the even periods. In the odd ones, it has every slot that no other unit
  // has.
  copier: Timeline,
}
  claim @line_slots == @reserved.line_slots and @lines * @line_slots == @reserved.size
  claim @processor.slots() == @reserved.size and @copier.bounds.last() == @reserved.size

  // The processor has no slot that's reserved for video or sound.
  claim are_apart(@processor, @reserved)

pub spec fn are_apart(processor: Marks, reserved: Reservations) -> Bool {
  opaque

  every slot: Int {
    if marks.has(processor.pages, slot) { reserved.uses.get(slot) == Use.free }
  }
}

// Whether a unit's own record has a slot, whatever the others' say. The copier has what's left.
pub spec fn Chart.gives(self, unit: Unit, slot: Int) -> Bool {
  match unit {
    :video => @reserved.uses.get(slot) == Use.video
    :sound => @reserved.uses.get(slot) == Use.sound
    :processor => marks.has(@processor.pages, slot)
    :copier => @is_spare(slot) and is_in_busy_period(@copier.bounds, slot)
  }
}

// Whether it has the run's slots, and gives each to just the unit that the rules do.
pub spec fn shows(chart: Chart, run: Run) -> Bool {
  opaque

  run.start == 0 and run.uses == chart.reserved.uses and every unit: Unit {
    every slot in 0..chart.slots() { chart.gives(unit, slot) == (run.owner(slot) == unit) }
  }
}

pub spec fn Chart.slots(self) -> Int { @reserved.size }

// The number of slots before `end` that a unit has.
pub spec fn Chart.count_before(self, unit: Unit, end: Int) -> Int {
  if end <= 0 { 0 } else { @count_before(unit, end - 1) + Int(@gives(unit, end - 1)) }
}

internal fn Chart.new(
  take reserved: Reservations,
  take processor: Marks,
  take copier: Timeline,
) -> Chart {
  proved require processor.slots() == reserved.size and copier.bounds.last() == reserved.size
  proved require are_apart(processor, reserved)
  claim result.is_made_of(reserved, processor, copier) and result.slots() == reserved.size
  claim result.line_slots == reserved.line_slots

  line_slots = reserved.line_slots
  Chart { line_slots, lines: reserved.size / line_slots, reserved, processor, copier }
}

// Returns the number of slots in the run.
pub inline fn Chart.size(self) -> Size { @reserved.size }

// Returns the unit that a slot served, or none if it was idle.
pub inline fn Chart.owner(self, slot: Size) -> Unit? {
  require slot < @size()
  claim every unit: Unit { (result == unit) == @gives(unit, slot) }

  if @processor.mask_before(slot, @size()).0 & 1 == 1 { return :processor }
  match @reserved.use_of(slot) {
    :video => :video
    :sound => :sound
    :free => if is_busy(@copier.period_at(slot)) { :copier } else { none }
  }
}

// Returns how many slots a unit had in the whole run.
pub fn Chart.total(self, unit: Unit) -> Size { @count(unit, 0, @size()) }

// Returns how many slots a unit had, from `start` up to but not including `end`.
pub fn Chart.count(self, unit: Unit, start: Size, end: Size) -> Size {
  require start <= end <= @size()
  claim result == @count_before(unit, end) - @count_before(unit, start)

  proof counts_of_units(self, start)
  proof counts_of_units(self, end)
  match unit {
    :video => @reserved.count_before(:video, end) - @reserved.count_before(:video, start)
    :sound => @reserved.count_before(:sound, end) - @reserved.count_before(:sound, start)
    :copier => @count_copier(start, end)
    :processor => @processor.count(start, end)
  }
}

// Draws a line with a letter for each slot: V for video, S for sound, c for the copier, p for the
// processor and a period for nobody.
pub fn Chart.line_text(self, line: Size) -> Text {
  require line < @lines

  var letters = List<u8>.filled(@line_slots, '.'), cursor = Cursor.new(@reserved)
  (start, end) = (line * @line_slots, (line + 1) * @line_slots)
  var now = start
  while now < end {
    cursor.move_to(now)
    period = @copier.period_at(now)
    (processor, until) = @processor.mask_before(now, min(@copier.end(period), end))
    (free, mask_end) = cursor.mask_before(:free, until)
    edit window = letters[now - start..]
    draw(edit window, :video, cursor.mask_before(:video, mask_end).0)
    draw(edit window, :sound, cursor.mask_before(:sound, mask_end).0)
    draw(edit window, :processor, free & processor)
    if is_busy(period) { draw(edit window, :copier, free & ~processor) }
    now = mask_end
  }

  letters.into_text() else panic("the letters are ASCII")
}

// Returns the first slot from `start` that has an owner.
pub fn Chart.next_busy(self, start: Size) -> Size? {
  if start >= @size() { return none }
  if @owner(start) is not none { return start }

  video = @reserved.find(:video, start, 0) else @size()
  sound = @reserved.find(:sound, start, 0) else @size()
  copier = @copier.end(@copier.period_at(start))
  busy = @processor.next(start, min(min(video, sound), copier))
  if busy < @size() { busy } else { none }
}

// Returns masks of the copier's slots and the processor's from `start`, and where the masks end.
// That's after `start`, and no later than `end`.
pub inline fn shared_slots(chart: Chart, start: Size, end: Size) -> (u64, u64, Size) {
  require start < end <= chart.size()
  claim start < result.2 <= min(end, start + 64)
  claim every bit in 0..64 {
    has_bit(result.0, bit) == (start + bit < result.2 and chart.gives(:copier, start + bit))
  }

  claim every bit in 0..64 {
    has_bit(result.1, bit) == (start + bit < result.2 and chart.gives(:processor, start + bit))
  }

  var cursor = Cursor.new(chart.reserved)
  cursor.move_to(start)
  period = chart.copier.period_at(start)
  (processor, until) = chart.processor.mask_before(start, min(chart.copier.end(period), end))
  (free, mask_end) = cursor.mask_before(:free, until)
  (if is_busy(period) { free & ~processor } else { 0 }, free & processor, mask_end)
}

// Counts off the copier's slots from `start`, and adds when each of the blits from `first` up to
// `last` ends to `ends`, as far as the run goes. The copier mustn't rest between them.
internal inline fn Chart.add_blit_ends(
  self,
  start: Size,
  blits: [Blit],
  first: Size,
  last: Size,
  edit ends: List<Size>,
) {
  proved require start <= @slots() and first <= last <= blits.size
  claim (old ends).is_prefix_of(ends) and ends.size <= old ends.size + last - first
  claim @are_blit_ends(start, blits, first, ends[old ends.size..])
  claim if ends.size < old ends.size + last - first {
    next = first + ends.size - old ends.size
    @spare_between(start, @slots()) < copied_before(blits, next + 1) - copied_before(blits, first)
  }

  var cursor = Cursor.new(@reserved), mask_start = start, mask_end = start, slots: u64 = 0
  var now = start, needed = 0, was_reserved = false
  for index in first..last {
    invariant start <= mask_start and @are_spare(slots, mask_start, mask_end)
    invariant (old ends).is_prefix_of(ends) and ends.size == old ends.size + index - first
    invariant @is_end_of(start, copied_before(blits, index) - copied_before(blits, first), now)
    invariant 0 <= needed == @spare_between(mask_start, now)

    accesses = blits[index].accesses() else panic("the blit's size was checked")

    // This counts from the start of the mask.
    needed += accesses
    while needed > slots.count_ones() {
      invariant 0 <= needed == @spare_between(mask_start, now) + accesses

      proof spare_in_mask(self, slots, mask_start, mask_end, mask_end - mask_start)
      if mask_end == @size() { return }
      needed -= slots.count_ones()
      mask_start = mask_end
      if needed >= many_slots or was_reserved {
        (mask_start, needed) = @skip_toward(mask_start, needed) else return
      }

      cursor.move_to(mask_start)
      (processor, until) = @processor.mask_before(mask_start, @size())
      (free, end) = cursor.mask_before(:free, until)
      (slots, mask_end, was_reserved) = (free & ~processor, end, free == 0)
    }

    if accesses > 0 {
      offset = bits.position_of(slots, needed - 1)
      proof spare_in_mask(self, slots, mask_start, mask_end, offset)
      now = mask_start + offset + 1
    }

    ends.push(now)
  }
}

// A blit that needs some slots from `start` can't end before there have been that many free ones.
// Returns the last of those and how many it needs from there, or none if the run has too few.
fn Chart.skip_toward(self, start: Size, needed: Int) -> (Size, Int)? {
  proved require start <= @slots() and needed > 0
  claim match result {
    some((slot, left)) =>
      start <= slot < @slots() and 0 < left == needed - @spare_between(start, slot)
    none => @spare_between(start, @slots()) < needed
  }

  last = try @reserved.find(:free, start, skipped: needed - 1)
  (last, 1 + @processor.count(start, last))
}

inline fn Chart.count_copier(self, start: Size, end: Size) -> Size {
  proved require start <= end <= @reserved.size
  claim result == @count_before(:copier, end) - @count_before(:copier, start)

  var count = 0, now = start
  while now < end {
    period = @copier.period_at(now)
    until = min(@copier.end(period), end)
    proof counts_in_period(self, period, now, until)
    if is_busy(period) {
      free = @reserved.count_before(:free, until) - @reserved.count_before(:free, now)
      count += free - @processor.count(now, until)
    }

    now = until
  }

  count
}

inline fn draw(edit letters: [u8], unit: Unit, slots: u64) {
  var left = slots
  while left != 0 {
    letters[left.trailing_zeros()] = unit.symbol[0]
    left &= left - 1
  }
}

inline fn is_busy(copier_period: Size) -> Bool { copier_period % 2 == 1 }
