// Records which unit has each slot of a run. Slots are numbered from the start of the run.
import ./bits
import ./marks { Marks }
import ./plan { Blit }
import ./reservations { Cursor, Reservations }
import ./timeline { Timeline }

pub table Unit | symbol: Str {
  video        | "V"
  sound        | "S"
  copier       | "c"
  processor    | "p"
}

pub type Chart {
  pub readonly line_slots: Size,
  pub readonly lines: Size,
  reserved: Reservations,
  processor: Marks,

  // The copier rests in the even periods. In the odd ones, it has every slot that no other unit
  // has.
  copier: Timeline,
}

internal fn Chart.new(
  take reserved: Reservations,
  take processor: Marks,
  take copier: Timeline,
) -> Chart {
  line_slots = reserved.line_slots
  Chart { line_slots, lines: reserved.size / line_slots, reserved, processor, copier }
}

// Returns the number of slots in the run.
pub inline fn Chart.size(self) -> Size { @reserved.size }

// Returns the unit that a slot served, or none if it was idle.
pub inline fn Chart.owner(self, slot: Size) -> Unit? {
  require slot < @size()

  if @processor.mask_at(slot) & 1 == 1 { return :processor }
  match @reserved.use_of(slot) {
    :video => :video
    :sound => :sound
    :free => if is_busy(@copier.period_at(slot)) { :copier } else { none }
  }
}

// Returns how many slots a unit had in the whole run.
pub fn Chart.total(self, unit: Unit) -> Size { @count(unit, 0, @size()) }

// Returns how many slots a unit had, from `start` up to but not including `end`.
pub fn Chart.count(self, unit: Unit, start: Size, end: Size) -> Size {
  require start <= end <= @size()

  match unit {
    :video => @reserved.count_before(:video, end) - @reserved.count_before(:video, start)
    :sound => @reserved.count_before(:sound, end) - @reserved.count_before(:sound, start)
    :copier => @count_copier(start, end)
    :processor => @processor.count(start, end)
  }
}

// Draws a line with a letter for each slot: V for video, S for sound, c for the copier, p for the
// processor and a period for nobody.
pub fn Chart.line_text(self, line: Size) -> Text {
  require line < @lines

  var letters = List<u8>.filled(@line_slots, '.'), cursor = Cursor.new(@reserved)
  (start, end) = (line * @line_slots, (line + 1) * @line_slots)
  var now = start
  while now < end {
    cursor.move_to(now)
    period = @copier.period_at(now)
    (free, mask_end) = cursor.mask_before(:free, min(@copier.end(period), end))
    edit window = letters[now - start..]
    draw(edit window, :video, cursor.mask_before(:video, mask_end).0)
    draw(edit window, :sound, cursor.mask_before(:sound, mask_end).0)
    draw(edit window, :processor, free & @processor.mask_at(now))
    if is_busy(period) { draw(edit window, :copier, free & ~@processor.mask_at(now)) }
    now = mask_end
  }

  letters.into_text() else panic("the letters are ASCII")
}

// Returns the first slot from `start` that has an owner.
pub fn Chart.next_busy(self, start: Size) -> Size? {
  if start >= @size() { return none }
  if @owner(start) is not none { return start }

  video = @reserved.find(:video, start, 0) else @size()
  sound = @reserved.find(:sound, start, 0) else @size()
  copier = @copier.end(@copier.period_at(start))
  busy = @processor.next(start, min(min(video, sound), copier))
  if busy < @size() { busy } else { none }
}

// Returns the unreserved slots from `start`, as a mask of those that the processor left and a mask
// of those that it took, and where the masks end. That's after `start`, and no later than `end`.
pub inline fn free_slots(chart: Chart, start: Size, end: Size) -> (u64, u64, Size) {
  var cursor = Cursor.new(chart.reserved)
  cursor.move_to(start)
  (free, mask_end) = cursor.mask_before(:free, end)
  processor = chart.processor.mask_at(start)
  (free & ~processor, free & processor, mask_end)
}

// Counts off the copier's slots from `start`, and adds when each blit ends to `ends`. The copier
// mustn't rest between them. Returns false if the run ends first.
internal inline fn Chart.add_blit_ends(
  self,
  start: Size,
  blits: [Blit],
  edit ends: List<Size>,
) -> Bool {
  var cursor = Cursor.new(@reserved), mask_start = start, mask_end = start, slots: u64 = 0
  var now = start, needed = 0
  for blit in blits {
    accesses = blit.accesses() else panic("the blit's size was checked")

    // This counts from the start of the mask.
    needed += accesses
    while needed > slots.count_ones() {
      if mask_end == @size() { return false }
      needed -= slots.count_ones()
      mask_start = mask_end
      cursor.move_to(mask_start)
      (free, end) = cursor.mask_before(:free, @size())
      (slots, mask_end) = (free & ~@processor.mask_at(mask_start), end)
    }

    if accesses > 0 { now = mask_start + bits.position_of(slots, needed - 1) + 1 }
    ends.push(now)
  }

  true
}

inline fn Chart.count_copier(self, start: Size, end: Size) -> Size {
  var count = 0, now = start
  while now < end {
    period = @copier.period_at(now)
    until = min(@copier.end(period), end)
    if is_busy(period) {
      free = @reserved.count_before(:free, until) - @reserved.count_before(:free, now)
      count += free - @processor.count(now, until)
    }

    now = until
  }

  count
}

// Whether no slot serves two units. The copier only has what the others leave, so it can't share.
internal spec fn Chart.serves_each_slot_once(self) -> Bool {
  @reserved.are_distinct() and every slot in 0..@size() {
    @processor.mask_at(slot) & 1 == 0 or @reserved.use_of(slot) is :free
  }
}

inline fn draw(edit letters: [u8], unit: Unit, slots: u64) {
  var left = slots
  while left != 0 {
    letters[left.trailing_zeros()] = unit.symbol[0]
    left &= left - 1
  }
}

inline fn is_busy(copier_period: Size) -> Bool { copier_period % 2 == 1 }
