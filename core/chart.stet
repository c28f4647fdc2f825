// Records which unit has each slot of a run. Slots are numbered from the start of the run.
import ./bits
import ./marks { Marks }
import ./reservations { Cursor, Reservations }
import ./timeline { Timeline }

pub table Unit | symbol: Str {
  video        | "V"
  sound        | "S"
  copier       | "c"
  processor    | "p"
}

pub type Chart {
  pub readonly line_slots: Size,
  pub readonly lines: Size,
  reserved: Reservations,
  processor: Marks,

  // The copier rests in the even periods. In the odd ones, it has every slot that no other unit
  // has.
  copier: Timeline,
}

internal fn Chart.new(
  take reserved: Reservations,
  take processor: Marks,
  take copier: Timeline,
) -> Chart {
  line_slots = reserved.line_slots
  Chart { line_slots, lines: reserved.size / line_slots, reserved, processor, copier }
}

// Returns the number of slots in the run.
pub inline fn Chart.size(self) -> Size { @reserved.size }

// Returns the unit that a slot served, or none if it was idle.
pub inline fn Chart.owner(self, slot: Size) -> Unit? {
  require slot < @size()

  if @processor.mask_at(slot) & 1 == 1 { return :processor }
  match @reserved.use_of(slot) {
    :video => :video
    :sound => :sound
    :free => if is_busy(@copier.period_at(slot)) { :copier } else { none }
  }
}

// Returns how many slots a unit had in the whole run.
pub fn Chart.total(self, unit: Unit) -> Size { @count(unit, 0, @size()) }

// Returns how many slots a unit had, from `start` up to but not including `end`.
pub fn Chart.count(self, unit: Unit, start: Size, end: Size) -> Size {
  require start <= end <= @size()

  match unit {
    :video => @reserved.count_before(:video, end) - @reserved.count_before(:video, start)
    :sound => @reserved.count_before(:sound, end) - @reserved.count_before(:sound, start)
    :copier => @count_copier(start, end)
    :processor => @processor.count(start, end)
  }
}

// Draws a line with a letter for each slot: V for video, S for sound, c for the copier, p for the
// processor and a period for nobody.
pub fn Chart.line_text(self, line: Size) -> Text {
  require line < @lines

  var text = ""
  for slot in line * @line_slots..(line + 1) * @line_slots {
    text.add(@owner(slot)?.symbol else ".")
  }

  text
}

// Returns the first slot from `start` that has an owner.
pub fn Chart.next_busy(self, start: Size) -> Size? {
  if start >= @size() { return none }
  if @owner(start) is not none { return start }

  video = @reserved.find(:video, start, 0) else @size()
  sound = @reserved.find(:sound, start, 0) else @size()
  copier = @copier.end(@copier.period_at(start))
  busy = @processor.next(start, min(min(video, sound), copier))
  if busy < @size() { busy } else { none }
}

// Returns the unreserved slots from `start`, as a mask of those that the processor left and a mask
// of those that it took, and where the masks end. That's after `start`, and no later than `end`.
pub inline fn free_slots(chart: Chart, start: Size, end: Size) -> (u64, u64, Size) {
  var cursor = Cursor.new(chart.reserved)
  cursor.move_to(start)
  (free, mask_end) = cursor.free_before(end)
  processor = chart.processor.mask_at(start)
  (free & ~processor, free & processor, mask_end)
}

// Returns where the copier's next `count` slots from `start` end, or none if the run ends first. It
// mustn't rest until then.
internal inline fn Chart.end_of_copier_slots(self, start: Size, count: Size) -> Size? {
  var cursor = Cursor.new(@reserved), now = start, left = count
  while left > 0 {
    if now == @size() { return none }
    cursor.move_to(now)
    (free, end) = cursor.free_before(@size())
    slots = free & ~@processor.mask_at(now)
    if slots.count_ones() >= left { return now + bits.position_of(slots, left - 1) + 1 }
    left -= slots.count_ones()
    now = end
  }

  now
}

inline fn Chart.count_copier(self, start: Size, end: Size) -> Size {
  var count = 0, now = start
  while now < end {
    period = @copier.period_at(now)
    until = min(@copier.end(period), end)
    if is_busy(period) {
      free = @reserved.count_before(:free, until) - @reserved.count_before(:free, now)
      count += free - @processor.count(now, until)
    }

    now = until
  }

  count
}

// Whether no slot serves two units. The copier only has what the others leave, so it can't share.
internal spec fn Chart.serves_each_slot_once(self) -> Bool {
  @reserved.are_distinct() and every slot in 0..@size() {
    @processor.mask_at(slot) & 1 == 0 or @reserved.use_of(slot) is :free
  }
}

inline fn is_busy(copier_period: Size) -> Bool { copier_period % 2 == 1 }
