part of chart

// Whether a slot is left over for the copier, if it wants it.
pub spec fn Chart.is_spare(self, slot: Int) -> Bool {
  @reserved.uses.get(slot) == Use.free and not marks.has(@processor.pages, slot)
}

pub spec fn is_in_busy_period(bounds: [Size], slot: Int) -> Bool {
  any period in 0..bounds.size - 1 {
    period % 2 == 1 and bounds[period] <= slot < bounds[period + 1]
  }
}

spec fn Chart.spare_before(self, end: Int) -> Int {
  if end <= 0 { 0 } else { @spare_before(end - 1) + Int(@is_spare(end - 1)) }
}

internal spec fn Chart.spare_between(self, start: Int, end: Int) -> Int {
  @spare_before(end) - @spare_before(start)
}

spec fn Chart.are_spare(self, slots: u64, start: Int, end: Int) -> Bool {
  0 <= start <= end <= min(start + 64, @slots()) and every bit in 0..64 {
    has_bit(slots, bit) == (start + bit < end and @is_spare(start + bit))
  }
}

// Whether `end` is the first slot by which there have been `count` spare ones from `start`.
internal spec fn Chart.is_end_of(self, start: Int, count: Int, end: Int) -> Bool {
  start <= end <= @slots()
    and @spare_between(start, end) == count
    and (end == start or @is_spare(end - 1))
}

internal spec fn Chart.are_blit_ends(
  self,
  start: Int,
  blits: [Blit],
  first: Int,
  ends: [Size],
) -> Bool {
  every index, end in ends {
    @is_end_of(start, copied_before(blits, first + index + 1) - copied_before(blits, first), end)
  }
}

proof fn spare_in_mask(chart: Chart, slots: u64, start: Int, end: Int, size: Int) {
  require chart.are_spare(slots, start, end), 0 <= size <= end - start
  claim chart.spare_between(start, start + size) == bits.rank_of(slots, size)
  claim if size == end - start { bits.rank_of(slots, size) == slots.count_ones() }

  prove every count in 0..size + 1 {
    chart.spare_between(start, start + count) == bits.rank_of(slots, count)
  }

  bits.ends_of_mask(slots)
  if size == end - start { bits.after_last_slot(slots, size) }
}

pub proof fn spare_rises(chart: Chart, start: Int, end: Int) {
  require start <= end
  decreases end - start
  claim chart.spare_between(start, end) >= Int(end > start and chart.is_spare(end - 1))

  if end > start { spare_rises(chart, start, end - 1) }
}

proof fn counts_of_units(chart: Chart, end: Int) {
  claim chart.count_before(:video, end) == count_of(chart.reserved.uses, :video, end)
  claim chart.count_before(:sound, end) == count_of(chart.reserved.uses, :sound, end)
  claim chart.count_before(:processor, end) == chart.processor.rank_of(end)

  if end > 0 { counts_of_units(chart, end - 1) }
}

proof fn counts_in_period(chart: Chart, period: Int, start: Int, end: Int) {
  spec bounds = chart.copier.bounds

  require 0 <= period < bounds.size - 1, bounds[period] <= start <= end <= bounds[period + 1]
  decreases end - start

  spec free =
    count_of(chart.reserved.uses, :free, end) - count_of(chart.reserved.uses, :free, start)
  spec taken = chart.processor.rank_of(end) - chart.processor.rank_of(start)
  claim chart.count_before(:copier, end) - chart.count_before(:copier, start)
    == if period % 2 == 1 { free - taken } else { 0 }

  if end > start { counts_in_period(chart, period, start, end - 1) }
}

pub proof fn shows_slot(chart: Chart, run: Run, slot: Int) {
  require shows(chart, run), 0 <= slot < chart.slots()
  claim run.start == 0 and run.uses.size == chart.slots()
  claim every unit: Unit { chart.gives(unit, slot) == (run.owner(slot) == unit) }
  claim chart.gives(:processor, slot) == run.serves(slot)
    and chart.gives(:copier, slot) == run.copies(slot)
  claim chart.is_spare(slot) == (run.uses[slot] is :free and not run.serves(slot))
}

// While the copier is busy, it has the spare slots.
pub proof fn copier_has_spare(chart: Chart, run: Run, start: Int, end: Int) {
  require shows(chart, run), 0 <= start <= end <= chart.slots()
  require every slot in start..end { run.manner_in(slot) is not none }
  decreases end - start
  claim run.copied_by(end) - run.copied_by(start) == chart.spare_between(start, end)

  if end > start {
    copier_has_spare(chart, run, start, end - 1)
    shows_slot(chart, run, end - 1)
  }
}

internal spec fn Chart.is_made_of(
  self,
  reserved: Reservations,
  processor: Marks,
  copier: Timeline,
) -> Bool {
  identical(@reserved, reserved) and identical(@processor, processor) and identical(@copier, copier)
}

pub proof fn marks_are_free(run: Run, reserved: Reservations, processor: Marks) {
  require run.start == 0, run.uses == reserved.uses, run.has_marks(processor.pages, reserved.size)
  claim are_apart(processor, reserved)
}

pub proof fn parts_show_run(
  chart: Chart,
  run: Run,
  reserved: Reservations,
  processor: Marks,
  copier: Timeline,
) {
  require chart.is_made_of(reserved, processor, copier)
  require run.start == 0, run.uses == reserved.uses, run.has_marks(processor.pages, reserved.size)
  require every slot in 0..reserved.size {
    is_in_busy_period(copier.bounds, slot) == (run.manner_in(slot) is not none)
  }

  claim shows(chart, run)
}

pub proof fn counts_as_ruled(chart: Chart, run: Run, end: Int) {
  require shows(chart, run), 0 <= end <= chart.slots()
  claim chart.count_before(:copier, end) == run.copied_by(end) - run.copied_by(0)
  claim chart.count_before(:processor, end) == run.served_by(end) - run.served_by(0)

  if end > 0 {
    counts_as_ruled(chart, run, end - 1)
    rules.counts_one_slot(run, end - 1)
  }
}
