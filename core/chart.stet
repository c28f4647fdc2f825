// Records which unit has each slot of a run. Slots are numbered from the start of the run, so a
// line can begin anywhere in a word.
import ./bits { word_size }

pub table Unit | symbol: Str {
  video        | "V"
  sound        | "S"
  copier       | "c"
  processor    | "p"
}

// The owners of 64 slots, as a mask for each unit.
internal type Word { video: u64 = 0, sound: u64 = 0, copier: u64 = 0, processor: u64 = 0 }
  // No slot serves two units.
  claim @video & @sound == 0 and (@video | @sound) & @copier == 0
  claim (@video | @sound | @copier) & @processor == 0

pub type Chart { pub readonly line_slots: Size, pub readonly lines: Size, words: List<Word> }

internal inline fn Word.mask(self, unit: Unit) -> u64 {
  match unit {
    :video => @video
    :sound => @sound
    :copier => @copier
    :processor => @processor
  }
}

internal inline fn Word.free(self) -> u64 { ~(@video | @sound | @copier | @processor) }

inline fn Word.grant(edit self, unit: Unit, slots: u64) {
  proved require slots & ~@free() == 0
  claim every other: Unit {
    @mask(other) == (old self).mask(other) | (if other == unit { slots } else { 0 })
  }

  match unit {
    :video => @video |= slots
    :sound => @sound |= slots
    :copier => @copier |= slots
    :processor => @processor |= slots
  }
}

// Returns a chart in which every slot is free.
internal fn Chart.new(line_slots: Size, lines: Size) -> Chart {
  Chart { line_slots, lines, words: List.filled((line_slots * lines).ceil_div(word_size), Word {}) }
}

// Returns the number of slots in the run.
pub inline fn Chart.size(self) -> Size { @line_slots * @lines }

// Returns the unit that a slot served, or none if it was idle.
pub inline fn Chart.owner(self, slot: Size) -> Unit? {
  require slot < @size()

  word = @words[slot / word_size]
  bit = u64(1) << (slot % word_size)
  if word.video & bit != 0 { return :video }
  if word.sound & bit != 0 { return :sound }
  if word.copier & bit != 0 { return :copier }
  if word.processor & bit != 0 { return :processor }
  none
}

// Returns how many slots a unit had in the whole run.
pub fn Chart.total(self, unit: Unit) -> Size { @words.sum(word => word.mask(unit).count_ones()) }

// Returns how many slots a unit had, from `start` up to but not including `end`.
pub inline fn Chart.count(self, unit: Unit, start: Size, end: Size) -> Size {
  require start <= end <= @size()

  var count = 0
  for index in start / word_size..end.ceil_div(word_size) {
    count += (@words[index].mask(unit) & window(index, start, end)).count_ones()
  }

  count
}

// Draws a line with a letter for each slot: V for video, S for sound, c for the copier, p for the
// processor and a period for nobody.
pub fn Chart.line_text(self, line: Size) -> Text {
  require line < @lines

  var text = ""
  for slot in line * @line_slots..(line + 1) * @line_slots {
    text.add(@owner(slot)?.symbol else ".")
  }

  text
}

internal inline fn Chart.free(self, index: Size) -> u64 { @words[index].free() }

// Gives a unit some of the free slots in one word.
internal inline fn Chart.grant(edit self, unit: Unit, index: Size, slots: u64) {
  require index < @words.size
  proved require slots & ~@free(index) == 0
  claim if unit is :copier | :processor { @has_reservations_of(old self) }

  @words[index].grant(unit, slots)
}

// Gives a unit every free slot from `start` up to but not including `end`, and returns how many.
internal inline fn Chart.grant_rest(edit self, unit: Unit, start: Size, end: Size) -> Size {
  claim if unit is :copier | :processor { @has_reservations_of(old self) }

  var count = 0
  for index in start / word_size..end.ceil_div(word_size) {
    slots = @free(index) & window(index, start, end)
    @grant(unit, index, slots)
    count += slots.count_ones()
  }

  count
}

// Returns the first slot from `start` that has an owner.
pub inline fn Chart.next_busy(self, start: Size) -> Size? {
  for index in start / word_size..@words.size {
    busy = ~@free(index) & window(index, start, @size())
    if busy != 0 { return index * word_size + busy.trailing_zeros() }
  }

  none
}

// Returns where the first `count` free slots from `start` end, or the run's end if it has fewer.
internal inline fn Chart.end_of_free(self, start: Size, count: Size) -> Size {
  require count > 0

  end = @size()
  var left = count
  for index in start / word_size..@words.size {
    free = @free(index) & window(index, start, end)
    if free.count_ones() >= left {
      return index * word_size + bits.earliest(free, left).bit_width()
    }

    left -= free.count_ones()
  }

  end
}

// Returns the mask of a word's slots from `start` up to but not including `end`.
internal inline fn window(index: Size, start: Int, end: Int) -> u64 {
  first = index * word_size
  bits.before(max(end - first, 0)) & ~bits.before(max(start - first, 0))
}

// Whether video and sound have just the same slots in both charts.
internal spec fn Chart.has_reservations_of(self, other: Chart) -> Bool {
  @words.size == other.words.size and every index, word in @words {
    word.video == other.words[index].video and word.sound == other.words[index].sound
  }
}
