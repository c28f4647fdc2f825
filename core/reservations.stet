// The slots that video and sound have in a run. A line's masks are its pattern, and the lines that
// follow each other with one pattern are a stretch. Each pattern is stored once, so the size of
// this depends on the number of jobs, and not on the length of the run.
import ./bits { word_size }
import ./fetch { Fetch }
import ./holds { Masks, Sweep }
import ./plan { LineSlots, Problem }
import ./timeline { Timeline }

pub type Use = video | sound | free

// A number of reserved slots.
type Tally { video: Size = 0, sound: Size = 0 }

// `earlier` counts the slots in the pattern's words before this one.
type Word { masks: Masks = Masks {}, earlier: Tally = Tally {} }

// `earlier` counts the slots in the stretches before this one.
type Stretch { pattern: Size, per_line: Tally, earlier: Tally }

pub type Reservations {
  pub readonly line_slots: LineSlots,
  pub readonly size: Size,

  // Each pattern has `pattern_words` of these. It repeats past the line's end, so that 64 slots can
  // be read from any position.
  words: List<Word>,
  stretches: List<Stretch>,
  timeline: Timeline,
  total: Tally,
}

pub fn Reservations.new(line_slots: LineSlots, lines: Size, fetches: [Fetch]) -> Reservations {
  proved require every fetch in fetches { fetch.fits(line_slots) }

  var words = List<Word>(), stretches = List<Stretch>(), bounds = List<Size>()
  var known = Map<List<Masks>, Stretch>()
  all_holds = holds.holds_of(fetches, lines)
  var sweep = Sweep.new(all_holds, lines)
  while sweep.line < lines {
    invariant sweep.is_sound() and sweep.lines == lines

    line = sweep.line
    if not sweep.advance() { fail Problem.clash(holds.first_clash(all_holds, lines)) }
    masks = sweep.held
    stretch = known.get_or_insert_by(masks, () => add_pattern(edit words, masks, line_slots))
    if stretches.last()?.pattern != stretch.pattern {
      stretches.push(stretch)
      bounds.push(line * line_slots)
    }
  }

  size = line_slots * lines
  bounds.push(size)
  var total = Tally {}
  for index, edit stretch in stretches {
    stretch.earlier = total
    total = total.plus(stretch.per_line, times: (bounds[index + 1] - bounds[index]) / line_slots)
  }

  Reservations { line_slots, size, words, stretches, timeline: Timeline.new(bounds), total }
}

// Returns how many different patterns the lines have.
pub fn Reservations.patterns(self) -> Size { @words.size / pattern_words(@line_slots) }

// Returns who reserved a slot.
pub inline fn Reservations.use_of(self, slot: Size) -> Use {
  period = @timeline.period_at(slot)
  position = slot % @line_slots
  masks = @pattern(@stretches[period].pattern)[position / word_size].masks
  bit = u64(1) << (position % word_size)
  if masks.video & bit != 0 { :video } else if masks.sound & bit != 0 { :sound } else { :free }
}

// Returns how many of the slots before `end` have this use.
pub inline fn Reservations.count_before(self, use: Use, end: Size) -> Size {
  if end == @size { return @total.of(use, among: end) }
  period = @timeline.period_at(end)
  stretch = @stretches[period]
  offset = end - @timeline.start(period)
  stretch.earlier
    .plus(stretch.per_line, times: offset / @line_slots)
    .plus(tally_before(@pattern(stretch.pattern), offset % @line_slots))
    .of(use, among: end)
}

// Returns the slot with this use that has `skipped` others between `start` and itself.
pub inline fn Reservations.find(self, use: Use, start: Size, skipped: Size) -> Size? {
  rank = @count_before(use, start) + skipped
  if rank >= @total.of(use, among: @size) { return none }
  period = last_with(@timeline.period_at(start), @stretches.size, later => {
    @count_before_stretch(use, later) <= rank
  })

  stretch = @stretches[period]
  in_stretch = rank - @count_before_stretch(use, period)
  per_line = stretch.per_line.of(use, among: @line_slots)
  line_start = @timeline.start(period) + in_stretch / per_line * @line_slots
  line_start + find_in_line(@pattern(stretch.pattern), use, in_stretch % per_line)
}

// Whether video and sound share no slot.
pub spec fn Reservations.are_distinct(self) -> Bool {
  every word in @words { word.masks.video & word.masks.sound == 0 }
}

inline fn Reservations.count_before_stretch(self, use: Use, period: Size) -> Size {
  @stretches[period].earlier.of(use, among: @timeline.start(period))
}

inline fn Reservations.pattern(self, number: Size) -> [Word] {
  @words.chunk(number, pattern_words(@line_slots))
}

// Moves forward through a run, and reads its slots a mask at a time.
pub type Cursor {
  reserved: read Reservations,
  slot: Size = 0,

  // Where `slot` is in its line.
  position: Size = 0,

  // These describe the stretch that `slot` is in.
  pub readonly stretch_end: Size = 0,
  pub readonly pattern: Size = 0,
  words: [Word],
}

// Returns a cursor that has to be moved to a slot before it's read.
pub inline fn Cursor.new(reserved: read Reservations) -> Cursor {
  Cursor { reserved, words: reserved.words[..0] }
}

pub inline fn Cursor.move_to(edit self, slot: Size) {
  (@slot, @position) = (slot, @position_of(slot))
  if slot >= @stretch_end {
    period = @reserved.timeline.period_at(slot)
    @stretch_end = @reserved.timeline.end(period)
    @pattern = @reserved.stretches[period].pattern
    @words = @reserved.pattern(@pattern)
  }
}

// Returns where a slot that isn't before the cursor is in its line. That seldom takes a division.
pub inline fn Cursor.position_of(self, slot: Size) -> Size {
  line_slots = @reserved.line_slots
  var position = @position + slot - @slot
  if position >= line_slots { position -= line_slots }
  if position >= line_slots { position %= line_slots }
  position
}

// Returns the slots with this use among the next 64 that are in this stretch and before `end`, and
// where that mask ends.
pub inline fn Cursor.mask_before(self, use: Use, end: Size) -> (u64, Size) {
  mask_end = min(@slot + word_size, min(@stretch_end, end))
  (@mask_at(use, @position) & bits.before(mask_end - @slot), mask_end)
}

// Returns the mask of the 64 slots from a position in a line, as if this stretch never ended.
pub inline fn Cursor.mask_at(self, use: Use, position: Size) -> u64 {
  index = position / word_size
  bits.straddle(@words[index].mask(use), @words[index + 1].mask(use), position % word_size)
}

// Returns the free slot that has `skipped` others between `start` and itself, and may move to
// `start`. The slot is often within one mask, which saves a search.
pub inline fn Cursor.find_free(edit self, start: Size, skipped: Size) -> Size? {
  if skipped < word_size and start < @reserved.size {
    @move_to(start)
    (free, _) = @mask_before(:free, @reserved.size)
    if skipped < free.count_ones() { return start + bits.position_of(free, skipped) }
  }

  @reserved.find(:free, start, skipped)
}

inline fn pattern_words(line_slots: Size) -> Size { line_slots.ceil_div(word_size) + 1 }

// Returns a stretch that has the new pattern.
fn add_pattern(edit all_words: List<Word>, line: [Masks], line_slots: LineSlots) -> Stretch {
  size = pattern_words(line_slots)
  pattern = all_words.size / size
  all_words.grow_by(size, Word {})
  edit words = all_words.chunk(pattern, size)
  for start in 0..size * word_size by line_slots {
    shift = start % word_size
    for index, masks in line {
      if edit words.get(start / word_size + index) is some(word) {
        word.masks.video |= masks.video <<% shift
        word.masks.sound |= masks.sound <<% shift
      }

      if edit words.get(start / word_size + index + 1) is some(word) {
        word.masks.video |= bits.overflow(masks.video, shift)
        word.masks.sound |= bits.overflow(masks.sound, shift)
      }
    }
  }

  for index in 1..size {
    words[index].earlier = words[index - 1].tally_before(word_size)
  }

  Stretch { pattern, per_line: tally_before(words, line_slots), earlier: Tally {} }
}

// Returns the position of the slot that has `rank` others with its use before it in the line.
inline fn find_in_line(words: [Word], use: Use, rank: Size) -> Size {
  index = last_with(0, words.size, at => words[at].earlier.of(use, among: at * word_size) <= rank)
  in_word = rank - words[index].earlier.of(use, among: index * word_size)
  index * word_size + bits.position_of(words[index].mask(use), in_word)
}

// Returns the last number before `end` that passes a test, which `start` does, and which none does
// after one has failed. It's quickest if that's close to `start`.
inline fn last_with(start: Size, end: Size, passes: fn(Size) -> Bool) -> Size {
  var last = start, step = 1
  while last + step < end and passes(last + step) {
    last += step
    step *= 2
  }

  while step > 1 {
    step /= 2
    if last + step < end and passes(last + step) { last += step }
  }

  last
}

inline fn tally_before(words: [Word], position: Size) -> Tally {
  words[position / word_size].tally_before(position % word_size)
}

inline fn Word.tally_before(self, end: Size) -> Tally {
  window = bits.before(end)
  Tally {
    video: @earlier.video + (@masks.video & window).count_ones(),
    sound: @earlier.sound + (@masks.sound & window).count_ones(),
  }
}

inline fn Word.mask(self, use: Use) -> u64 {
  match use {
    :video => @masks.video
    :sound => @masks.sound
    :free => ~(@masks.video | @masks.sound)
  }
}

inline fn Tally.plus(self, other: Tally, times: Size = 1) -> Tally {
  Tally { video: @video + times * other.video, sound: @sound + times * other.sound }
}

// Returns how many slots have a use, if this is a tally of `among` slots.
inline fn Tally.of(self, use: Use, among: Size) -> Size {
  match use {
    :video => @video
    :sound => @sound
    :free => among - @video - @sound
  }
}
