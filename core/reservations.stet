// The slots that video and sound have in a run. A line's masks are its pattern, and the lines that
// follow each other with one pattern are a stretch. Each pattern is stored once, so the size of
// this depends on the number of jobs, and not on the length of the run.
part proofs/reservations

import ./bits { word_size }
import ./fetch { Fetch }
import ./holds { Masks, Sweep }
import ./plan { LineSlots, Problem }
import ./timeline { Timeline }
import ./uses { Use, count_of, is_found }

// A number of reserved slots.
type Tally { video: Size = 0, sound: Size = 0 }

// `earlier` counts the slots in the pattern's words before this one.
type Word { masks: Masks = Masks {}, earlier: Tally = Tally {} }

// `earlier` counts the slots in the stretches before this one.
type Stretch { pattern: Size, per_line: Tally, earlier: Tally }

pub type Reservations {
  pub readonly line_slots: LineSlots,
  pub readonly size: Size,

  // Each pattern has `pattern_words` of these. It repeats past the line's end, so that 64 slots can
  // be read from any position.
  words: List<Word>,
  stretches: List<Stretch>,
  timeline: Timeline,
  total: Tally,
  pub readonly uses: ProofOnly<List<Use>>,
}
  claim @uses.size == @size and @size % @line_slots == 0
  claim describe(@words, @stretches, @timeline.bounds, @uses, @line_slots)
  claim @timeline.bounds[@timeline.bounds.size - 1] == @size
  claim are_tallied(@stretches, @timeline.bounds, @uses) and @total.counts(@uses, @size)

// What the fetches reserve a slot for.
pub spec fn use_by(fetches: [Fetch], line: Int, position: Int) -> Use {
  opaque

  if any fetch in fetches { fetch.job.unit is :video and fetch.reserves(line, position) } {
    :video
  } else if any fetch in fetches { fetch.reserves(line, position) } {
    :sound
  } else {
    :free
  }
}

// Whether no slot of a line is reserved by two jobs.
pub spec fn are_apart(fetches: [Fetch], line: Int) -> Bool {
  opaque

  every position: Int {
    every fetch in fetches {
      every other in fetches {
        if fetch.reserves(line, position) and other.reserves(line, position) {
          fetch.job == other.job
        }
      }
    }
  }
}

// The uses of a pattern's slots.
pub spec fn Reservations.line_of(self, pattern: Int) -> [Use] {
  uses_in(pattern_in(@words, @line_slots, pattern))
}

internal fn Reservations.new(line_slots: LineSlots, lines: Size, fetches: [Fetch]) -> Reservations {
  proved require every fetch in fetches { fetch.fits(line_slots) }
  claim if succeeds {
    result.line_slots == line_slots and result.size == line_slots * lines
  }

  claim if succeeds { are_uses_by(result.uses, fetches, line_slots) }
  claim if succeeds {
    every line in 0..lines { are_apart(fetches, line) }
  }

  spec all_uses = range_list(0, line_slots * lines)
    .map(slot => use_by(fetches, slot / line_slots, slot % line_slots))
  var words = List<Word>(), stretches = List<Stretch>(), bounds: List<Size> = [0]
  var known = Map<List<Masks>, Stretch>()
  all_holds = holds.holds_of(fetches, lines)
  var sweep = Sweep.new(all_holds, lines)
  while sweep.line < lines {
    invariant every line in 0..sweep.line { are_apart(fetches, line) }
    invariant every masks, stretch in known { stretch.has_line(words, line_slots, masks) }
    invariant describe(words, stretches, bounds, all_uses, line_slots)
    invariant bounds.last() == sweep.line * line_slots
      and words.size % pattern_words(line_slots) == 0

    spec (first_line, earlier_words) = (sweep.line, words)
    if not sweep.advance() { fail Problem.clash(holds.first_clash(all_holds, lines)) }
    masks = sweep.held
    prove every line in first_line..sweep.line {
      are_apart(fetches, line) and is_line_by(masks, fetches, line)
    } by {
      held_is_reserved(masks, all_holds, fetches, lines, line)
    }

    proof reserved_line_fits(masks, fetches, line_slots, first_line)
    stretch = known.get_or_insert_by(masks, () => add_pattern(edit words, masks, line_slots))
    proof patterns_stay(earlier_words, words, line_slots)
    proof lines_have_pattern(
      words, stretch, masks, all_uses, fetches, line_slots, first_line, sweep.line,
    )
    add_lines(
      edit stretches,
      edit bounds,
      stretch,
      sweep.line * line_slots,
      proof_only(words),
      proof_only(all_uses),
      line_slots,
    )
  }

  size = line_slots * lines
  spec uncounted = stretches
  var total = Tally {}
  for index, edit stretch in stretches {
    invariant every at, other in stretches {
      other.pattern == uncounted[at].pattern and other.per_line == uncounted[at].per_line
    }

    invariant are_tallied(stretches[..index], bounds, all_uses)
      and total.counts(all_uses, bounds[index])

    proof counts_to_end(
      words,
      uncounted[index],
      all_uses,
      line_slots,
      bounds[index],
      bounds[index + 1],
    )
    stretch.earlier = total
    total = total.plus(stretch.per_line, times: (bounds[index + 1] - bounds[index]) / line_slots)
  }

  Reservations {
    line_slots,
    size,
    words,
    stretches,
    timeline: Timeline.new(bounds),
    total,
    uses: proof_only(all_uses),
  }
}

// Returns how many different patterns the lines have.
pub fn Reservations.patterns(self) -> Size { @words.size / pattern_words(@line_slots) }

// Returns who reserved a slot.
pub inline fn Reservations.use_of(self, slot: Size) -> Use {
  claim if slot < @size { result == @uses[slot] }

  period = @timeline.period_at(slot)
  proof if slot < @size { in_period(self, period) }
  position = slot % @line_slots
  masks = @pattern(@stretches[period].pattern)[position / word_size].masks
  bit = u64(1) << (position % word_size)
  prove (masks.video & bit != 0) == has_bit(masks.video, position % word_size)
  prove (masks.sound & bit != 0) == has_bit(masks.sound, position % word_size)
  if masks.video & bit != 0 { :video } else if masks.sound & bit != 0 { :sound } else { :free }
}

// Returns how many of the slots before `end` have this use.
pub inline fn Reservations.count_before(self, use: Use, end: Size) -> Size {
  claim if end <= @size { result == count_of(@uses, use, end) }

  proof if end <= @size { uses.counts_add_up(@uses, end) }
  if end == @size { return @total.of(use, among: end) }
  period = @timeline.period_at(end)
  stretch = @stretches[period]
  offset = end - @timeline.start(period)
  proof if end < @size { counts_in_period(self, period, end) }
  stretch.earlier
    .plus(stretch.per_line, times: offset / @line_slots)
    .plus(tally_before(@pattern(stretch.pattern), offset % @line_slots, @line_slots))
    .of(use, among: end)
}

// Returns the slot with this use that has `skipped` others between `start` and itself.
pub inline fn Reservations.find(self, use: Use, start: Size, skipped: Size) -> Size? {
  claim if start <= @size { is_found(@uses, use, start, skipped, result) }

  proof uses.counts_add_up(@uses, @size)
  rank = @count_before(use, start) + skipped
  if rank >= @total.of(use, among: @size) { return none }
  first = @timeline.period_at(start)
  proof if start < @size { uses.counts_rise(@uses, use, @timeline.bounds[first], start) }
  period = last_with(first, @stretches.size, later => @count_before_stretch(use, later) <= rank)

  stretch = @stretches[period]
  in_stretch = rank - @count_before_stretch(use, period)
  per_line = stretch.per_line.of(use, among: @line_slots)
  line_start = @timeline.start(period) + in_stretch / per_line * @line_slots
  proof in_period(self, period)
  proof uses.counts_add_up(@line_of(stretch.pattern), @line_slots)
  position = find_in_line(@pattern(stretch.pattern), use, in_stretch % per_line, @line_slots)
  proof if start < @size { finds_in_period(self, use, period, in_stretch, position) }
  proof if line_start + position < start {
    uses.counts_rise(@uses, use, line_start + position + 1, start)
  }

  line_start + position
}

inline fn Reservations.count_before_stretch(self, use: Use, period: Size) -> Size {
  claim result == count_of(@uses, use, @timeline.bounds[period])

  @stretches[period].earlier.of(use, among: @timeline.start(period))
}

inline fn Reservations.pattern(self, number: Size) -> [Word] {
  claim result == pattern_in(@words, @line_slots, number)

  @words.chunk(number, pattern_words(@line_slots))
}

// Moves forward through a run, and reads its slots a mask at a time.
pub type Cursor {
  pub readonly reserved: read Reservations,
  pub readonly slot: Size = 0,

  // Where `slot` is in its line.
  position: Size = 0,

  // These describe the stretch that `slot` is in.
  pub readonly stretch_end: Size = 0,
  pub readonly pattern: Size = 0,
  words: [Word],
}
  claim @position == @slot % @reserved.line_slots and @stretch_end <= @reserved.size
  claim if @slot < @stretch_end { is_stretch(@reserved, @words, @pattern, @slot, @stretch_end) }

// Returns a cursor that has to be moved to a slot before it's read.
pub inline fn Cursor.new(reserved: read Reservations) -> Cursor {
  claim identical(result.reserved, reserved) and result.slot == 0

  Cursor { reserved, words: reserved.words[..0] }
}

internal inline fn Cursor.move_to(edit self, slot: Size) {
  proved require @slot <= slot < @reserved.size
  claim identical(@reserved, old @reserved) and @slot == slot < @stretch_end

  (@slot, @position) = (slot, @position_of(slot))
  if slot >= @stretch_end {
    period = @reserved.timeline.period_at(slot)
    @stretch_end = @reserved.timeline.end(period)
    @pattern = @reserved.stretches[period].pattern
    @words = @reserved.pattern(@pattern)
  }
}

// Returns where a slot that isn't before the cursor is in its line. That seldom takes a division.
pub inline fn Cursor.position_of(self, slot: Size) -> Size {
  claim if slot >= @slot { result == slot % @reserved.line_slots }

  line_slots = @reserved.line_slots
  var position = @position + slot - @slot
  if position >= line_slots { position -= line_slots }
  if position >= line_slots { position %= line_slots }
  position
}

// Returns the slots with this use among the next 64 that are in this stretch and before `end`, and
// where that mask ends.
internal inline fn Cursor.mask_before(self, use: Use, end: Size) -> (u64, Size) {
  proved require @slot < @stretch_end
  claim result.1 == min(@slot + word_size, min(@stretch_end, end))
  claim every bit in 0..64 {
    has_bit(result.0, bit) == (@slot + bit < result.1 and @reserved.uses[@slot + bit] == use)
  }

  mask_end = min(@slot + word_size, min(@stretch_end, end))
  (mask, window) = (@mask_at(use, @position), bits.before(mask_end - @slot))

  (mask & window, mask_end)
}

// Returns the mask of the 64 slots from a position in a line, as if this stretch never ended.
internal inline fn Cursor.mask_at(self, use: Use, position: Size) -> u64 {
  proved require @slot < @stretch_end, position < @reserved.line_slots
  claim every bit in 0..64 {
    has_bit(result, bit)
      == (@reserved.line_of(@pattern).get((position + bit) % @reserved.line_slots) == use)
  }

  prove every bit in 0..64 {
    has_use(@words, use, position + bit)
      == (uses_in(@words).get((position + bit) % @reserved.line_slots) == use)
  }

  index = position / word_size
  bits.straddle(@words[index].mask(use), @words[index + 1].mask(use), position % word_size)
}

// Returns the free slot that has `skipped` others between `start` and itself, and may move to
// `start`. The slot is often within one mask, which saves a search.
internal inline fn Cursor.find_free(edit self, start: Size, skipped: Size) -> Size? {
  proved require @slot <= start
  claim identical(@reserved, old @reserved) and @slot <= start
  claim if start <= @reserved.size { is_found(@reserved.uses, :free, start, skipped, result) }

  if skipped < word_size and start < @reserved.size {
    @move_to(start)
    (free, _) = @mask_before(:free, @reserved.size)
    if skipped < free.count_ones() {
      offset = bits.position_of(free, skipped)
      proof uses.counts_in_mask(@reserved.uses, :free, start, free, offset)
      return start + offset
    }
  }

  @reserved.find(:free, start, skipped)
}

inline fn pattern_words(line_slots: Size) -> Size { line_slots.ceil_div(word_size) + 1 }

// Carries the stretches on to `end`, with lines that have this stretch's pattern.
inline fn add_lines(
  edit stretches: List<Stretch>,
  edit bounds: List<Size>,
  stretch: Stretch,
  end: Size,
  _words: ProofOnly<List<Word>>,
  _uses: ProofOnly<List<Use>>,
  _line_slots: LineSlots,
) {
  proved require describe(_words, stretches, bounds, _uses, _line_slots)
  proved require bounds.last() is some(start)
    and stretch.covers(_words, _uses, _line_slots, start, end)
  claim describe(_words, stretches, bounds, _uses, _line_slots) and bounds.last() == end

  if stretches.last()?.pattern == stretch.pattern {
    bounds[stretches.size] = end
  } else {
    stretches.push(stretch)
    bounds.push(end)
  }
}

// Returns a stretch that has the new pattern.
fn add_pattern(edit all_words: List<Word>, line: [Masks], line_slots: LineSlots) -> Stretch {
  proved require all_words.size % pattern_words(line_slots) == 0, is_line(line, line_slots)
  claim all_words.size % pattern_words(line_slots) == 0 and (old all_words).is_prefix_of(all_words)
  claim result.has_line(all_words, line_slots, line)

  size = pattern_words(line_slots)
  pattern = all_words.size / size
  start = all_words.size
  all_words.grow_by(size, Word {})
  repeat(edit all_words[start..], line, line_slots)
  words = all_words[start..]
  Stretch { pattern, per_line: tally_before(words, line_slots, line_slots), earlier: Tally {} }
}

// Fills empty words with a line's pattern.
inline fn repeat(edit words: [Word], line: [Masks], line_slots: LineSlots) {
  proved require is_line(line, line_slots) and words.size == pattern_words(line_slots)
  proved require every word in words { word == Word {} }
  claim is_pattern(words, line_slots) and shows(words, line_slots, line)

  var start = 0
  while start < words.size * word_size {
    invariant words.size == pattern_words(line_slots) and start >= 0 and start % line_slots == 0

    spec before = words
    for index, masks in line {
      invariant words.size == before.size
        and has_more(words, before, line, start, index * word_size)

      add_masks(edit words, start + index * word_size, masks)
    }

    start += line_slots
  }

  spec uncounted = words
  proof repeats_make_pattern(words, line, line_slots, start)
  for index in 1..words.size {
    invariant every at in 0..index { words[at].earlier.counts(uses_in(uncounted), at * word_size) }

    proof counts_in_word(uncounted, line_slots, index - 1, word_size)
    words[index].earlier = words[index - 1].tally_before(word_size)
  }

  prove repeats_before(words, line, line_slots, start)
  prove uses_in(words) == uses_in(uncounted)
}

// Adds the masks of the 64 slots from `start`, as far as the words go.
inline fn add_masks(edit words: [Word], start: Size, masks: Masks) {
  claim words.size == old words.size
    and every at, word in words { word.earlier == (old words)[at].earlier }
  claim every slot in 0..words.size * word_size {
    has_use(words, :video, slot)
        == (has_use(old words, :video, slot) or has_bit(masks.video, slot - start))
      and has_use(words, :sound, slot)
        == (has_use(old words, :sound, slot) or has_bit(masks.sound, slot - start))
  }

  (index, shift) = (start / word_size, start % word_size)
  proof bits.slots_of_shift(masks.video, shift)
  proof bits.slots_of_shift(masks.sound, shift)
  if edit words.get(index) is some(word) { word.add(masks.video <<% shift, masks.sound <<% shift) }
  if edit words.get(index + 1) is some(word) {
    word.add(bits.overflow(masks.video, shift), bits.overflow(masks.sound, shift))
  }
}

inline fn Word.add(edit self, video: u64, sound: u64) {
  claim every bit in 0..64 {
    has_bit(@masks.video, bit) == (has_bit(old @masks.video, bit) or has_bit(video, bit))
      and has_bit(@masks.sound, bit) == (has_bit(old @masks.sound, bit) or has_bit(sound, bit))
  }

  @masks.video |= video
  @masks.sound |= sound
}

// Returns the position of the slot that has `rank` others with its use before it in the line.
inline fn find_in_line(words: [Word], use: Use, rank: Size, _line_slots: Size) -> Size {
  proved require is_pattern(words, _line_slots)
  claim uses_in(words).get(result) == use and count_of(uses_in(words), use, result) == rank

  prove every at, word in words {
    word.earlier.amount(use, at * word_size) == count_of(uses_in(words), use, at * word_size)
  } by {
    uses.counts_add_up(uses_in(words), at * word_size)
  }

  index = last_with(0, words.size, at => words[at].earlier.of(use, among: at * word_size) <= rank)
  in_word = rank - words[index].earlier.of(use, among: index * word_size)
  bit = bits.position_of(words[index].mask(use), in_word)
  proof counts_in_word(words, _line_slots, index, bit)
  index * word_size + bit
}

// Returns the last number before `end` that passes a test, which `start` does, and which none does
// after one has failed. It's quickest if that's close to `start`.
inline fn last_with(start: Size, end: Size, passes: fn(Size) -> Bool) -> Size {
  claim start <= result < max(end, start + 1) and (result == start or passes(result))
  claim result + 1 >= end or not passes(result + 1)

  var last = start, step = 1
  spec var doublings = 0
  while last + step < end and passes(last + step) {
    invariant doublings >= 0 and step == 1 << doublings

    spec doublings += 1
    last += step
    step *= 2
  }

  while step > 1 {
    invariant doublings >= 0 and step == 1 << doublings
    invariant last + step >= end or not passes(last + step)

    spec doublings -= 1
    step /= 2
    if last + step < end and passes(last + step) { last += step }
  }

  last
}

inline fn tally_before(words: [Word], position: Size, _line_slots: Size) -> Tally {
  claim if is_pattern(words, _line_slots) { result.counts(uses_in(words), position) }

  proof if is_pattern(words, _line_slots) and position < words.size * word_size {
    counts_in_word(words, _line_slots, position / word_size, position % word_size)
  }

  words[position / word_size].tally_before(position % word_size)
}

inline fn Word.tally_before(self, end: Size) -> Tally {
  require end <= word_size
  claim result.video == @earlier.video + bits.rank_of(@masks.video, end)
  claim result.sound == @earlier.sound + bits.rank_of(@masks.sound, end)

  proof bits.counts_before(@masks.video, end)
  window = bits.before(end)
  Tally {
    video: @earlier.video + (@masks.video & window).count_ones(),
    sound: @earlier.sound + (@masks.sound & window).count_ones(),
  }
}

inline fn Word.mask(self, use: Use) -> u64 {
  match use {
    :video => @masks.video
    :sound => @masks.sound
    :free => ~(@masks.video | @masks.sound)
  }
}

inline fn Tally.plus(self, other: Tally, times: Size = 1) -> Tally {
  Tally { video: @video + times * other.video, sound: @sound + times * other.sound }
}

// Returns how many slots have a use, if this is a tally of `among` slots.
inline fn Tally.of(self, use: Use, among: Size) -> Size {
  match use {
    :video => @video
    :sound => @sound
    :free => among - @video - @sound
  }
}
