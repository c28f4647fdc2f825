part of reservations

spec fn pattern_in(words: [Word], line_slots: Size, number: Int) -> [Word] {
  opaque

  size = pattern_words(line_slots)
  if 0 <= number and (number + 1) * size <= words.size {
    words[number * size..(number + 1) * size]
  } else {
    []
  }
}

spec fn has_use(words: [Word], use: Use, slot: Int) -> Bool {
  0 <= slot < words.size * word_size
    and has_bit(words[slot / word_size].mask(use), slot % word_size)
}

spec fn uses_in(words: [Word]) -> [Use] {
  opaque

  claim result.size == words.size * word_size
  claim every slot, use in result { use == use_in(words, slot) }

  range_list(0, words.size * word_size).map(slot => use_in(words, slot))
}

spec fn use_in(words: [Word], slot: Int) -> Use {
  if has_use(words, :video, slot) {
    :video
  } else if has_use(words, :sound, slot) {
    :sound
  } else {
    :free
  }
}

spec fn Tally.counts(self, all_uses: [Use], end: Int) -> Bool {
  @video == count_of(all_uses, :video, end) and @sound == count_of(all_uses, :sound, end)
}

spec fn Tally.amount(self, use: Use, among: Int) -> Int {
  match use {
    :video => @video
    :sound => @sound
    :free => among - @video - @sound
  }
}

spec fn is_pattern(words: [Word], line_slots: Size) -> Bool {
  repeats(words, line_slots)
    and every index, word in words { word.earlier.counts(uses_in(words), index * word_size) }
}

spec fn are_tallied(stretches: [Stretch], bounds: [Size], all_uses: [Use]) -> Bool {
  stretches.size < bounds.size
    and every period, stretch in stretches { stretch.earlier.counts(all_uses, bounds[period]) }
}

// Whether each slot has one use, which is that of the slot a line before it.
spec fn repeats(words: [Word], line_slots: Size) -> Bool {
  line_slots >= 1 and words.size == pattern_words(line_slots) and every use: Use {
    every slot in 0..words.size * word_size {
      has_use(words, use, slot) == (uses_in(words).get(slot % line_slots) == use)
    }
  }
}

// Whether the masks fit in a line, and give no slot to both units.
spec fn is_line(masks: [Masks], line_slots: Int) -> Bool {
  every position: Int {
    (video, sound) = (holds.gives(masks, :video, position), holds.gives(masks, :sound, position))
    not (video and sound) and if video or sound { position < line_slots }
  }
}

spec fn use_given(masks: [Masks], position: Int) -> Use {
  if holds.gives(masks, :video, position) {
    :video
  } else if holds.gives(masks, :sound, position) {
    :sound
  } else {
    :free
  }
}

spec fn shows(words: [Word], line_slots: Int, masks: [Masks]) -> Bool {
  every position in 0..line_slots { uses_in(words).get(position) == use_given(masks, position) }
}

spec fn is_line_by(masks: [Masks], fetches: [Fetch], line: Int) -> Bool {
  every position: Int {
    use_given(masks, position) == use_by(fetches, line, position)
      and not (holds.gives(masks, :video, position) and holds.gives(masks, :sound, position))
  }
}

pub spec fn are_uses_by(all_uses: [Use], fetches: [Fetch], line_slots: Int) -> Bool {
  line_slots >= 1
    and every slot, use in all_uses { use == use_by(fetches, slot / line_slots, slot % line_slots) }
}

spec fn Stretch.has_line(self, words: [Word], line_slots: Size, masks: [Masks]) -> Bool {
  pattern = pattern_in(words, line_slots, @pattern)
  is_pattern(pattern, line_slots)
    and shows(pattern, line_slots, masks)
    and @per_line.counts(uses_in(pattern), line_slots)
}

// Whether the slots from `start` up to `end` are whole lines that have the stretch's pattern.
spec fn Stretch.covers(
  self,
  words: [Word],
  all_uses: [Use],
  line_slots: Size,
  start: Int,
  end: Int,
) -> Bool {
  pattern = pattern_in(words, line_slots, @pattern)
  is_pattern(pattern, line_slots)
    and @per_line.counts(uses_in(pattern), line_slots)
    and 0 <= start <= end <= all_uses.size
    and start % line_slots == 0
    and end % line_slots == 0
    and follow(all_uses, uses_in(pattern), line_slots, start, end)
}

// Whether the slots from `start` up to `end` have the uses of their positions in a line.
pub spec fn follow(all_uses: [Use], line: [Use], line_slots: Int, start: Int, end: Int) -> Bool {
  line_slots >= 1 and every slot in start..end { all_uses.get(slot) == line.get(slot % line_slots) }
}

spec fn describe(
  words: [Word],
  stretches: [Stretch],
  bounds: [Size],
  all_uses: [Use],
  line_slots: Size,
) -> Bool {
  opaque

  bounds.size == stretches.size + 1 and bounds[0] == 0 and every period, stretch in stretches {
    stretch.covers(words, all_uses, line_slots, bounds[period], bounds[period + 1])
  }
}

spec fn is_stretch(
  reserved: Reservations,
  words: [Word],
  pattern: Int,
  start: Int,
  end: Int,
) -> Bool {
  words == pattern_in(reserved.words, reserved.line_slots, pattern)
    and is_pattern(words, reserved.line_slots)
    and follow(reserved.uses, reserved.line_of(pattern), reserved.line_slots, start, end)
}

proof fn in_period(reserved: Reservations, period: Int) {
  spec bounds = reserved.timeline.bounds

  require 0 <= period < bounds.size - 1

  claim period < reserved.stretches.size
  claim reserved.stretches[period].covers(
    reserved.words,
    reserved.uses,
    reserved.line_slots,
    bounds[period],
    bounds[period + 1],
  )
}

pub proof fn positions_add(slot: Int, more: Int, line_slots: Int) {
  require slot >= 0, more >= 0, line_slots >= 1
  claim (slot % line_slots + more) % line_slots == (slot + more) % line_slots
}

proof fn held_is_reserved(
  masks: [Masks],
  all_holds: [holds.Hold],
  fetches: [Fetch],
  lines: Int,
  line: Int,
) {
  require holds.are_held(masks, all_holds, line), holds.are_holds_of(all_holds, fetches, lines)
  require 0 <= line < lines, every fetch in fetches { fetch.job.unit is :video | :sound }
  claim are_apart(fetches, line) and is_line_by(masks, fetches, line)

  unfold holds.are_held(masks, all_holds, line)
}

proof fn reserved_line_fits(masks: [Masks], fetches: [Fetch], line_slots: Int, line: Int) {
  require is_line_by(masks, fetches, line), every fetch in fetches { fetch.fits(line_slots) }
  claim is_line(masks, line_slots)
}

proof fn patterns_stay(words: [Word], longer: [Word], line_slots: Size) {
  require words.is_prefix_of(longer)
  claim every number: Size {
    pattern = pattern_in(words, line_slots, number)
    if is_pattern(pattern, line_slots) { pattern_in(longer, line_slots, number) == pattern }
  }
}

proof fn lines_have_pattern(
  words: [Word],
  stretch: Stretch,
  masks: [Masks],
  all_uses: [Use],
  fetches: [Fetch],
  line_slots: Size,
  first_line: Int,
  end_line: Int,
) {
  require stretch.has_line(words, line_slots, masks), are_uses_by(all_uses, fetches, line_slots)
  require 0 <= first_line <= end_line, end_line * line_slots <= all_uses.size
  require every line in first_line..end_line { is_line_by(masks, fetches, line) }
  claim stretch.covers(words, all_uses, line_slots, first_line * line_slots, end_line * line_slots)
}

spec fn repeats_before(words: [Word], line: [Masks], line_slots: Int, end: Int) -> Bool {
  line_slots >= 1 and every slot in 0..words.size * word_size {
    has_use(words, :video, slot) == (slot < end and holds.gives(line, :video, slot % line_slots))
      and has_use(words, :sound, slot)
        == (slot < end and holds.gives(line, :sound, slot % line_slots))
  }
}

// Whether the first `count` slots of a line have been added from `start`.
spec fn has_more(words: [Word], before: [Word], line: [Masks], start: Int, count: Int) -> Bool {
  every slot in 0..words.size * word_size {
    is_new = slot - start < count
    has_use(words, :video, slot)
        == (has_use(before, :video, slot) or (is_new and holds.gives(line, :video, slot - start)))
      and has_use(words, :sound, slot)
        == (has_use(before, :sound, slot) or (is_new and holds.gives(line, :sound, slot - start)))
  }
}

proof fn repeats_make_pattern(words: [Word], line: [Masks], line_slots: Size, end: Int) {
  require repeats_before(words, line, line_slots, end), end >= words.size * word_size
  require words.size == pattern_words(line_slots), is_line(line, line_slots)
  claim repeats(words, line_slots) and shows(words, line_slots, line)

  prove every slot in 0..words.size * word_size {
    has_use(words, :free, slot)
      == not (has_use(words, :video, slot) or has_use(words, :sound, slot))
  }
}

proof fn counts_in_word(words: [Word], line_slots: Size, index: Int, bit: Int) {
  require repeats(words, line_slots), 0 <= index < words.size, 0 <= bit <= word_size

  spec start = index * word_size
  claim every use: Use {
    count_of(uses_in(words), use, start + bit)
      == count_of(uses_in(words), use, start) + bits.rank_of(words[index].mask(use), bit)
  } by {
    uses.counts_in_mask(uses_in(words), use, start, words[index].mask(use), bit)
  }

  claim every use: Use {
    if has_bit(words[index].mask(use), bit) { uses_in(words).get(start + bit) == use }
  }

  prove every use: Use {
    every slot in 0..words.size * word_size {
      has_use(words, use, slot) == (uses_in(words)[slot] == use)
    }
  }
}

// A stretch's slots are some whole lines, and then part of one.
proof fn counts_in_lines(
  all_uses: [Use],
  line: [Use],
  line_slots: Int,
  start: Int,
  end: Int,
  use: Use,
) {
  require follow(all_uses, line, line_slots, start, end), 0 <= start <= end, start % line_slots == 0

  spec (lines, rest) = ((end - start) / line_slots, (end - start) % line_slots)
  claim count_of(all_uses, use, end)
    == count_of(all_uses, use, start)
      + lines * count_of(line, use, line_slots)
      + count_of(line, use, rest)

  if end > start {
    counts_in_lines(all_uses, line, line_slots, start, end - 1, use)
    bits.next_position(end - 1 - start, line_slots)
    positions_add(start, end - 1 - start, line_slots)
  }
}

proof fn counts_to_end(
  words: [Word],
  stretch: Stretch,
  all_uses: [Use],
  line_slots: Size,
  start: Int,
  end: Int,
) {
  require stretch.covers(words, all_uses, line_slots, start, end)

  spec lines = (end - start) / line_slots
  claim count_of(all_uses, :video, end)
    == count_of(all_uses, :video, start) + lines * stretch.per_line.video
  claim count_of(all_uses, :sound, end)
    == count_of(all_uses, :sound, start) + lines * stretch.per_line.sound

  line = uses_in(pattern_in(words, line_slots, stretch.pattern))
  counts_in_lines(all_uses, line, line_slots, start, end, :video)
  counts_in_lines(all_uses, line, line_slots, start, end, :sound)
}

proof fn counts_in_period(reserved: Reservations, period: Int, end: Int) {
  spec bounds = reserved.timeline.bounds

  require 0 <= period < reserved.stretches.size,
    period + 1 < bounds.size,
    bounds[period] <= end <= bounds[period + 1]

  spec stretch = reserved.stretches[period]
  spec line = reserved.line_of(stretch.pattern)
  spec (lines, rest) =
    ((end - bounds[period]) / reserved.line_slots, (end - bounds[period]) % reserved.line_slots)
  claim count_of(reserved.uses, :video, end)
    == stretch.earlier.video + lines * stretch.per_line.video + count_of(line, :video, rest)
  claim count_of(reserved.uses, :sound, end)
    == stretch.earlier.sound + lines * stretch.per_line.sound + count_of(line, :sound, rest)
  claim is_pattern(
    pattern_in(reserved.words, reserved.line_slots, stretch.pattern),
    reserved.line_slots,
  )

  in_period(reserved, period)
  counts_in_lines(reserved.uses, line, reserved.line_slots, bounds[period], end, :video)
  counts_in_lines(reserved.uses, line, reserved.line_slots, bounds[period], end, :sound)
}

// The slot with a rank in a stretch is found by dividing that by the number in a line.
proof fn finds_in_lines(
  all_uses: [Use],
  line: [Use],
  line_slots: Int,
  start: Int,
  end: Int,
  use: Use,
  rank: Int,
  position: Int,
) {
  require follow(all_uses, line, line_slots, start, end), 0 <= start <= end
  require start % line_slots == 0, end % line_slots == 0
  require 0 <= rank < count_of(all_uses, use, end) - count_of(all_uses, use, start)

  spec per_line = count_of(line, use, line_slots)

  require per_line > 0, line.get(position) == use, count_of(line, use, position) == rank % per_line

  spec slot = start + rank / per_line * line_slots + position
  claim all_uses.get(slot) == use
    and count_of(all_uses, use, slot) == count_of(all_uses, use, start) + rank

  if position >= line_slots { uses.counts_rise(line, use, line_slots, position) }
  counts_in_lines(all_uses, line, line_slots, start, end, use)
  prove slot < end
  prove (slot - start) / line_slots == rank / per_line and (slot - start) % line_slots == position
  counts_in_lines(all_uses, line, line_slots, start, slot, use)
}

proof fn finds_in_period(reserved: Reservations, use: Use, period: Int, rank: Int, position: Int) {
  spec bounds = reserved.timeline.bounds

  require 0 <= period < reserved.stretches.size, period + 1 < bounds.size

  spec line = reserved.line_of(reserved.stretches[period].pattern)
  spec earlier = count_of(reserved.uses, use, bounds[period])

  require 0 <= rank < count_of(reserved.uses, use, bounds[period + 1]) - earlier

  spec per_line = count_of(line, use, reserved.line_slots)

  require per_line > 0, line.get(position) == use, count_of(line, use, position) == rank % per_line

  spec slot = bounds[period] + rank / per_line * reserved.line_slots + position
  claim reserved.uses.get(slot) == use and count_of(reserved.uses, use, slot) == earlier + rank

  finds_in_lines(
    reserved.uses,
    line,
    reserved.line_slots,
    bounds[period],
    bounds[period + 1],
    use,
    rank,
    position,
  )
}
