part proofs/slots

import ./bits { word_size }
import ./plan { Problem, longest_line }

// A set of slots within a line, which are numbered from 0. Its last word isn't empty.
pub type Slots { internal readonly words: List<Word> }
  claim is_counted(@words) and (@words.is_empty() or @words[@words.size - 1].mask != 0)
  claim @words.size * word_size <= 65_536

// `earlier` is the number of slots in the words before this one.
internal data Word { mask: u64 = 0, earlier: Size = 0 }

pub spec fn Slots.contains(self, slot: Int) -> Bool { has_slot(@words, slot) }

// The number of its slots that come before `end`.
pub spec fn Slots.rank_of(self, end: Int) -> Int {
  claim 0 <= result <= max(end, 0)

  if end <= 0 { 0 } else { @rank_of(end - 1) + Int(@contains(end - 1)) }
}

// The number of its slots.
pub spec fn Slots.width(self) -> Int { @rank_of(@words.size * word_size) }

// The slot that has `rank` others before it.
pub spec fn Slots.nth(self, rank: Int) -> Int {
  opaque

  claim if 0 <= rank < @width() { @contains(result) and @rank_of(result) == rank }

  nth_before(self, rank, @words.size * word_size)
}

pub fn Slots.of(slots: [Size]) -> Slots fails Problem {
  claim if slots.any(slot => slot > 65_535) { fails :line_too_long } else { succeeds }
  claim if succeeds {
    every slot: Size { result.contains(slot) == slots.has(slot) }
  }

  last = slots.max() else return Slots { words: [] }
  if last >= longest_line { fail :line_too_long }
  var words = List.filled(last / word_size + 1, Word {})
  for index, slot in slots {
    invariant every other: Size { has_slot(words, other) == slots[..index].has(other) }

    words[slot / word_size].mask |= u64(1) << (slot % word_size)
  }

  spec uncounted = words
  for index in 1..words.size {
    invariant words.size == uncounted.size and is_counted(words[..index])

    words[index].earlier = words[index - 1].count_so_far()
  }

  Slots { words }
}

pub fn Slots.has(self, slot: Size) -> Bool {
  claim result == @contains(slot)

  @words.get(slot / word_size) is some(word) and (word.mask >> (slot % word_size)) & 1 == 1
}

pub fn Slots.count(self) -> Size {
  claim result == @width()

  proof rank_past_end(self, @words.size * word_size)
  @words.last()?.count_so_far() else 0
}

// Returns the length of the shortest line that has all of these slots.
pub fn Slots.end(self) -> Size {
  claim every slot: Int {
    if @contains(slot) { 0 <= slot < result }
  }

  last = @words.last() else return 0
  (@words.size - 1) * word_size + last.mask.bit_width()
}

// Returns how many of the slots come before `end`.
internal inline fn Slots.count_before(self, end: Size) -> Size {
  claim result == @rank_of(end)

  proof if end / word_size >= @words.size { rank_past_end(self, end) }
  word = @words.get(end / word_size) else return @count()
  proof rank_in_word(self, end / word_size, end % word_size)
  proof bits.counts_before(word.mask, end % word_size)
  word.earlier + (word.mask & bits.before(end % word_size)).count_ones()
}

// Returns the slot that has `rank` of the others before it.
internal inline fn Slots.position_of(self, rank: Size) -> Size {
  index = @words.partition_point(word => word.count_so_far() <= rank)
  index * word_size + bits.position_of(@words[index].mask, rank - @words[index].earlier)
}

// Returns one word's share of the first `count` slots.
internal inline fn Slots.mask_of_first(self, count: Size, index: Size) -> u64 {
  claim every bit in 0..64 {
    slot = index * word_size + bit
    has_bit(result, bit) == (@contains(slot) and @rank_of(slot) < count)
  }

  word = @words.get(index) else return 0
  prove every bit in 0..64 {
    @rank_of(index * word_size + bit) == word.earlier + bits.rank_of(word.mask, bit)
  } by {
    rank_in_word(self, index, bit)
  }

  bits.earliest(word.mask, max(count - word.earlier, 0))
}

inline fn Word.count_so_far(self) -> Size { @earlier + @mask.count_ones() }
