// A set of a run's slots, with a bit for each.
import ./bits { word_size }

// firsts[n] has the first n of 128 slots.
const firsts: List<[u64; 2]> = List.filled_by(2 * word_size + 1, count => {
  [bits.before(count), bits.before(max(count - word_size, 0))]
})

// Adding a slot may touch this many words after its own.
pub const margin = 2

// A set is made from words that `room_for` provides and `add` fills, or from none if it's empty.
pub type Marks { pub readonly words: List<u64> }

pub spec fn has(words: [u64], slot: Int) -> Bool {
  0 <= slot < words.size * word_size and has_bit(words[slot / word_size], slot % word_size)
}

pub spec fn are_empty(words: [u64]) -> Bool {
  every word in words { word == 0 }
}

// Whether a mask can be read from each slot before `end`.
pub spec fn Marks.has_room(self, end: Int) -> Bool {
  @words.is_empty() or (@words.size - margin) * word_size >= end
}

// The number of slots before `end`.
pub spec fn rank_of(words: [u64], end: Int) -> Int {
  if end <= 0 { 0 } else { rank_of(words, end - 1) + Int(has(words, end - 1)) }
}

// Whether a pair of masks has a slot.
pub spec fn in_pair(masks: [u64; 2], slot: Int) -> Bool {
  has_bit(masks[0], slot) or has_bit(masks[1], slot - word_size)
}

pub fn Marks.of(take words: List<u64>) -> Marks { Marks { words } }

// Returns the words for the slots before `end`.
pub fn room_for(end: Size) -> List<u64> { List.filled(end.ceil_div(word_size) + margin, 0) }

// Adds a mask of the 64 slots from `start`.
pub inline fn add(edit words: [u64], start: Size, slots: u64) {
  claim words.size == old words.size
  claim every slot: Int {
    has(words, slot) == (has(old words, slot) or has_bit(slots, slot - start))
  }

  (index, shift) = (start / word_size, start % word_size)
  words[index] |= slots <<% shift
  words[index + 1] |= bits.overflow(slots, shift)
}

// Adds those of the 128 slots from `start` that are in a pair of masks, and among the first
// `count`.
pub inline fn add_first(edit words: [u64], start: Size, masks: [u64; 2], count: Size) {
  claim words.size == old words.size
  claim every slot: Int {
    has(words, slot)
      == (has(old words, slot) or (slot - start < count and in_pair(masks, slot - start)))
  }

  (index, shift) = (start / word_size, start % word_size)
  (low, high) = (masks[0] & firsts[count][0], masks[1] & firsts[count][1])
  proof first_slots(masks, count)
  edit three = words[index..index + 3]
  three[0] |= low <<% shift
  three[1] |= bits.overflow(low, shift) | (high <<% shift)
  three[2] |= bits.overflow(high, shift)
}

// Returns the mask of the 64 slots from `start`.
pub inline fn Marks.mask_at(self, start: Size) -> u64 {
  claim if @words.is_empty() or start / word_size + 1 < @words.size {
    every bit in 0..64 { has_bit(result, bit) == has(@words, start + bit) }
  }

  index = start / word_size
  if index + 1 >= @words.size { return 0 }
  bits.straddle(@words[index], @words[index + 1], start % word_size)
}

// Returns how many slots it has from `start` up to but not including `end`.
pub inline fn Marks.count(self, start: Size, end: Size) -> Size {
  claim result == rank_of(@words, end) - rank_of(@words, start)

  if @words.is_empty() { return 0 }
  (first, last) = (start / word_size, end / word_size)
  proof if first <= last < @words.size {
    rank_in_word(@words, first, start % word_size)
    rank_of_words(@words, first, last)
  }

  @words[first..last].sum(word => word.count_ones())
    + (@words[last] & bits.before(end % word_size)).count_ones()
    - (@words[first] & bits.before(start % word_size)).count_ones()
}

// Returns its first slot from `start`, or `end` if it has none before that.
pub inline fn Marks.next(self, start: Size, end: Size) -> Size {
  if @words.is_empty() { return end }
  for slot in start..end by word_size {
    mask = @mask_at(slot)
    if mask != 0 { return min(slot + mask.trailing_zeros(), end) }
  }

  end
}

proof fn first_slots(masks: [u64; 2], count: Int) {
  require 0 <= count < firsts.size

  spec (low, high) = (masks[0] & firsts[count][0], masks[1] & firsts[count][1])
  claim every slot in 0..64 {
    has_bit(low, slot) == (has_bit(masks[0], slot) and slot < count)
  }

  claim every slot in 0..64 {
    has_bit(high, slot) == (has_bit(masks[1], slot) and slot + 64 < count)
  }

  prove firsts[count][0] == bits.before(count)
    and firsts[count][1] == bits.before(max(count - 64, 0))
}

proof fn rank_in_word(words: [u64], index: Int, bit: Int) {
  require 0 <= index < words.size, 0 <= bit <= word_size
  claim rank_of(words, index * word_size + bit)
    == rank_of(words, index * word_size) + (words[index] & bits.before(bit)).count_ones()

  bits.counts_before(words[index], bit)
  prove every end in 0..bit + 1 {
    rank_of(words, index * word_size + end)
      == rank_of(words, index * word_size) + bits.rank_of(words[index], end)
  }
}

proof fn rank_of_words(words: [u64], first: Int, last: Int) {
  require 0 <= first <= last <= words.size
  decreases last
  claim rank_of(words, last * word_size)
    == rank_of(words, first * word_size) + words[first..last].sum(word => word.count_ones())

  if last > first {
    rank_of_words(words, first, last - 1)
    rank_in_word(words, last - 1, word_size)
  }
}
