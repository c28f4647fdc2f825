// A set of slots within a short stretch of a run, with a bit for each.
import ./bits { word_size }

// firsts[n] has the first n of 128 slots.
const firsts: List<[u64; 2]> = List.filled_by(2 * word_size + 1, count => {
  [bits.before(count), bits.before(max(count - word_size, 0))]
})

// Adding a slot may touch this many words after its own.
const margin = 2

// The words count from `start`, and have room for the slots before `end`.
pub type Page { pub readonly start: Size, pub readonly end: Size, words: List<u64> }

pub spec fn Page.has(self, slot: Int) -> Bool { slot < @end and is_set(@words, slot - @start) }

pub spec fn Page.is_like(self, other: Page) -> Bool { @start == other.start and @end == other.end }

// The number of its slots before `end`, if that isn't past its own.
pub spec fn Page.count_before(self, end: Int) -> Int { rank_of(@words, end - @start) }

spec fn is_set(words: [u64], offset: Int) -> Bool {
  0 <= offset < words.size * word_size and has_bit(words[offset / word_size], offset % word_size)
}

spec fn rank_of(words: [u64], end: Int) -> Int {
  if end <= 0 { 0 } else { rank_of(words, end - 1) + Int(is_set(words, end - 1)) }
}

// Whether a pair of masks has a slot.
pub spec fn in_pair(masks: [u64; 2], slot: Int) -> Bool {
  has_bit(masks[0], slot) or has_bit(masks[1], slot - word_size)
}

pub fn Page.new(start: Size, end: Size) -> Page {
  require start <= end
  claim result.start == start and result.end == end and every slot: Int { not result.has(slot) }

  size = if start == end { 0 } else { (end - start).ceil_div(word_size) + margin }
  Page { start, end, words: List.filled(size, 0) }
}

// Adds a mask of the 64 slots from `start`.
pub inline fn Page.add(edit self, start: Size, slots: u64) {
  claim @is_like(old self)
  claim every slot: Int {
    @has(slot) == ((old self).has(slot) or (slot < @end and has_bit(slots, slot - start)))
  }

  (index, shift) = @place_of(start)
  @words[index] |= slots <<% shift
  @words[index + 1] |= bits.overflow(slots, shift)
}

// Adds those of the 128 slots from `start` that are in a pair of masks, and among the first
// `count`.
pub inline fn Page.add_first(edit self, start: Size, masks: [u64; 2], count: Size) {
  claim @is_like(old self)
  claim every slot: Int {
    @has(slot)
      == ((old self).has(slot)
        or (slot < min(start + count, @end) and in_pair(masks, slot - start)))
  }

  (index, shift) = @place_of(start)
  (low, high) = (masks[0] & firsts[count][0], masks[1] & firsts[count][1])
  proof first_slots(masks, count)
  edit three = @words[index..index + 3]
  three[0] |= low <<% shift
  three[1] |= bits.overflow(low, shift) | (high <<% shift)
  three[2] |= bits.overflow(high, shift)
}

// Returns the mask of the 64 slots from `start`.
pub inline fn Page.mask_at(self, start: Size) -> u64 {
  claim every bit in 0..64 {
    if start + bit < @end { has_bit(result, bit) == @has(start + bit) }
  }

  (index, shift) = @place_of(start)
  bits.straddle(@words[index], @words[index + 1], shift)
}

// Returns how many slots it has from `start` up to but not including `end`.
pub inline fn Page.count(self, start: Size, end: Size) -> Size {
  claim result == @count_before(end) - @count_before(start)

  ((first, first_bit), (last, last_bit)) = (@place_of(start), @place_of(end))
  proof if first <= last < @words.size {
    rank_in_word(@words, first, first_bit)
    rank_of_words(@words, first, last)
  }

  @words[first..last].sum(word => word.count_ones())
    + (@words[last] & bits.before(last_bit)).count_ones()
    - (@words[first] & bits.before(first_bit)).count_ones()
}

// Returns its first slot from `start`, if that's before `end`.
pub inline fn Page.next(self, start: Size, end: Size) -> Size? {
  for now in start..end by word_size {
    mask = @mask_at(now) & bits.before(end - now)
    if mask != 0 { return now + mask.trailing_zeros() }
  }

  none
}

// Returns a slot's word, and its bit there.
inline fn Page.place_of(self, slot: Size) -> (Size, Size) {
  offset = Size(slot - @start)
  (offset / word_size, offset % word_size)
}

proof fn first_slots(masks: [u64; 2], count: Int) {
  require 0 <= count < firsts.size

  spec (low, high) = (masks[0] & firsts[count][0], masks[1] & firsts[count][1])
  claim every slot in 0..64 {
    has_bit(low, slot) == (has_bit(masks[0], slot) and slot < count)
  }

  claim every slot in 0..64 {
    has_bit(high, slot) == (has_bit(masks[1], slot) and slot + 64 < count)
  }

  prove firsts[count][0] == bits.before(count)
    and firsts[count][1] == bits.before(max(count - 64, 0))
}

proof fn rank_in_word(words: [u64], index: Int, bit: Int) {
  require 0 <= index < words.size, 0 <= bit <= word_size
  claim rank_of(words, index * word_size + bit)
    == rank_of(words, index * word_size) + (words[index] & bits.before(bit)).count_ones()

  bits.counts_before(words[index], bit)
  prove every end in 0..bit + 1 {
    rank_of(words, index * word_size + end)
      == rank_of(words, index * word_size) + bits.rank_of(words[index], end)
  }
}

proof fn rank_of_words(words: [u64], first: Int, last: Int) {
  require 0 <= first <= last <= words.size
  decreases last
  claim rank_of(words, last * word_size)
    == rank_of(words, first * word_size) + words[first..last].sum(word => word.count_ones())

  if last > first {
    rank_of_words(words, first, last - 1)
    rank_in_word(words, last - 1, word_size)
  }
}
