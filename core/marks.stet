// A set of a run's slots, with a bit for each.
import ./bits { word_size }

// firsts[n] has the first n of 128 slots.
const firsts: List<[u64; 2]> = List.filled_by(2 * word_size + 1, count => {
  [bits.before(count), bits.before(max(count - word_size, 0))]
})

// Adding a slot may touch this many words after its own.
pub const margin = 2

// A set is made from words that `room_for` provides and `add` fills, or from none if it's empty.
pub type Marks { words: List<u64> }

pub fn Marks.of(take words: List<u64>) -> Marks { Marks { words } }

// Returns the words for the slots before `end`.
pub fn room_for(end: Size) -> List<u64> { List.filled(end.ceil_div(word_size) + margin, 0) }

// Adds a mask of the 64 slots from `start`.
pub inline fn add(edit words: [u64], start: Size, slots: u64) {
  (index, shift) = (start / word_size, start % word_size)
  words[index] |= slots <<% shift
  words[index + 1] |= bits.overflow(slots, shift)
}

// Adds those of the 128 slots from `start` that are in a pair of masks, and among the first
// `count`.
pub inline fn add_first(edit words: [u64], start: Size, masks: [u64; 2], count: Size) {
  (index, shift) = (start / word_size, start % word_size)
  (low, high) = (masks[0] & firsts[count][0], masks[1] & firsts[count][1])
  edit three = words[index..index + 3]
  three[0] |= low <<% shift
  three[1] |= bits.overflow(low, shift) | (high <<% shift)
  three[2] |= bits.overflow(high, shift)
}

// Returns the mask of the 64 slots from `start`.
pub inline fn Marks.mask_at(self, start: Size) -> u64 {
  index = start / word_size
  if index + 1 >= @words.size { return 0 }
  bits.straddle(@words[index], @words[index + 1], start % word_size)
}

// Returns how many slots it has from `start` up to but not including `end`.
pub inline fn Marks.count(self, start: Size, end: Size) -> Size {
  if @words.is_empty() { return 0 }
  (first, last) = (start / word_size, end / word_size)
  @words[first..last].sum(word => word.count_ones())
    + (@words[last] & bits.before(end % word_size)).count_ones()
    - (@words[first] & bits.before(start % word_size)).count_ones()
}

// Returns its first slot from `start`, or `end` if it has none before that.
pub inline fn Marks.next(self, start: Size, end: Size) -> Size {
  if @words.is_empty() { return end }
  for slot in start..end by word_size {
    mask = @mask_at(slot)
    if mask != 0 { return min(slot + mask.trailing_zeros(), end) }
  }

  end
}
