import ./bits { word_size }

// A set of slots within a line, which are numbered from 0. Its last word isn't empty.
pub type Slots { internal words: List<Word> }

// `earlier` is the number of slots in the words before this one.
internal data Word { mask: u64 = 0, earlier: Size = 0 }

pub fn Slots.of(slots: [Size]) -> Slots {
  last = slots.max() else return Slots { words: [] }
  var words = List.filled(last / word_size + 1, Word {})
  for slot in slots { words[slot / word_size].mask |= u64(1) << (slot % word_size) }
  for index in 1..words.size { words[index].earlier = words[index - 1].count_so_far() }
  Slots { words }
}

pub fn Slots.has(self, slot: Size) -> Bool {
  @words.get(slot / word_size) is some(word) and (word.mask >> (slot % word_size)) & 1 == 1
}

pub fn Slots.count(self) -> Size { @words.last()?.count_so_far() else 0 }

// Returns the length of the shortest line that has all of these slots.
pub fn Slots.end(self) -> Size {
  last = @words.last() else return 0
  (@words.size - 1) * word_size + last.mask.bit_width()
}

// Returns how many of the slots come before `end`.
internal inline fn Slots.count_before(self, end: Size) -> Size {
  word = @words.get(end / word_size) else return @count()
  word.earlier + (word.mask & bits.before(end % word_size)).count_ones()
}

// Returns one word's share of the first `count` slots.
internal inline fn Slots.mask_of_first(self, count: Size, index: Size) -> u64 {
  word = @words.get(index) else return 0
  bits.earliest(word.mask, max(count - word.earlier, 0))
}

inline fn Word.count_so_far(self) -> Size { @earlier + @mask.count_ones() }
