import ./bits { word_size }

// A set of slots within a line, which are numbered from 0.
pub type Slots { internal words: List<u64> }

pub fn Slots.of(slots: [Size]) -> Slots {
  var words = List<u64>()
  for slot in slots {
    words.grow_to(slot / word_size + 1, 0)
    words[slot / word_size] |= u64(1) << (slot % word_size)
  }

  Slots { words }
}

pub fn Slots.has(self, slot: Size) -> Bool {
  @words.get(slot / word_size) is some(word) and (word >> (slot % word_size)) & 1 == 1
}

pub fn Slots.count(self) -> Size { @words.sum(word => word.count_ones()) }

// Returns the length of the shortest line that has all of these slots.
pub fn Slots.end(self) -> Size {
  index = @words.find_last_where(word => word != 0) else return 0
  index * word_size + @words[index].bit_width()
}
