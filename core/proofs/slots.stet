part of slots

spec fn has_slot(words: [Word], slot: Int) -> Bool {
  0 <= slot < words.size * word_size and has_bit(words[slot / word_size].mask, slot % word_size)
}

spec fn is_counted(words: [Word]) -> Bool {
  every index, word in words {
    word.earlier
      == if index == 0 {
        0
      } else {
        words[index - 1].earlier + words[index - 1].mask.count_ones()
      }
  }
}

proof fn rank_in_word(slots: Slots, index: Int, bit: Int) {
  require 0 <= index < slots.words.size, 0 <= bit <= 64
  decreases (index, bit)

  spec word = slots.words[index]
  claim slots.rank_of(index * word_size + bit) == word.earlier + bits.rank_of(word.mask, bit)

  if bit > 0 {
    rank_in_word(slots, index, bit - 1)
  } else if index > 0 {
    rank_in_word(slots, index - 1, 64)
    bits.ranks_of_word(slots.words[index - 1].mask)
  }
}

proof fn rank_past_end(slots: Slots, end: Int) {
  require end >= slots.words.size * word_size
  claim slots.rank_of(end) == slots.width()
  claim if slots.words.last() is some(last) {
    slots.width() == last.earlier + last.mask.count_ones()
  }

  if end > slots.words.size * word_size { rank_past_end(slots, end - 1) }
  if slots.words.last() is some(word) { rank_in_word(slots, slots.words.size - 1, 64) }
}

// Each slot has a rank of its own, below the width.
pub proof fn rank_is_within_width(slots: Slots, slot: Int) {
  claim slots.rank_of(slot) + Int(slots.contains(slot)) <= slots.width()
}

pub proof fn ranks_rise(slots: Slots, slot: Int, later: Int) {
  require slot <= later
  claim slots.rank_of(slot) <= slots.rank_of(later)
}

spec fn nth_before(slots: Slots, rank: Int, end: Int) -> Int {
  claim if 0 <= rank < slots.rank_of(end) {
    slots.contains(result) and slots.rank_of(result) == rank
  }

  if end <= 0 or slots.rank_of(end - 1) <= rank {
    end - 1
  } else {
    nth_before(slots, rank, end - 1)
  }
}
