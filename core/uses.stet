// What each slot is reserved for. Claims describe a run or a line by a list with a use for each
// slot.
import ./bits

pub type Use = video | sound | free

// The number of slots before `end` that have this use.
pub spec fn count_of(uses: [Use], use: Use, end: Int) -> Int {
  claim 0 <= result <= max(end, 0)

  if end <= 0 { 0 } else { count_of(uses, use, end - 1) + Int(uses.get(end - 1) == use) }
}

// Whether this is the slot with a use that has `skipped` others between `start` and itself, or is
// none because there are too few.
pub spec fn is_found(uses: [Use], use: Use, start: Int, skipped: Int, found: Size?) -> Bool {
  rank = count_of(uses, use, start) + skipped
  match found {
    some(slot) => slot >= start and uses.get(slot) == use and count_of(uses, use, slot) == rank
    none => count_of(uses, use, uses.size) <= rank
  }
}

pub proof fn counts_rise(uses: [Use], use: Use, start: Int, end: Int) {
  require 0 <= start <= end
  claim 0 <= count_of(uses, use, end) - count_of(uses, use, start) <= end - start
}

pub proof fn counts_add_up(uses: [Use], end: Int) {
  require 0 <= end <= uses.size
  claim count_of(uses, :video, end) + count_of(uses, :sound, end) + count_of(uses, :free, end)
    == end
}

pub proof fn counts_in_mask(uses: [Use], use: Use, start: Int, mask: u64, size: Int) {
  require start >= 0, size >= 0
  require every bit in 0..size { has_bit(mask, bit) == (uses.get(start + bit) == use) }
  claim count_of(uses, use, start + size) == count_of(uses, use, start) + bits.rank_of(mask, size)
}
