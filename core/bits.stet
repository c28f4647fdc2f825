// Masks of 64 slots, in which the lowest bit is the earliest slot.

pub const word_size = 64

// combs[n - 1] has every nth bit set, starting with the lowest.
const combs: List<u64> = List.filled_by(word_size, index => comb(index + 1))

// Returns the mask of the slots before `end`, which may be past the word's last slot.
pub inline fn before(end: Int) -> u64 {
  require end >= 0
  claim every slot in 0..64 { has_bit(result, slot) == (slot < end) } by bits

  if end >= word_size { u64.max_value() } else { (u64(1) << end) - 1 }
}

// Returns the first `count` slots of a mask, or all of them if it has fewer.
pub inline fn earliest(mask: u64, count: Int) -> u64 {
  require count >= 0
  claim result & ~mask == 0

  if count >= mask.count_ones() { return mask }
  if count == 1 { return mask & ~(mask -% 1) }
  mask & before(position_of(mask, count))
}

// Returns the slot of a mask that has `rank` others before it. It halves the search six times, in a
// way that needs no branch.
pub inline fn position_of(mask: u64, rank: Int) -> Int {
  require 0 <= rank < mask.count_ones()

  var position = 0, left = rank
  for half in [32, 16, 8, 4, 2, 1] {
    lower = ((mask >> position) & before(half)).count_ones()
    is_upper = Int(left >= lower)
    position += is_upper * half
    left -= is_upper * lower
  }

  position
}

// Returns the slots that a unit gets if it takes the first free one, and after each access the
// first free one that's at least `period` slots later.
pub inline fn paced(free: u64, period: Int) -> u64 {
  require period >= 1
  claim result & ~free == 0

  if period == 1 { return free }
  teeth = combs[min(period, word_size) - 1]

  // Each pass deals all the accesses up to the next stall, so a word with no stall takes one.
  var remaining = free, taken: u64 = 0
  while remaining != 0 {
    invariant (taken | remaining) & ~free == 0

    wanted = teeth <<% remaining.trailing_zeros()
    before_stall = before_first(wanted & ~remaining)
    proof pass_takes_free_slots(free, taken, remaining, wanted, before_stall)
    taken |= wanted & before_stall
    remaining &= ~before_stall
  }

  taken
}

// Returns the 64 slots that start `shift` slots into `low`, and go on into `high`.
pub inline fn straddle(low: u64, high: u64, shift: Int) -> u64 {
  require 0 <= shift < word_size

  (low >> shift) | (high <<% 1 <<% (63 - shift))
}

// Returns the slots that land in the next word when a mask is moved `shift` slots later.
pub inline fn overflow(mask: u64, shift: Int) -> u64 {
  require 0 <= shift < word_size

  mask >> 1 >> (63 - shift)
}

// Returns the slots before a mask's first one, or all 64 if it's empty.
inline fn before_first(mask: u64) -> u64 {
  claim result & mask == 0

  (mask -% 1) & ~mask
}

proof fn pass_takes_free_slots(free: u64, taken: u64, remaining: u64, wanted: u64, dealt: u64) {
  require (taken | remaining) & ~free == 0, dealt & (wanted & ~remaining) == 0
  claim (taken | (wanted & dealt) | (remaining & ~dealt)) & ~free == 0 by bits
}

fn comb(period: Int) -> u64 {
  var mask: u64 = 0
  for slot in 0..word_size {
    if slot % period == 0 { mask |= u64(1) << slot }
  }

  mask
}
