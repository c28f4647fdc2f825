// Masks of 64 slots, in which the lowest bit is the earliest slot.

part proofs/bits

pub const word_size = 64

// combs[n - 1] has every nth bit set, starting with the lowest.
const combs: List<u64> = List.filled_by(word_size, index => comb(index + 1))

// The number of a mask's slots that come before `end`.
pub spec fn rank_of(mask: u64, end: Int) -> Int {
  claim 0 <= result <= max(end, 0)

  if end <= 0 { 0 } else { rank_of(mask, end - 1) + Int(has_bit(mask, end - 1)) }
}

// When a unit is ready again, if before `end` it has taken each free slot that it was ready for,
// and it needs `period` slots from one access to the next.
pub spec fn ready_at(free: u64, period: Int, end: Int) -> Int {
  if end <= 0 { return 0 }
  ready = ready_at(free, period, end - 1)
  if has_bit(free, end - 1) and ready < end { end - 1 + period } else { ready }
}

pub spec fn takes(free: u64, period: Int, slot: Int) -> Bool {
  has_bit(free, slot) and ready_at(free, period, slot) <= slot
}

// Where the last of a mask's slots before `end` ends, or 0 if it has none.
pub spec fn end_before(mask: u64, end: Int) -> Int {
  claim 0 <= result <= max(end, 0) and (result == 0) == (rank_of(mask, end) == 0)

  if end <= 0 { 0 } else if has_bit(mask, end - 1) { end } else { end_before(mask, end - 1) }
}

// Whether each free slot is taken if it's at least `period` after the last, until there are
// `count`.
pub spec fn are_first_paced(slots: u64, free: u64, period: Int, count: Int) -> Bool {
  every slot in 0..word_size { is_first_paced(slots, free, period, count, slot) }
}

pub spec fn is_first_paced(slots: u64, free: u64, period: Int, count: Int, slot: Int) -> Bool {
  last = end_before(slots, slot)
  has_bit(slots, slot)
    == (has_bit(free, slot)
      and rank_of(slots, slot) < count
      and (last == 0 or slot >= last - 1 + period))
}

// Returns the mask of the slots before `end`, which may be past the word's last slot.
pub inline fn before(end: Int) -> u64 {
  require end >= 0
  claim every slot in 0..64 { has_bit(result, slot) == (slot < end) } by bits

  if end >= word_size { u64.max_value() } else { (u64(1) << end) - 1 }
}

// Returns the first `count` slots of a mask, or all of them if it has fewer.
pub inline fn earliest(mask: u64, count: Int) -> u64 {
  require count >= 0
  claim result & ~mask == 0
  claim every slot in 0..64 {
    has_bit(result, slot) == (has_bit(mask, slot) and rank_of(mask, slot) < count)
  }

  proof ranks_of_word(mask)
  if count >= mask.count_ones() { return mask }
  proof lowest_slot(mask)
  if count == 1 { return mask & ~(mask -% 1) }
  mask & before(position_of(mask, count))
}

// Returns the slot of a mask that has `rank` others before it. It halves the search six times, in a
// way that needs no branch.
pub inline fn position_of(mask: u64, rank: Int) -> Int {
  require 0 <= rank < mask.count_ones()
  claim has_bit(mask, result) and rank_of(mask, result) == rank

  proof ranks_of_word(mask)
  var position = 0, left = rank
  for pass, half in [32, 16, 8, 4, 2, 1] {
    invariant 0 <= position and position + (64 >> pass) <= 64
    invariant 0 <= left == rank - rank_of(mask, position)
    invariant rank < rank_of(mask, position + (64 >> pass))

    proof counts_window(mask, position, half)
    lower = ((mask >> position) & before(half)).count_ones()
    is_upper = Int(left >= lower)
    position += is_upper * half
    left -= is_upper * lower
  }

  position
}

// Returns the slots that a unit gets if it takes the first free one, and after each access the
// first free one that's at least `period` slots later.
pub inline fn paced(free: u64, period: Int) -> u64 {
  require period >= 1
  claim result & ~free == 0
  claim every slot in 0..64 { has_bit(result, slot) == takes(free, period, slot) }

  prove if period == 1 {
    every slot in 0..64 { ready_at(free, period, slot) <= slot }
  }

  if period == 1 { return free }
  teeth = combs[min(period, word_size) - 1]
  proof combs_have_their_teeth(period)

  // Each pass deals all the accesses up to the next stall, so a word with no stall takes one.
  var remaining = free, taken: u64 = 0
  spec var dealt = 0
  while remaining != 0 {
    // The slots before `dealt` have gone as they would one at a time.
    invariant is_paced_before(free, period, taken, remaining, dealt)

    wanted = teeth <<% remaining.trailing_zeros()
    before_stall = before_first(wanted & ~remaining)
    proof pass_takes_free_slots(free, taken, remaining, wanted, before_stall)
    spec stall = (wanted & ~remaining).trailing_zeros()
    proof pass_is_paced(free, period, taken, remaining, dealt, teeth)
    spec dealt = stall
    taken |= wanted & before_stall
    remaining &= ~before_stall
  }

  taken
}

// Returns the first `count` of the slots that `paced` gives.
pub inline fn first_paced(free: u64, period: Int, count: Int) -> u64 {
  require period >= 1, count >= 1
  claim are_first_paced(result, free, period, count)

  all = if count == 1 { free } else { paced(free, period) }
  slots = earliest(all, count)
  proof earliest_are_paced(slots, all, free, period, count, word_size)
  slots
}

// Returns the 64 slots that start `shift` slots into `low`, and go on into `high`.
pub inline fn straddle(low: u64, high: u64, shift: Int) -> u64 {
  require 0 <= shift < word_size
  claim every slot in 0..64 {
    has_bit(result, slot) == (has_bit(low, slot + shift) or has_bit(high, slot + shift - 64))
  }

  (low >> shift) | (high <<% 1 <<% (63 - shift))
}

// Returns the slots that land in the next word when a mask is moved `shift` slots later.
pub inline fn overflow(mask: u64, shift: Int) -> u64 {
  require 0 <= shift < word_size
  claim every slot in 0..64 { has_bit(result, slot) == has_bit(mask, slot + 64 - shift) }

  mask >> 1 >> (63 - shift)
}

// Returns the slots before a mask's first one, or all 64 if it's empty.
inline fn before_first(mask: u64) -> u64 {
  claim result & mask == 0
  claim every slot in 0..64 { has_bit(result, slot) == (slot < mask.trailing_zeros()) }

  (mask -% 1) & ~mask
}

fn comb(period: Int) -> u64 {
  var mask: u64 = 0
  for slot in 0..word_size {
    if slot % period == 0 { mask |= u64(1) << slot }
  }

  mask
}
