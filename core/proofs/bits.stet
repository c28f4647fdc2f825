part of bits

// What `<<%` does to each slot.
pub proof fn slots_of_shift(mask: u64, shift: Int) {
  require 0 <= shift < 64
  claim every slot in 0..64 { has_bit(mask <<% shift, slot) == has_bit(mask, slot - shift) }
}

pub proof fn ends_of_mask(mask: u64) {
  claim if mask == 0 { mask.trailing_zeros() == 64 } else { has_bit(mask, mask.trailing_zeros()) }
  claim if mask != 0 { has_bit(mask, mask.bit_width() - 1) }
  claim every slot in 0..64 {
    if has_bit(mask, slot) { mask.trailing_zeros() <= slot < mask.bit_width() }
  }
}

pub proof fn ranks_of_word(mask: u64) {
  claim rank_of(mask, 64) == mask.count_ones()
  claim every later in 0..65 {
    every slot in 0..later {
      rank_of(mask, slot) + Int(has_bit(mask, slot)) <= rank_of(mask, later)
    }
  }
}

pub proof fn counts_before(mask: u64, end: Int) {
  require 0 <= end <= 64
  claim (mask & before(end)).count_ones() == rank_of(mask, end)

  counts_window(mask, 0, end)
}

proof fn counts_window(mask: u64, start: Int, size: Int) {
  require 0 <= start < 64, 0 <= size <= 64
  claim ((mask >> start) & before(size)).count_ones()
    == rank_of(mask, start + size) - rank_of(mask, start)

  if size > 0 {
    counts_window(mask, start, size - 1)
    counts_one_more(mask >> start, size - 1)
  }
}

proof fn counts_one_more(mask: u64, slot: Int) {
  require 0 <= slot < 64
  claim (mask & before(slot + 1)).count_ones()
    == (mask & before(slot)).count_ones() + Int(has_bit(mask, slot)) by bits
}

proof fn lowest_slot(mask: u64) {
  claim every slot in 0..64 {
    has_bit(mask & ~(mask -% 1), slot) == (has_bit(mask, slot) and rank_of(mask, slot) == 0)
  }

  ends_of_mask(mask)
}

proof fn pass_takes_free_slots(free: u64, taken: u64, remaining: u64, wanted: u64, dealt: u64) {
  require (taken | remaining) & ~free == 0, dealt & (wanted & ~remaining) == 0
  claim (taken | (wanted & dealt) | (remaining & ~dealt)) & ~free == 0 by bits
}

spec fn is_comb(teeth: u64, period: Int) -> Bool {
  period >= 1 and every slot in 0..64 { has_bit(teeth, slot) == (slot % period == 0) }
}

proof fn combs_have_their_teeth(period: Int) {
  require period >= 1
  claim is_comb(combs[min(period, 64) - 1], period)

  prove is_comb(combs[min(period, 64) - 1], min(period, 64)) by { cases min(period, 64) }
}

// The slots before `end` have been dealt, and the unit is ready for the next free one.
spec fn is_paced_before(free: u64, period: Int, taken: u64, remaining: u64, end: Int) -> Bool {
  0 <= end <= 64
    and (end == 64 or ready_at(free, period, end) <= end)
    and (every slot in 0..64 {
      has_bit(remaining, slot) == (slot >= end and has_bit(free, slot))
    })
    and every slot in 0..64 {
      has_bit(taken, slot) == (slot < end and takes(free, period, slot))
    }
}

proof fn pass_is_paced(free: u64, period: Int, taken: u64, remaining: u64, start: Int, teeth: u64) {
  require is_paced_before(free, period, taken, remaining, start), remaining != 0
  require is_comb(teeth, period)

  spec first = remaining.trailing_zeros()
  spec wanted = teeth <<% first
  spec stalls = wanted & ~remaining
  spec stall = stalls.trailing_zeros()
  spec dealt = before_first(stalls)
  claim is_paced_before(free, period, taken | (wanted & dealt), remaining & ~dealt, stall)

  ends_of_mask(remaining)
  prove start <= first < stall
  prove every slot in start..first + 1 { ready_at(free, period, slot) <= slot }

  prove every slot in first..stall + 1 {
    (ready_at(free, period, slot) <= slot) == ((slot - first) % period == 0)
  } by {
    ready_at_each_tooth(free, period, first, slot)
  }
}

// Until it stalls, the unit takes a slot in each period.
proof fn ready_at_each_tooth(free: u64, period: Int, first: Int, end: Int) {
  require period >= 1, 0 <= first <= end, ready_at(free, period, first) <= first
  require every slot in first..end {
    if (slot - first) % period == 0 { has_bit(free, slot) }
  }

  spec phase = (end - first) % period
  claim if phase == 0 {
    ready_at(free, period, end) <= end
  } else {
    ready_at(free, period, end) == end + period - phase
  }

  if end > first { ready_at_each_tooth(free, period, first, end - 1) }
}

pub proof fn next_position(slot: Int, period: Int) {
  require slot >= 0, period >= 1

  spec wraps = slot % period == period - 1
  claim (slot + 1) % period == if wraps { 0 } else { slot % period + 1 }
  claim (slot + 1) / period == slot / period + Int(wraps)
}

proof fn earliest_are_paced(slots: u64, all: u64, free: u64, period: Int, count: Int, end: Int) {
  require period >= 1, count >= 1, 0 <= end <= 64
  require every slot in 0..64 {
    has_bit(all, slot) == if count == 1 { has_bit(free, slot) } else { takes(free, period, slot) }
  }

  require every slot in 0..64 {
    has_bit(slots, slot) == (has_bit(all, slot) and rank_of(all, slot) < count)
  }

  spec last = end_before(slots, end)
  claim every slot in 0..end { is_first_paced(slots, free, period, count, slot) }
  claim rank_of(slots, end) == min(rank_of(all, end), count)
  claim if rank_of(slots, end) < count {
    ready_at(free, period, end) == if last == 0 { 0 } else { last - 1 + period }
  }

  if end > 0 { earliest_are_paced(slots, all, free, period, count, end - 1) }
}

// Nothing changes after a mask's last slot.
pub proof fn after_last_slot(mask: u64, end: Int) {
  require mask.bit_width() <= end <= 64
  claim end_before(mask, end) == mask.bit_width() and rank_of(mask, end) == mask.count_ones()

  ends_of_mask(mask)
  ranks_of_word(mask)
  prove every later in mask.bit_width()..65 {
    end_before(mask, later) == mask.bit_width()
      and rank_of(mask, later) == rank_of(mask, mask.bit_width())
  }
}

pub proof fn drops_first_slot(mask: u64) {
  require mask != 0
  claim has_bit(mask, mask.trailing_zeros())
  claim every slot in 0..64 {
    if has_bit(mask, slot) { slot >= mask.trailing_zeros() }
  }

  claim every slot in 0..64 {
    has_bit(mask & (mask - 1), slot) == (has_bit(mask, slot) and slot != mask.trailing_zeros())
  }
}
