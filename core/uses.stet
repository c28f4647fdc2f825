// What each slot is reserved for. Claims describe a run or a line by a list with a use for each
// slot.

pub type Use = video | sound | free

// The number of slots before `end` that have this use.
pub spec fn count_of(uses: [Use], use: Use, end: Int) -> Int {
  claim 0 <= result <= max(end, 0)

  if end <= 0 { 0 } else { count_of(uses, use, end - 1) + Int(uses.get(end - 1) == use) }
}

pub proof fn counts_rise(uses: [Use], use: Use, start: Int, end: Int) {
  require 0 <= start <= end
  claim 0 <= count_of(uses, use, end) - count_of(uses, use, start) <= end - start
}

pub proof fn counts_add_up(uses: [Use], end: Int) {
  require 0 <= end <= uses.size
  claim count_of(uses, :video, end) + count_of(uses, :sound, end) + count_of(uses, :free, end)
    == end
}
