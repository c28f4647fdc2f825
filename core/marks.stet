// A set of a run's slots. It has pages only where it may have slots, so the stretches between them
// take no memory, and no time to count or search.
import ./page { Page }
import ./timeline { Timeline }

// The odd periods of the timeline are the pages.
pub type Marks { pub readonly pages: List<Page>, timeline: Timeline }
  claim @timeline.bounds.size == 2 * @pages.size + 2 and every index, page in @pages {
    @timeline.bounds[2 * index + 1] == page.start and @timeline.bounds[2 * index + 2] == page.end
  }

pub spec fn has(pages: [Page], slot: Int) -> Bool {
  any page in pages { page.has(slot) }
}

// The number of slots in the run.
pub spec fn Marks.slots(self) -> Int { @timeline.bounds[2 * @pages.size + 1] }

// The number of its slots before `end`.
pub spec fn Marks.rank_of(self, end: Int) -> Int {
  if end <= 0 { 0 } else { @rank_of(end - 1) + Int(has(@pages, end - 1)) }
}

// The pages are in order, and end by `run_end`.
pub fn Marks.new(take pages: List<Page>, run_end: Size) -> Marks {
  claim identical(result.pages, pages) and result.slots() == run_end

  var bounds = List<Size>.filled(2 * pages.size + 2, 0)
  for index, page in pages {
    (bounds[2 * index + 1], bounds[2 * index + 2]) = (page.start, page.end)
  }

  bounds[2 * pages.size + 1] = run_end
  if not bounds.is_sorted() { panic("the pages are in order") }
  Marks { pages, timeline: Timeline.new(bounds) }
}

// Returns a mask of the 64 slots from `start`, and a slot as far as which that holds. It's after
// `start`, and no later than `end`.
pub inline fn Marks.mask_before(self, start: Size, end: Size) -> (u64, Size) {
  claim if start < end <= @slots() {
    start < result.1 <= end and every bit in 0..64 {
      if start + bit < result.1 { has_bit(result.0, bit) == has(@pages, start + bit) }
    }
  }

  period = @timeline.period_at(start)
  mask = if is_page(period) { @pages[period / 2].mask_at(start) } else { 0 }
  (mask, min(@timeline.end(period), end))
}

// Returns how many slots it has from `start` up to but not including `end`.
pub inline fn Marks.count(self, start: Size, end: Size) -> Size {
  claim if start <= end <= @slots() { result == @rank_of(end) - @rank_of(start) }

  var count = 0, now = start
  while now < end {
    period = @timeline.period_at(now)
    until = min(@timeline.end(period), end)
    proof if end <= @slots() { counts_in_period(self, period, now, until) }
    if is_page(period) { count += @pages[period / 2].count(now, until) }
    now = until
  }

  count
}

// Returns its first slot from `start`, or `end` if it has none before that.
pub inline fn Marks.next(self, start: Size, end: Size) -> Size {
  var now = start
  while now < end {
    period = @timeline.period_at(now)
    until = min(@timeline.end(period), end)
    if is_page(period) and @pages[period / 2].next(now, until) is some(slot) { return slot }
    now = until
  }

  end
}

inline fn is_page(period: Size) -> Bool { period % 2 == 1 }

proof fn counts_in_period(marks: Marks, period: Int, start: Int, end: Int) {
  spec bounds = marks.timeline.bounds

  require 0 <= period < bounds.size - 1, bounds[period] <= start <= end <= bounds[period + 1]
  decreases end - start

  claim marks.rank_of(end) - marks.rank_of(start)
    == if period % 2 == 1 {
      marks.pages[period / 2].count_before(end) - marks.pages[period / 2].count_before(start)
    } else {
      0
    }

  if end > start { counts_in_period(marks, period, start, end - 1) }
}
