// Cuts a run into periods, and finds the one that a slot is in without searching them all.

// Period i is from `bounds[i]` up to `bounds[i + 1]`. The slots are grouped into about as many
// blocks as there are periods, and `firsts` has the period in which each block starts.
pub type Timeline {
  pub readonly bounds: List<Size>,
  block_bits: Int where 0 <= it <= 57,
  firsts: List<Size>,
}
  claim are_bounds(@bounds)
  claim every block, first in @firsts { is_first(@bounds, block << @block_bits, first) }

// Bounds are sorted and start with 0. A period may be empty.
pub spec fn are_bounds(bounds: [Size]) -> Bool {
  bounds.size > 0 and bounds[0] == 0 and every later in 0..bounds.size {
    every earlier in 0..later { bounds[earlier] <= bounds[later] }
  }
}

// Whether a slot is in this period, which for one past the run's end is the last.
spec fn is_first(bounds: [Size], slot: Int, period: Int) -> Bool {
  0 <= period < max(bounds.size - 1, 1)
    and bounds.size > 0
    and bounds[period] <= slot
    and (period + 2 >= bounds.size or slot < bounds[period + 1])
}

// `bounds` ends with the run's size.
internal fn Timeline.new(take bounds: List<Size>) -> Timeline {
  proved require bounds.first() == 0 and every at in 1..bounds.size { bounds[at - 1] <= bounds[at] }
  claim result.bounds == bounds

  size = bounds.last() else panic("a run has an end")
  block_bits = (size / bounds.size).bit_width()
  var period = 0
  var firsts = List<Size>.filled((size >> block_bits) + 2, 0)
  for block in 0..firsts.size {
    invariant 0 <= period < max(bounds.size - 1, 1) and bounds[period] <= block << block_bits
    invariant every done in 0..block { is_first(bounds, done << block_bits, firsts[done]) }

    while period + 2 < bounds.size and bounds[period + 1] <= block << block_bits { period += 1 }
    firsts[block] = period
  }

  Timeline { bounds, block_bits, firsts }
}

// Returns the period of a slot that's in the run.
pub inline fn Timeline.period_at(self, slot: Size) -> Size {
  claim if slot < @bounds[@bounds.size - 1] {
    result + 1 < @bounds.size and @bounds[result] <= slot < @bounds[result + 1]
  }

  block = slot >> @block_bits
  first = @firsts[block]
  first + @bounds[first + 1..@firsts[block + 1] + 1].partition_point(bound => bound <= slot)
}

pub inline fn Timeline.start(self, period: Size) -> Size { @bounds[period] }

pub inline fn Timeline.end(self, period: Size) -> Size { @bounds[period + 1] }
