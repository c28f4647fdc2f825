// Cuts a run into periods, and finds the one that a slot is in without searching them all.

// Period i is from `bounds[i]` up to `bounds[i + 1]`. The slots are grouped into about as many
// blocks as there are periods, and `firsts` has the period in which each block starts.
pub type Timeline { bounds: List<Size>, block_bits: Int where 0 <= it <= 57, firsts: List<Size> }

// `bounds` is sorted, starts with 0 and ends with the run's size. A period may be empty.
pub fn Timeline.new(take bounds: List<Size>) -> Timeline {
  size = bounds.last() else panic("a run has an end")
  block_bits = (size / bounds.size).bit_width()
  var period = 0
  firsts = List<Size>.filled_by((size >> block_bits) + 2, block => {
    while period + 2 < bounds.size and bounds[period + 1] <= block << block_bits { period += 1 }
    period
  })

  Timeline { bounds, block_bits, firsts }
}

// Returns the period of a slot that's in the run.
pub inline fn Timeline.period_at(self, slot: Size) -> Size {
  block = slot >> @block_bits
  first = @firsts[block]
  first + @bounds[first + 1..@firsts[block + 1] + 1].partition_point(bound => bound <= slot)
}

pub inline fn Timeline.start(self, period: Size) -> Size { @bounds[period] }

pub inline fn Timeline.end(self, period: Size) -> Size { @bounds[period + 1] }
