// Finds out whether the order of two units' accesses could ever matter.
import ./block { Span }

// The memory is cut into at most 2^12 pages, so that a footprint stays small.
const page_count_bits = 12

pub table Access | flag: u8 | conflicting_flags: u8 {
  reading        | 0b01     | 0b10
  writing        | 0b10     | 0b11
}

// The pages that some jobs read or write at any time in the run.
pub type Footprint { page_bits: Int where 0 <= it <= 56, flags: List<u8> }

pub fn Footprint.new(memory_size: Size) -> Footprint {
  page_bits = max(max(memory_size - 1, 0).bit_width() - page_count_bits, 0)
  Footprint { page_bits, flags: List.filled(memory_size.ceil_div(1 << page_bits), 0) }
}

pub inline fn Footprint.add(edit self, access: Access, span: Span) {
  if span.start == span.end { return }
  (first, last) = (span.start >> @page_bits, (span.end - 1) >> @page_bits)
  @flags[first] |= access.flag
  @flags[last] |= access.flag
  for page in first + 1..last { @flags[page] |= access.flag }
}

// `other` is of the same memory.
pub fn Footprint.add_all(edit self, other: Footprint) {
  require other.flags.size == @flags.size

  for page, flags in other.flags { @flags[page] |= flags }
}

// Returns true if it might matter whether this access comes before or after those of the jobs.
pub inline fn Footprint.conflicts(self, access: Access, span: Span) -> Bool {
  if span.start == span.end { return false }
  (first, last) = (span.start >> @page_bits, (span.end - 1) >> @page_bits)
  @flags[first..last + 1].any(flags => flags & access.conflicting_flags != 0)
}

// Returns true if one of the two writes a page that the other reads or writes.
pub fn Footprint.conflicts_with(self, other: Footprint) -> Bool {
  for page, flags in @flags {
    for access in Access.all {
      if flags & access.flag != 0 and other.flags[page] & access.conflicting_flags != 0 {
        return true
      }
    }
  }

  false
}

// Copies the pages that the jobs write from one memory to another.
pub fn Footprint.copy_written(self, from: [u8], edit to: [u8]) {
  for page, flags in @flags {
    if flags & Access.writing.flag != 0 {
      to.chunk_up_to(page, 1 << @page_bits).copy_from(from.chunk_up_to(page, 1 << @page_bits))
    }
  }
}
