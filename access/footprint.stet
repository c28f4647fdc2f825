// Finds out whether the order of two units' accesses could ever matter.
import ./block { Span }

// The memory is cut into at most 2^12 pages, so that a footprint stays small.
const page_count_bits = 12

pub table Access | flag: u8 | conflicting_flags: u8 {
  reading        | 0b01     | 0b10
  writing        | 0b10     | 0b11
}

// The pages that some jobs read or write at any time in the run.
pub type Footprint { page_bits: Int where 0 <= it <= 56, flags: List<u8> }

pub spec fn Footprint.has(self, access: Access, address: Int) -> Bool {
  opaque

  address >= 0 and @flags.get(address >> @page_bits) is some(flags) and flags & access.flag != 0
}

pub spec fn Footprint.has_all(self, other: Footprint) -> Bool {
  every access: Access {
    every address: Int {
      if other.has(access, address) { @has(access, address) }
    }
  }
}

// Whether the jobs may write the byte, or may read it when this access writes it.
pub spec fn Footprint.may_race(self, access: Access, address: Int) -> Bool {
  @has(:writing, address) or (access is :writing and @has(:reading, address))
}

// Whether neither writes a byte that the other touches.
pub spec fn Footprint.is_apart_from(self, other: Footprint) -> Bool {
  every access: Access {
    every address: Int {
      not (@has(access, address) and other.may_race(access, address))
    }
  }
}

// Whether the two have the same pages.
pub spec fn Footprint.is_like(self, other: Footprint) -> Bool {
  @page_bits == other.page_bits and @flags.size == other.flags.size
}

pub fn Footprint.new(memory_size: Size) -> Footprint {
  page_bits = max(max(memory_size - 1, 0).bit_width() - page_count_bits, 0)
  Footprint { page_bits, flags: List.filled(memory_size.ceil_div(1 << page_bits), 0) }
}

pub inline fn Footprint.add(edit self, access: Access, span: Span) {
  claim every address in span.start..span.end { @has(access, address) }
  claim @has_all(old self) and @is_like(old self)

  if span.start == span.end { return }
  (first, last) = (span.start >> @page_bits, (span.end - 1) >> @page_bits)
  @flags[first] |= access.flag
  @flags[last] |= access.flag
  for page in first + 1..last { @flags[page] |= access.flag }
}

// `other` is of the same memory.
pub fn Footprint.add_all(edit self, other: Footprint) {
  require other.page_bits == @page_bits, other.flags.size == @flags.size
  claim @has_all(other) and @has_all(old self) and @is_like(old self)

  for page, flags in other.flags { @flags[page] |= flags }
}

// Returns true if it might matter whether this access comes before or after those of the jobs.
pub inline fn Footprint.conflicts(self, access: Access, span: Span) -> Bool {
  claim result or every address in span.start..span.end { not @may_race(access, address) }

  if span.start == span.end { return false }
  (first, last) = (span.start >> @page_bits, (span.end - 1) >> @page_bits)
  @flags[first..last + 1].any(flags => flags & access.conflicting_flags != 0)
}

// Returns true if one of the two writes a page that the other reads or writes.
pub fn Footprint.conflicts_with(self, other: Footprint) -> Bool {
  require other.page_bits == @page_bits, other.flags.size == @flags.size
  claim result or @is_apart_from(other)

  for page, flags in @flags {
    if flags_conflict(flags, other.flags[page]) { return true }
  }

  false
}

// Copies the pages that the jobs write from one memory to another.
pub fn Footprint.copy_written(self, from: [u8], edit to: [u8]) {
  require from.size == to.size
  claim every address in 0..to.size {
    to[address] == if @has(:writing, address) { from[address] } else { (old to)[address] }
  }

  for page, flags in @flags {
    if flags & Access.writing.flag != 0 {
      to.chunk_up_to(page, 1 << @page_bits).copy_from(from.chunk_up_to(page, 1 << @page_bits))
    }
  }
}

inline fn flags_conflict(flags: u8, others: u8) -> Bool {
  claim result == any access: Access {
    flags & access.flag != 0 and others & access.conflicting_flags != 0
  }

  Access.all.any(access => flags & access.flag != 0 and others & access.conflicting_flags != 0)
}
