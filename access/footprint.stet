// Finds out whether the order of two units' accesses could ever matter.
import ./block { Span }

// The memory is cut into at most 2^12 regions, so that a footprint stays small.
const region_count_bits = 12

pub table Access | flag: u8 | conflicting_flags: u8 {
  reading        | 0b01     | 0b10
  writing        | 0b10     | 0b11
}

// The regions that some jobs read or write at any time in the run.
pub type Footprint { region_bits: Int where 0 <= it <= 56, flags: List<u8> }

pub spec fn Footprint.has(self, access: Access, address: Int) -> Bool {
  opaque

  address >= 0 and @flags.get(address >> @region_bits) is some(flags) and flags & access.flag != 0
}

pub spec fn Footprint.has_all(self, other: Footprint) -> Bool {
  every access: Access {
    every address: Int {
      if other.has(access, address) { @has(access, address) }
    }
  }
}

// Whether the jobs may write the byte, or may read it when this access writes it.
pub spec fn Footprint.may_race(self, access: Access, address: Int) -> Bool {
  @has(:writing, address) or (access is :writing and @has(:reading, address))
}

// Whether neither writes a byte that the other touches.
pub spec fn Footprint.is_apart_from(self, other: Footprint) -> Bool {
  every access: Access {
    every address: Int {
      not (@has(access, address) and other.may_race(access, address))
    }
  }
}

// Whether the two have the same regions.
pub spec fn Footprint.is_like(self, other: Footprint) -> Bool {
  @region_bits == other.region_bits and @flags.size == other.flags.size
}

pub fn Footprint.new(memory_size: Size) -> Footprint {
  region_bits = max(max(memory_size - 1, 0).bit_width() - region_count_bits, 0)
  Footprint { region_bits, flags: List.filled(memory_size.ceil_div(1 << region_bits), 0) }
}

pub inline fn Footprint.add(edit self, access: Access, span: Span) {
  claim every address in span.start..span.end { @has(access, address) }
  claim @has_all(old self) and @is_like(old self)

  if span.start == span.end { return }
  (first, last) = (span.start >> @region_bits, (span.end - 1) >> @region_bits)
  @flags[first] |= access.flag
  @flags[last] |= access.flag
  for region in first + 1..last { @flags[region] |= access.flag }
}

// `other` is of the same memory.
pub fn Footprint.add_all(edit self, other: Footprint) {
  require other.region_bits == @region_bits, other.flags.size == @flags.size
  claim @has_all(other) and @has_all(old self) and @is_like(old self)

  for region, flags in other.flags { @flags[region] |= flags }
}

// Returns true if it might matter whether this access comes before or after those of the jobs.
pub inline fn Footprint.conflicts(self, access: Access, span: Span) -> Bool {
  claim result or every address in span.start..span.end { not @may_race(access, address) }

  if span.start == span.end { return false }
  (first, last) = (span.start >> @region_bits, (span.end - 1) >> @region_bits)
  @flags[first..last + 1].any(flags => flags & access.conflicting_flags != 0)
}

// Returns true if one of the two writes a region that the other reads or writes.
pub fn Footprint.conflicts_with(self, other: Footprint) -> Bool {
  require other.region_bits == @region_bits, other.flags.size == @flags.size
  claim result or @is_apart_from(other)

  for region, flags in @flags {
    if flags_conflict(flags, other.flags[region]) { return true }
  }

  false
}

// Copies the regions that the jobs write from one memory to another.
pub fn Footprint.copy_written(self, from: [u8], edit to: [u8]) {
  require from.size == to.size
  claim every address in 0..to.size {
    to[address] == if @has(:writing, address) { from[address] } else { (old to)[address] }
  }

  for region, flags in @flags {
    if flags & Access.writing.flag != 0 {
      to.chunk_up_to(region, 1 << @region_bits)
        .copy_from(from.chunk_up_to(region, 1 << @region_bits))
    }
  }
}

inline fn flags_conflict(flags: u8, others: u8) -> Bool {
  claim result == any access: Access {
    flags & access.flag != 0 and others & access.conflicting_flags != 0
  }

  Access.all.any(access => flags & access.flag != 0 and others & access.conflicting_flags != 0)
}
