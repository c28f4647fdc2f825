// Finds out whether the order of a line's accesses could matter.
import ../core/chart { Unit }

// The addresses from `start` up to but not including `end`.
type Span { unit: Unit, start: Int, end: Int }

// Covers every byte that the units will touch in a line, and perhaps some that they won't.
pub type Footprint { reads: List<Span> = [], writes: List<Span> = [] }

pub fn Footprint.new() -> Footprint { Footprint {} }

pub inline fn Footprint.clear(edit self) {
  @reads.clear()
  @writes.clear()
}

pub inline fn Footprint.add_read(edit self, unit: Unit, start: Int, end: Int) {
  @reads.push(Span { unit, start, end })
}

pub inline fn Footprint.add_write(edit self, unit: Unit, start: Int, end: Int) {
  @writes.push(Span { unit, start, end })
}

// Returns how many pairs of spans `has_race` may compare.
pub inline fn Footprint.pairs(self) -> Int { @writes.size * (@reads.size + @writes.size) }

// Returns true if one unit writes a byte that another reads or writes.
pub fn Footprint.has_race(self) -> Bool {
  @writes.any(
    write => @reads.any(other => races(write, other)) or @writes.any(other => races(write, other))
  )
}

inline fn races(a: Span, b: Span) -> Bool {
  a.start < b.end and b.start < a.end and a.unit != b.unit
}
