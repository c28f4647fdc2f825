// The addresses that a job touches.
import ../core/plan { Place }

// The addresses from `start` up to but not including `end`.
pub data Span { start: Int = 0, end: Int = 0 }

pub spec fn Span.has(self, address: Int) -> Bool { @start <= address < @end }

pub inline fn Span.overlaps(self, other: Span) -> Bool {
  claim result == any address in @start..@end { other.has(address) }

  prove if max(@start, other.start) < min(@end, other.end) { other.has(max(@start, other.start)) }
  max(@start, other.start) < min(@end, other.end)
}

// Rows of `width` bytes, which are counted from the start of the first row.
pub data Block { place: Place, width: Size }

pub spec fn Block.address_of(self, byte: Int) -> Int {
  opaque

  if @width == 0 { @place.address } else { @place.address + byte + byte / @width * @place.gap }
}

// Whether the span has each of the bytes from `start` up to but not including `end`.
pub spec fn Span.covers(self, block: Block, start: Int, end: Int) -> Bool {
  every byte in start..end { @has(block.address_of(byte)) }
}

pub inline fn Block.stride(self) -> Int { @width + @place.gap }

pub inline fn Block.row_start(self, row: Size) -> Int { @place.address + row * @stride() }

// Returns the span of the first `rows` rows.
pub inline fn Block.span_of_rows(self, rows: Size) -> Span {
  claim result.covers(self, 0, rows * @width)

  if rows == 0 or @width == 0 { return Span {} }
  (first, last) = (@place.address, @row_start(rows - 1))
  Span { start: min(first, last), end: max(first, last) + @width }
}

// Returns a span that covers the bytes from `start` up to but not including `end`, and perhaps some
// others.
pub inline fn Block.span_of_bytes(self, start: Size, end: Size) -> Span {
  claim if @width > 0 { result.covers(self, start, end) }

  if start == end { return Span {} }
  if @place.gap == 0 {
    return Span { start: @place.address + start, end: @place.address + end }
  }

  (first_row, last_row) = (start / @width, (end - 1) / @width)
  if @place.gap > 0 or first_row == last_row {
    return Span {
      start: @place.address + start + first_row * @place.gap,
      end: @place.address + end + last_row * @place.gap,
    }
  }

  // The rows are evenly spaced, so each lies between the first and the last, whichever way they
  // run.
  prove every byte in start..end { is_within_rows(self, byte, first_row, last_row) }
  (first, last) = (@row_start(first_row), @row_start(last_row))
  Span { start: min(first, last), end: max(first, last) + @width }
}

spec fn is_within_rows(block: Block, byte: Int, first_row: Int, last_row: Int) -> Bool {
  stride = block.width + block.place.gap
  (first, last) = (first_row * stride, last_row * stride)
  min(first, last) <= block.address_of(byte) - block.place.address < max(first, last) + block.width
}

pub proof fn address_in_row(block: Block, row: Int, column: Int) {
  require row >= 0, 0 <= column < block.width
  claim block.address_of(row * block.width + column)
    == block.place.address + row * (block.width + block.place.gap) + column
}
