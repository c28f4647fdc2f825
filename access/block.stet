// The addresses that a job touches.
import ../core/plan { Place }

// The addresses from `start` up to but not including `end`.
pub data Span { start: Int = 0, end: Int = 0 }

pub inline fn Span.overlaps(self, other: Span) -> Bool {
  max(@start, other.start) < min(@end, other.end)
}

// Rows of `width` bytes, which are counted from the start of the first row.
pub data Block { place: Place, width: Size }

pub inline fn Block.stride(self) -> Int { @width + @place.gap }

pub inline fn Block.row_start(self, row: Size) -> Int { @place.address + row * @stride() }

// Returns the span of the first `rows` rows.
pub inline fn Block.span_of_rows(self, rows: Size) -> Span {
  if rows == 0 or @width == 0 { return Span {} }
  (first, last) = (@place.address, @row_start(rows - 1))
  Span { start: min(first, last), end: max(first, last) + @width }
}

// Returns a span that covers the bytes from `start` up to but not including `end`, and perhaps some
// others.
pub inline fn Block.span_of_bytes(self, start: Size, end: Size) -> Span {
  if start == end { return Span {} }
  if @place.gap == 0 {
    return Span { start: @place.address + start, end: @place.address + end }
  }

  (first_row, last_row) = (start / @width, (end - 1) / @width)
  if @place.gap > 0 or first_row == last_row {
    return Span {
      start: @place.address + start + first_row * @place.gap,
      end: @place.address + end + last_row * @place.gap,
    }
  }

  (first, last) = (@row_start(first_row), @row_start(last_row))
  Span { start: min(first, last), end: max(first, last) + @width }
}
