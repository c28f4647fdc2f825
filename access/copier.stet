// Carries out the copier's reads and writes.
import ../core/plan { Blit, Place }
import ./footprint { Footprint }

// The copier is at a row and a column of the blit at `index`.
pub type Copier {
  blits: [Blit],
  index: Size = 0,
  row: Size = 0,
  column: Size = 0,

  // A byte that has been read, and will be written in the copier's next slot.
  held: u8? = none,
}

pub fn Copier.new(blits: [Blit]) -> Copier { Copier { blits } }

// Adds the bytes that the copier's next `count` accesses will touch.
pub fn Copier.add_footprint(self, edit footprint: Footprint, count: Size) {
  if count == 0 { return }

  // A held byte is counted as if it hadn't been read yet.
  var left = count + Int(@held is not none), index = @index, row = @row, column = @column
  while left > 0 {
    blit = @blits[index]
    size = min(left.ceil_div(blit.slots_per_byte()), (blit.rows - row) * blit.width - column)
    if size > 0 {
      target = extent(blit.to, blit.width, row, column, size)
      footprint.add_write(:copier, target.0, target.1)
      if blit.from is :memory(place) {
        source = extent(place, blit.width, row, column, size)
        footprint.add_read(:copier, source.0, source.1)
      }
    }

    left -= size * blit.slots_per_byte()
    index += 1
    (row, column) = (0, 0)
  }
}

// Makes the copier's next `count` accesses, with no other unit's in between.
pub fn Copier.advance(edit self, edit memory: [u8], count: Size) {
  var left = count
  while left > 0 {
    blit = @blits[@index]
    if @row == blit.rows or blit.width == 0 {
      @index += 1
      @row = 0
      continue
    }

    left -= @advance_in_row(edit memory, blit, left)
    if @column == blit.width {
      @row += 1
      @column = 0
    }
  }
}

// Makes at least one access and at most `limit`, and returns how many.
inline fn Copier.advance_in_row(edit self, edit memory: [u8], blit: Blit, limit: Size) -> Size {
  to = row_start(blit.to, blit.width, @row) + @column
  match blit.from {
    :fill(byte) => {
      size = min(limit, blit.width - @column)
      memory[to..to + size].fill(byte)
      @column += size
      size
    }
    :memory(place) => {
      if @held.take() is some(byte) {
        memory[to] = byte
        @column += 1
        return 1
      }

      from = row_start(place, blit.width, @row) + @column
      if limit == 1 {
        @held = memory[from]
        return 1
      }

      size = min(limit / 2, blit.width - @column)
      copy_upward(edit memory, from, to, size)
      @column += size
      2 * size
    }
  }
}

// Copies as the hardware does, a byte at a time. If the target starts inside the source, the bytes
// that were just written are read again, where `copy_items` would use the old ones.
inline fn copy_upward(edit memory: [u8], from: Int, to: Int, size: Size) {
  if from < to < from + size {
    for offset in 0..size { memory[to + offset] = memory[from + offset] }
  } else {
    memory.copy_items(from, to, size)
  }
}

// Returns the start and the end of a span that covers `size` bytes of a block, from a given one on.
inline fn extent(place: Place, width: Size, row: Size, column: Size, size: Size) -> (Int, Int) {
  first = row_start(place, width, row)
  if column + size <= width { return (first + column, first + column + size) }
  last = row_start(place, width, row + (column + size - 1) / width)
  (min(first, last), max(first, last) + width)
}

inline fn row_start(place: Place, width: Size, row: Size) -> Int {
  place.address + row * (width + place.gap)
}
