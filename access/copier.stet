// Carries out the copier's reads and writes.
import ../core/plan { Blit }
import ./block { Block, Span }

// What the copier's next few accesses will touch.
pub data Reach { reads: Span = Span {}, writes: Span = Span {} }

// Whether it has the address that one of a blit's bytes goes to, and any that it comes from.
pub spec fn Reach.has(self, blit: Blit, byte: Int) -> Bool {
  @writes.has(Block { place: blit.to, width: blit.width }.address_of(byte))
    and if blit.from is :memory(place) {
      @reads.has(Block { place, width: blit.width }.address_of(byte))
    }
}

// A blit that's under way. The next byte that it writes is at `row` and `column`.
pub type Copier {
  pub readonly blit: read Blit,
  row: Size = 0,
  column: Size = 0,

  // A byte that has been read, and will be written in the copier's next slot.
  held: u8? = none,
}

pub inline fn Copier.new(blit: read Blit) -> Copier { Copier { blit } }

// The number of accesses that it has made.
pub spec fn Copier.made(self) -> Int {
  (@row * @blit.width + @column) * @blit.slots_per_byte() + Int(@held is not none)
}

// Returns the number of accesses that the blit still has to make.
pub inline fn Copier.left(self) -> Size {
  (@blit.rows * @blit.width - @bytes_written()) * @blit.slots_per_byte() - Int(@held is not none)
}

pub inline fn Copier.reach(self, count: Size) -> Reach {
  claim if @blit.width > 0 {
    every access in @made()..@made() + count { result.has(@blit, access / @blit.slots_per_byte()) }
  }

  if count == 0 { return Reach {} }

  // A byte counts as both read and written if either of its accesses is among these.
  start = @bytes_written()
  end = start + (count + Int(@held is not none)).ceil_div(@blit.slots_per_byte())
  reads = match @blit.from {
    :memory(place) => @span(Block { place, width: @blit.width }, start, end)
    :fill(_) => Span {}
  }

  Reach { reads, writes: @span(@target(), start, end) }
}

// Returns the address that the next access writes, or none if it's a read.
pub inline fn Copier.next_write(self) -> Int? {
  if @blit.from is :memory(_) and @held is none { return none }
  @target().row_start(@row) + @column
}

// Makes the next access.
pub inline fn Copier.step(edit self, edit memory: [u8]) {
  byte = match @blit.from {
    :fill(value) => value
    :memory(place) => @held.take() else {
      @held = memory[Block { place, width: @blit.width }.row_start(@row) + @column]
      return
    }
  }

  memory[@target().row_start(@row) + @column] = byte
  @column += 1
  if @column == @blit.width { (@row, @column) = (@row + 1, 0) }
}

// Makes the next `count` accesses, with no other unit's in between.
pub inline fn Copier.advance(edit self, edit memory: [u8], count: Size) {
  if count == 0 { return }
  left = count - Int(@held is not none)
  if @held is not none { @step(edit memory) }
  if @blit.from is :fill(_) {
    @move_bytes(edit memory, left)
  } else {
    @move_bytes(edit memory, left / 2)
    if left % 2 == 1 { @step(edit memory) }
  }
}

// Moves the rest of a row, then whole rows, and then the start of a row.
inline fn Copier.move_bytes(edit self, edit memory: [u8], count: Size) {
  width = @blit.width
  var left = count
  while left > 0 {
    size = min(left, width - @column)
    rows = if size == width { left / width } else { 1 }
    @move_rows(edit memory, size, rows)
    left -= size * rows
    @column += size
    if @column == width { (@row, @column) = (@row + rows, 0) }
  }
}

// Moves `size` bytes of each of some rows, from the current row and column.
inline fn Copier.move_rows(self, edit memory: [u8], size: Size, rows: Size) {
  target = @target()
  to = target.row_start(@row) + @column
  match @blit.from {
    :fill(value) if target.stride() == size => memory[to..to + rows * size].fill(value)
    :fill(value) => for row in 0..rows { memory[to + row * target.stride()..][..size].fill(value) }
    :memory(place) => {
      source = Block { place, width: @blit.width }
      from = source.row_start(@row) + @column
      copy_rows(edit memory, from, source.stride(), to, target.stride(), size, rows)
    }
  }
}

inline fn Copier.target(self) -> Block { Block { place: @blit.to, width: @blit.width } }

inline fn Copier.bytes_written(self) -> Size { @row * @blit.width + @column }

// The usual case of a whole blit needs no division.
inline fn Copier.span(self, block: Block, start: Size, end: Size) -> Span {
  claim if block.width == @blit.width > 0 { result.covers(block, start, end) }

  is_whole = start == 0 and end == @blit.rows * @blit.width
  if is_whole { block.span_of_rows(@blit.rows) } else { block.span_of_bytes(start, end) }
}

// Copies as the hardware does, a byte at a time. If a row's target starts inside its source, the
// bytes that were just written are read again, where `copy_items` would use the old ones. A
// sprite's rows are short, so those are moved as two words that may overlap, which saves a call.
simd fn copy_rows(
  edit memory: [u8],
  first_from: Size,
  from_stride: Int,
  first_to: Size,
  to_stride: Int,
  size: Size,
  rows: Size,
) {
  var from: Int = first_from, to: Int = first_to
  for _ in 0..rows {
    if size < 8 or from < to < from + size {
      for offset in 0..size { memory[to + offset] = memory[from + offset] }
    } else if size <= 16 {
      (head, tail) = (memory.load_le64(from), memory.load_le64(from + size - 8))
      memory.store_le64(to, head)
      memory.store_le64(to + size - 8, tail)
    } else {
      memory.copy_items(from, to, size)
    }

    (from, to) = (from + from_stride, to + to_stride)
  }
}
