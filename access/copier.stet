// Carries out the copier's reads and writes.
part proofs/copier

import ../core/plan { Blit }
import ../core/rules { slots_of }
import ./block { Block, Span }
import ./moves { Contents, Move, blit_move, byte_in, put }

// What the copier's next few accesses will touch.
pub data Reach { reads: Span = Span {}, writes: Span = Span {} }

// Whether it has the address that one of a blit's bytes goes to, and any that it comes from.
pub spec fn Reach.has(self, blit: Blit, byte: Int) -> Bool {
  @writes.has(Block { place: blit.to, width: blit.width }.address_of(byte))
    and if blit.from is :memory(place) {
      @reads.has(Block { place, width: blit.width }.address_of(byte))
    }
}

// A blit that's under way. The next byte that it writes is at `row` and `column`.
pub type Copier {
  pub readonly blit: read Blit,
  row: Size = 0,
  column: Size = 0,

  // A byte that has been read, and will be written in the copier's next slot.
  pub readonly held: u8? = none,
}
  claim @column < max(@blit.width, 1) and (@held is none or @blit.from is :memory(_))

pub inline fn Copier.new(blit: read Blit) -> Copier {
  claim identical(result.blit, blit) and result.made() == 0 and result.held is none

  Copier { blit }
}

// The number of accesses that it has made.
pub spec fn Copier.made(self) -> Int {
  (@row * @blit.width + @column) * @blit.slots_per_byte() + Int(@held is not none)
}

// Whether a copier and the memory are as `count` more of its accesses would leave them, if those
// were made one at a time.
pub spec fn has_made(
  copier: Copier,
  memory: [u8],
  earlier: Copier,
  earlier_memory: [u8],
  count: Int,
) -> Bool {
  before = Contents { memory: earlier_memory, held: earlier.held }
  identical(copier.blit, earlier.blit)
    and copier.made() == earlier.made() + count
    and Contents { memory, held: copier.held }
      == before.after_all(moves_of(copier.blit), earlier.made(), copier.made())
}

// Returns the number of accesses that the blit still has to make.
pub inline fn Copier.left(self) -> Size {
  claim result == slots_of(@blit) - @made()

  (@blit.rows * @blit.width - @bytes_written()) * @blit.slots_per_byte() - Int(@held is not none)
}

pub inline fn Copier.reach(self, count: Size) -> Reach {
  claim if @blit.width > 0 {
    every access in @made()..@made() + count { result.has(@blit, access / @blit.slots_per_byte()) }
  }

  if count == 0 { return Reach {} }

  // A byte counts as both read and written if either of its accesses is among these.
  start = @bytes_written()
  end = start + (count + Int(@held is not none)).ceil_div(@blit.slots_per_byte())
  reads = match @blit.from {
    :memory(place) => @span(Block { place, width: @blit.width }, start, end)
    :fill(_) => Span {}
  }

  Reach { reads, writes: @span(@target(), start, end) }
}

// Returns the address that the next access writes, or none if it's a read.
pub inline fn Copier.next_write(self) -> Int? {
  spec move = blit_move(@blit, @made())
  claim if @made() < slots_of(@blit) {
    result == if move.writes() { some(move.address()) } else { none }
  }

  proof if @blit.width > 0 { block.address_in_row(@target(), @row, @column) }
  if @blit.from is :memory(_) and @held is none { return none }
  @target().row_start(@row) + @column
}

// Makes the next access.
internal inline fn Copier.step(edit self, edit memory: [u8]) {
  proved require @made() < slots_of(@blit)
  claim has_made(self, memory, old self, old memory, 1)

  proof next_move(self, memory)
  byte = match @blit.from {
    :fill(value) => value
    :memory(place) => @held.take() else {
      @held = memory[Block { place, width: @blit.width }.row_start(@row) + @column]
      return
    }
  }

  memory[@target().row_start(@row) + @column] = byte
  @column += 1
  if @column == @blit.width { (@row, @column) = (@row + 1, 0) }
}

// Makes the next `count` accesses, with no other unit's in between.
internal inline fn Copier.advance(edit self, edit memory: [u8], count: Size) {
  proved require @made() + count <= slots_of(@blit)
  claim has_made(self, memory, old self, old memory, count)

  if count == 0 { return }
  left = count - Int(@held is not none)
  if @held is not none { @step(edit memory) }
  spec (first, first_memory) = (self, memory)
  @move_bytes(edit memory, if @blit.from is :fill(_) { left } else { left / 2 })
  proof made_in_turn(old self, old memory, first, first_memory, self, memory)
  spec (second, second_memory) = (self, memory)
  if @blit.from is :memory(_) and left % 2 == 1 {
    @step(edit memory)
    proof made_in_turn(old self, old memory, second, second_memory, self, memory)
  }
}

// Moves the rest of a row, then whole rows, and then the start of a row.
inline fn Copier.move_bytes(edit self, edit memory: [u8], count: Size) {
  proved require @held is none and @made() + count * @blit.slots_per_byte() <= slots_of(@blit)
  claim has_made(self, memory, old self, old memory, count * @blit.slots_per_byte())
    and @held is none

  spec start = @row * @blit.width + @column
  width = @blit.width
  var left = count
  while left > 0 {
    invariant identical(@blit, old @blit) and @held is none and @column < max(width, 1)
    invariant 0 <= left <= count and @row * width + @column == start + count - left
    invariant memory == moved(@blit, old memory, start, start + count - left)

    size = min(left, width - @column)
    rows = if size == width { left / width } else { 1 }
    @move_rows(edit memory, size, rows)
    proof moved_in_turn(
      @blit,
      old memory,
      start,
      start + count - left,
      start + count - left + size * rows,
    )
    left -= size * rows
    @column += size
    if @column == width { (@row, @column) = (@row + rows, 0) }
  }

  proof moved_by_accesses(@blit, old memory, start, start + count)
}

// Moves `size` bytes of each of some rows, from the current row and column.
inline fn Copier.move_rows(self, edit memory: [u8], size: Size, rows: Size) {
  spec start = @row * @blit.width + @column
  proved require size > 0 and @column + size <= @blit.width and (rows == 1 or size == @blit.width)
  claim memory == moved(@blit, old memory, start, start + size * rows)

  target = @target()
  to = target.row_start(@row) + @column
  spec sweep = sweep_of(@blit, @row, @column, size)
  proof rows_are_moved(@blit, memory, @row, @column, size, rows)
  match @blit.from {
    :fill(value) if target.stride() == size => {
      memory[to..to + rows * size].fill(value)
      proof rows_join_up(sweep, old memory, rows)
      proof row_at_once(old memory, value, 0, to, rows * size)
    }
    :fill(value) => for row in 0..rows {
      invariant memory == sweep.after(old memory, row)

      spec earlier = memory
      memory[to + row * target.stride()..][..size].fill(value)
      proof row_at_once(earlier, value, 0, to + row * target.stride(), size)
    }
    :memory(place) => {
      source = Block { place, width: @blit.width }
      from = source.row_start(@row) + @column
      copy_rows(edit memory, from, source.stride(), to, target.stride(), size, rows)
    }
  }
}

inline fn Copier.target(self) -> Block { Block { place: @blit.to, width: @blit.width } }

inline fn Copier.bytes_written(self) -> Size { @row * @blit.width + @column }

// The usual case of a whole blit needs no division.
inline fn Copier.span(self, block: Block, start: Size, end: Size) -> Span {
  claim if block.width == @blit.width > 0 { result.covers(block, start, end) }

  is_whole = start == 0 and end == @blit.rows * @blit.width
  if is_whole { block.span_of_rows(@blit.rows) } else { block.span_of_bytes(start, end) }
}

// Copies as the hardware does, a byte at a time. If a row's target starts inside its source, the
// bytes that were just written are read again, where `copy_items` would use the old ones. A
// sprite's rows are short, so those are moved as two words that may overlap, which saves a call.
simd fn copy_rows(
  edit memory: [u8],
  first_from: Size,
  from_stride: Int,
  first_to: Size,
  to_stride: Int,
  size: Size,
  rows: Size,
) {
  spec sweep = Sweep { fill: none, from: first_from, from_stride, to: first_to, to_stride, size }
  claim memory == sweep.after(old memory, rows)

  var from: Int = first_from, to: Int = first_to
  for row in 0..rows {
    invariant from == first_from + row * from_stride and to == first_to + row * to_stride

    copy_row(edit memory, from, to, size)
    (from, to) = (from + from_stride, to + to_stride)
  }
}

inline fn copy_row(edit memory: [u8], from: Int, to: Int, size: Size) {
  claim memory == after_row(old memory, none, from, to, size)

  if size < 8 or from < to < from + size {
    for offset in 0..size { memory[to + offset] = memory[from + offset] }

    return
  }

  if size <= 16 {
    (head, tail) = (memory.load_le64(from), memory.load_le64(from + size - 8))
    memory.store_le64(to, head)
    memory.store_le64(to + size - 8, tail)
  } else {
    memory.copy_items(from, to, size)
  }

  proof row_at_once(old memory, none, from, to, size)
}
