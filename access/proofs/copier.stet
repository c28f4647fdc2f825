part of copier

pub spec fn moves_of(blit: Blit) -> [Move] {
  opaque

  claim result.size == slots_of(blit)
    and every access, move in result { move == blit_move(blit, access) }

  range_list(0, slots_of(blit)).map(access => blit_move(blit, access))
}

proof fn next_move(copier: Copier, memory: [u8]) {
  spec (blit, made, before) = (copier.blit, copier.made(), Contents { memory, held: copier.held })

  require made < slots_of(blit)

  spec to = blit.to.address + copier.row * (blit.width + blit.to.gap) + copier.column
  claim blit.width > 0
    and before.after_all(moves_of(blit), made, made + 1) == before.after(match blit.from {
      :fill(byte) => Move.write(to, byte)
      :memory(place) if copier.held is none =>
        Move.load(place.address + copier.row * (blit.width + place.gap) + copier.column)
      :memory(_) => Move.store(to)
    })

  block.address_in_row(copier.target(), copier.row, copier.column)
}

proof fn made_in_turn(
  first: Copier,
  first_memory: [u8],
  second: Copier,
  second_memory: [u8],
  third: Copier,
  third_memory: [u8],
) {
  require first.made() <= second.made() <= third.made()
  require has_made(second, second_memory, first, first_memory, second.made() - first.made())
  require has_made(third, third_memory, second, second_memory, third.made() - second.made())
  claim has_made(third, third_memory, first, first_memory, third.made() - first.made())

  moves.moves_join(
    Contents { memory: first_memory, held: first.held },
    moves_of(first.blit),
    first.made(),
    second.made(),
    third.made(),
  )
}

// The memory after a blit's bytes from `start` up to `end` are moved.
spec fn moved(blit: Blit, memory: [u8], start: Int, end: Int) -> [u8] {
  decreases end - start

  if end <= start { return memory }
  earlier = moved(blit, memory, start, end - 1)
  byte = match blit.from {
    :fill(value) => value
    :memory(place) => byte_in(earlier, Block { place, width: blit.width }.address_of(end - 1))
  }

  put(earlier, Block { place: blit.to, width: blit.width }.address_of(end - 1), byte)
}

proof fn moved_in_turn(blit: Blit, memory: [u8], start: Int, middle: Int, end: Int) {
  require start <= middle <= end
  decreases end - middle
  claim moved(blit, moved(blit, memory, start, middle), middle, end)
    == moved(blit, memory, start, end)

  if end > middle { moved_in_turn(blit, memory, start, middle, end - 1) }
}

proof fn moved_by_accesses(blit: Blit, memory: [u8], start: Int, end: Int) {
  spec first = if blit.from is :fill(_) { start } else { 2 * start }
  spec last = if blit.from is :fill(_) { end } else { 2 * end }

  require 0 <= start <= end, last <= slots_of(blit)
  decreases end - start

  claim Contents { memory }.after_all(moves_of(blit), first, last)
    == Contents { memory: moved(blit, memory, start, end) }

  if end > start { moved_by_accesses(blit, memory, start, end - 1) }
}

// The memory after `size` bytes in a row are filled, or are copied one at a time.
spec fn after_row(memory: [u8], fill: u8?, from: Int, to: Int, size: Int) -> [u8] {
  claim result.size == memory.size

  if size <= 0 { return memory }
  earlier = after_row(memory, fill, from, to, size - 1)
  put(earlier, to + size - 1, fill else byte_in(earlier, from + size - 1))
}

// Evenly spaced rows of bytes.
spec data Sweep { fill: u8?, from: Int, from_stride: Int, to: Int, to_stride: Int, size: Int }

spec fn Sweep.after(self, memory: [u8], rows: Int) -> [u8] {
  claim result.size == memory.size

  if rows <= 0 { return memory }
  after_row(
    @after(memory, rows - 1),
    @fill,
    @from + (rows - 1) * @from_stride,
    @to + (rows - 1) * @to_stride,
    @size,
  )
}

spec fn sweep_of(blit: Blit, row: Int, column: Int, size: Int) -> Sweep {
  to_stride = blit.width + blit.to.gap
  to = blit.to.address + row * to_stride + column
  match blit.from {
    :fill(byte) => Sweep { fill: byte, from: 0, from_stride: 0, to, to_stride, size }
    :memory(place) => {
      from_stride = blit.width + place.gap
      Sweep {
        fill: none,
        from: place.address + row * from_stride + column,
        from_stride,
        to,
        to_stride,
        size,
      }
    }
  }
}

// A row that never reads what it has written can be moved all at once.
proof fn row_at_once(memory: [u8], fill: u8?, from: Int, to: Int, size: Int) {
  require size >= 0, fill is not none or not (from < to < from + size)
  claim every address, byte in after_row(memory, fill, from, to, size) {
    byte
      == if to <= address < to + size {
        fill else byte_in(memory, address - to + from)
      } else {
        memory[address]
      }
  }

  if size > 0 { row_at_once(memory, fill, from, to, size - 1) }
}

proof fn rows_join_up(sweep: Sweep, memory: [u8], rows: Int) {
  require sweep.fill is not none,
    sweep.to_stride == sweep.size >= 0,
    sweep.from == 0,
    sweep.from_stride == 0,
    rows >= 0
  claim sweep.after(memory, rows) == after_row(memory, sweep.fill, 0, sweep.to, rows * sweep.size)

  if rows > 0 {
    rows_join_up(sweep, memory, rows - 1)
    earlier = (rows - 1) * sweep.size
    row_at_once(memory, sweep.fill, 0, sweep.to, earlier)
  }
}

proof fn row_is_moved(blit: Blit, memory: [u8], row: Int, column: Int, size: Int) {
  require row >= 0, column >= 0, 0 <= size <= blit.width - column
  decreases size

  spec (sweep, start) = (sweep_of(blit, row, column, size), row * blit.width + column)
  claim after_row(memory, sweep.fill, sweep.from, sweep.to, size)
    == moved(blit, memory, start, start + size)

  if size > 0 { row_is_moved(blit, memory, row, column, size - 1) }
}

proof fn rows_are_moved(blit: Blit, memory: [u8], row: Int, column: Int, size: Int, rows: Int) {
  require row >= 0,
    column >= 0,
    0 <= size <= blit.width - column,
    rows >= 0,
    rows <= 1 or size == blit.width
  decreases rows

  spec start = row * blit.width + column
  claim sweep_of(blit, row, column, size).after(memory, rows)
    == moved(blit, memory, start, start + size * rows)

  if rows > 0 {
    middle = start + size * (rows - 1)
    prove middle == (row + rows - 1) * blit.width + column
    rows_are_moved(blit, memory, row, column, size, rows - 1)
    row_is_moved(blit, moved(blit, memory, start, middle), row + rows - 1, column, size)
    moved_in_turn(blit, memory, start, middle, middle + size)
  }
}

// A blit's moves do the same among all of the copier's, whatever the processor has read.
pub proof fn moves_in_place(
  contents: Contents,
  blit: Blit,
  all: [Move],
  first: Int,
  start: Int,
  end: Int,
) {
  require moves.has_blit(all, first, blit), 0 <= start <= end <= slots_of(blit)
  decreases end - start

  spec alone = Contents { ..contents, seen: [] }
  claim contents.after_all(all, first + start, first + end)
    == Contents { ..alone.after_all(moves_of(blit), start, end), seen: contents.seen }

  if end > start { moves_in_place(contents, blit, all, first, start, end - 1) }
}

// A copier holds no byte at the end of its blit.
pub proof fn holds_nothing_at_end(copier: Copier) {
  require copier.made() == slots_of(copier.blit)
  claim copier.held is none
}
