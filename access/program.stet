// Carries out the processor's reads and writes.
part proofs/program

import ../core/plan { Step }
import ../core/rules { accesses_of, served_before }
import ./block { Span }
import ./footprint { Access }
import ./moves { Contents, step_moves }
import ./survey { access_of }

// A read of up to this many bytes copies this many, which is quicker than finding out how few.
const short_read = 16

// The processor has made `offset` accesses of the step at `index`. It has read the first `filled`
// bytes of `stream`.
pub type Program {
  pub readonly steps: [Step],
  pub readonly index: Size = 0,
  pub readonly offset: Size = 0,
  stream: List<u8>,
  filled: Size = 0,
}
  claim @filled <= @stream.size

// The number of accesses that it has made.
pub spec fn Program.served(self) -> Int { served_before(@steps, @index) + @offset }

pub spec fn Program.seen(self) -> [u8] { @stream[..@filled] }

// Whether a program and the memory are as its accesses since an earlier state would leave them, if
// those were made one at a time.
pub spec fn has_made(
  program: Program,
  memory: [u8],
  earlier: Program,
  earlier_memory: [u8],
) -> Bool {
  (steps, before) = (earlier.steps, Contents { memory: earlier_memory, seen: earlier.seen() })
  identical(program.steps, steps)
    and earlier.served() <= program.served()
    and Contents { memory, seen: program.seen() }
      == before.after_all(step_moves(steps, steps.size), earlier.served(), program.served())
}

pub fn Program.new(steps: [Step], most_bytes_read: Size) -> Program {
  claim identical(result.steps, steps)
    and result.index == 0
    and result.offset == 0
    and result.seen().is_empty()

  Program { steps, stream: List.filled(most_bytes_read + short_read, 0) }
}

// Takes whole steps before the one at `end`, and stops at any for which `must_wait` is true.
internal inline fn Program.run_ahead(
  edit self,
  edit memory: [u8],
  end: Size,
  must_wait: fn(Access, Span) -> Bool,
) {
  proved require @offset == 0 and @index <= end
  claim has_made(self, memory, old self, old memory)
    and @offset == 0
    and old @index <= @index <= end <= @steps.size
  claim every step in @steps[old @index..@index] {
    if access_of(step) is some((access, span)) { not must_wait(access, span) }
  }

  claim @index == end
    or (access_of(@steps[@index]) is some((access, span)) and must_wait(access, span))

  spec (all, start) = (step_moves(@steps, @steps.size), @served())
  spec before = Contents { memory, seen: @seen() }
  proof unfold before.after_all(all, start, start)
  steps = @steps[..end]
  edit stream = @stream[..]
  var index = @index, filled = @filled
  while index < steps.size {
    invariant old @index <= index <= end
      and filled <= stream.size
      and start <= served_before(old @steps, index)
    invariant Contents { memory, seen: stream[..filled] }
      == before.after_all(all, start, served_before(old @steps, index))
    invariant every step in steps[old @index..index] {
      if access_of(step) is some((access, span)) { not must_wait(access, span) }
    }

    spec earlier = Contents { memory, seen: stream[..filled] }
    steps.prefetch(index + plan.prefetch_distance)
    step = steps[index]
    if access_of(step) is some((access, span)) and must_wait(access, span) { break }
    match step {
      :read(reading) => {
        read_into(edit stream, filled, memory, reading.address, reading.size)
        filled += reading.size
      }
      :write(writing) => write(edit memory, writing.address, writing.bytes)
      :work(_) | :wait_until(_) | :wait_blit(_) | :flip => {}
    }

    proof step_at_once(earlier, old @steps, index, 0, accesses_of(step))
    proof moves.moves_join(
      before,
      all,
      start,
      served_before(old @steps, index),
      served_before(old @steps, index + 1),
    )
    index += 1
  }

  (@index, @filled) = (index, filled)
}

// Returns what the current step's next `count` accesses are.
pub inline fn Program.reach(self, count: Size) -> (Access, Span) {
  claim if count == 0 { result.0 is :reading and result.1 == Span {} }
  claim every access in @offset..@offset + count {
    move = moves.step_move(@steps[@index], access)
    result.1.has(move.address())
      and move.writes() == (result.0 is :writing)
      and move is :read(_) | :write(_, _)
  }

  if count == 0 { return (:reading, Span {}) }
  (access, span) = access_of(@steps[@index]) else panic("a step that gets a slot uses memory")
  (access, Span { start: span.start + @offset, end: span.start + @offset + count })
}

// Returns the address that the next access writes, or none if it's a read.
pub inline fn Program.next_write(self) -> Int? {
  spec move = moves.step_move(@steps[@index], @offset)
  claim result == if move.writes() { some(move.address()) } else { none }

  if @steps[@index] is :write(writing) { writing.address + @offset } else { none }
}

// Makes the current step's next `count` accesses, with no other unit's in between.
internal inline fn Program.advance(edit self, edit memory: [u8], count: Size) {
  proved require count == 0
    or (@steps.get(@index) is some(step) and @offset + count <= accesses_of(step))
  claim has_made(self, memory, old self, old memory)
    and @index == old @index
    and @offset == old @offset + count

  spec before = Contents { memory, seen: @seen() }
  if count == 0 { return }
  match @steps[@index] {
    :read(reading) => {
      read_into(edit @stream, @filled, memory, reading.address + @offset, count)
      @filled += count
    }
    :write(writing) =>
      write(edit memory, writing.address + @offset, writing.bytes[@offset..@offset + count])
    :work(_) | :wait_until(_) | :wait_blit(_) | :flip =>
      panic("a step that gets a slot uses memory")
  }

  proof step_at_once(before, @steps, @index, @offset, count)
  @offset += count
}

pub inline fn Program.start_next_step(edit self) { (@index, @offset) = (@index + 1, 0) }

// Returns the bytes that the processor has read.
pub fn Program.into_stream(take self) -> List<u8> {
  claim result == @seen()

  @stream.truncate(@filled)
  take @stream
}

inline fn read_into(edit stream: [u8], at: Size, memory: [u8], address: Size, size: Size) {
  proved require at <= stream.size
  claim stream.size == old stream.size
    and at + size <= stream.size
    and (size == 0 or address + size <= memory.size)
  claim stream[..at + size]
    == if size == 0 {
      (old stream)[..at]
    } else {
      (old stream)[..at] + memory[address..address + size]
    }

  if size <= short_read and address + short_read <= memory.size {
    stream[at..at + short_read].copy_from(memory[address..address + short_read])
  } else if size > 0 {
    stream[at..at + size].copy_from(memory[address..address + size])
  }
}

// One byte and two take the same path, as a branch between them would be hard to predict.
inline fn write(edit memory: [u8], address: Size, bytes: [u8]) {
  claim is_written(old memory, memory, address, bytes)

  if 1 <= bytes.size <= 2 {
    memory[address] = bytes[0]
    memory[address + bytes.size - 1] = bytes[bytes.size - 1]
  } else if bytes.size > 0 {
    memory[address..address + bytes.size].copy_from(bytes)
  }
}
