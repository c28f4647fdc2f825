// Carries out the processor's reads and writes.
import ../core/plan { Step }
import ./block { Span }
import ./footprint { Access }
import ./survey { access_of }

// A read of up to this many bytes copies this many, which is quicker than finding out how few.
const short_read = 16

// The processor has made `offset` accesses of the step at `index`. It has read the first `filled`
// bytes of `stream`.
pub type Program {
  steps: [Step],
  pub readonly index: Size = 0,
  offset: Size = 0,
  stream: List<u8>,
  filled: Size = 0,
}

pub fn Program.new(steps: [Step], most_bytes_read: Size) -> Program {
  Program { steps, stream: List.filled(most_bytes_read + short_read, 0) }
}

// Takes whole steps before the one at `end`, and stops at any for which `must_wait` is true.
pub inline fn Program.run_ahead(
  edit self,
  edit memory: [u8],
  end: Size,
  must_wait: fn(Access, Span) -> Bool,
) {
  steps = @steps[..end]
  edit stream = @stream[..]
  var index = @index, filled = @filled
  while index < steps.size {
    steps.prefetch(index + plan.prefetch_distance)
    step = steps[index]
    if access_of(step) is some((access, span)) and must_wait(access, span) { break }
    match step {
      :read(run) => {
        read_into(edit stream, filled, memory, run.address, run.size)
        filled += run.size
      }
      :write(run) => write(edit memory, run.address, run.bytes)
      :work(_) | :wait_until(_) => {}
    }

    index += 1
  }

  (@index, @filled) = (index, filled)
}

// Returns what the current step's next `count` accesses are.
pub inline fn Program.reach(self, count: Size) -> (Access, Span) {
  if count == 0 { return (:reading, Span {}) }
  (access, span) = access_of(@steps[@index]) else panic("a step that gets a slot uses memory")
  (access, Span { start: span.start + @offset, end: span.start + @offset + count })
}

// Makes the current step's next `count` accesses, with no other unit's in between.
pub inline fn Program.advance(edit self, edit memory: [u8], count: Size) {
  if count == 0 { return }
  match @steps[@index] {
    :read(run) => {
      read_into(edit @stream, @filled, memory, run.address + @offset, count)
      @filled += count
    }
    :write(run) => write(edit memory, run.address + @offset, run.bytes[@offset..@offset + count])
    :work(_) | :wait_until(_) => panic("a step that gets a slot uses memory")
  }

  @offset += count
}

pub inline fn Program.start_next_step(edit self) { (@index, @offset) = (@index + 1, 0) }

// Returns the bytes that the processor has read.
pub fn Program.into_stream(take self) -> List<u8> {
  @stream.truncate(@filled)
  take @stream
}

inline fn read_into(edit stream: [u8], at: Size, memory: [u8], address: Size, size: Size) {
  if size <= short_read and address + short_read <= memory.size {
    stream[at..at + short_read].copy_from(memory[address..address + short_read])
  } else if size > 0 {
    stream[at..at + size].copy_from(memory[address..address + size])
  }
}

// One byte and two take the same path, as a branch between them would be hard to predict.
inline fn write(edit memory: [u8], address: Size, bytes: [u8]) {
  if 1 <= bytes.size <= 2 {
    memory[address] = bytes[0]
    memory[address + bytes.size - 1] = bytes[bytes.size - 1]
  } else if bytes.size > 0 {
    memory[address..address + bytes.size].copy_from(bytes)
  }
}
