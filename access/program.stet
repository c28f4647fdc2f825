// Carries out the processor's reads and writes.
import ../core/plan { Step }
import ./footprint { Footprint }

// The processor has made `offset` accesses of the step at `index`.
pub type Program { steps: [Step], index: Size = 0, offset: Size = 0, bytes_read: List<u8> = [] }

pub fn Program.new(steps: [Step]) -> Program { Program { steps } }

// Adds the bytes that the processor's next `count` accesses will touch.
pub fn Program.add_footprint(self, edit footprint: Footprint, count: Size) {
  var left = count, index = @index, start = @offset
  while left > 0 {
    step = @steps[index]
    end = min(start + left, accesses(step))
    if start < end {
      match step {
        :read(run) => footprint.add_read(:processor, run.address + start, run.address + end)
        :write(run) => footprint.add_write(:processor, run.address + start, run.address + end)
        :work(_) | :wait_until(_) => {}
      }
    }

    left -= end - start
    index += 1
    start = 0
  }
}

// Makes the processor's next `count` accesses, with no other unit's in between.
pub fn Program.advance(edit self, edit memory: [u8], count: Size) {
  var left = count
  while left > 0 {
    step = @steps[@index]
    start = @offset
    end = min(start + left, accesses(step))
    if start == end {
      @index += 1
      @offset = 0
      continue
    }

    match step {
      :read(run) => @bytes_read.extend(memory[run.address + start..run.address + end])
      :write(run) => memory[run.address + start..run.address + end].copy_from(run.bytes[start..end])
      :work(_) | :wait_until(_) => {}
    }

    @offset = end
    left -= end - start
  }
}

// Removes and returns the bytes that the processor has read.
pub fn Program.take_bytes(edit self) -> List<u8> { replace(edit @bytes_read, []) }

inline fn accesses(step: Step) -> Size {
  match step {
    :read(run) => run.size
    :write(run) => run.bytes.size
    :work(_) | :wait_until(_) => 0
  }
}
