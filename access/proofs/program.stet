part of program

spec fn is_written(before: [u8], after: [u8], address: Int, bytes: [u8]) -> Bool {
  after.size == before.size and every at, byte in after {
    byte == if address <= at < address + bytes.size { bytes[at - address] } else { before[at] }
  }
}

// A step's accesses can be made all at once.
proof fn step_at_once(before: Contents, steps: [Step], index: Int, offset: Int, count: Int) {
  require 0 <= index < steps.size,
    0 <= offset,
    0 <= count,
    offset + count <= accesses_of(steps[index])
  require if steps[index] is :read(reading) {
    count == 0 or reading.address + offset + count <= before.memory.size
  }

  decreases count

  spec start = served_before(steps, index) + offset
  spec after = before.after_all(step_moves(steps, steps.size), start, start + count)
  claim if count == 0 {
    after == before
  } else {
    after.held == before.held and match steps[index] {
      :read(reading) => after.memory == before.memory
        and after.seen
          == before.seen + before.memory[reading.address + offset..reading.address + offset + count]
      :write(writing) => after.seen == before.seen
        and is_written(
          before.memory,
          after.memory,
          writing.address + offset,
          writing.bytes[offset..offset + count],
        )
      :work(_) | :wait_until(_) | :wait_blit(_) | :flip => false
    }
  }

  if count > 0 {
    step_at_once(before, steps, index, offset, count - 1)
    moves.step_is_in_moves(steps, index, steps.size)
  }
}
