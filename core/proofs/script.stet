part of script

pub spec fn is_long(step: Step) -> Bool {
  match step {
    :read(_) | :write(_) =>
      accesses_of(step) >= long_count or (accesses_of(step) > 0 and pause_of(step) > 255)
    :work(slots) => slots > 255
    :wait_until(_) | :wait_blit(_) | :flip => true
  }
}

// Whether these are all of the long steps from `start` up to `end`, in order.
spec fn are_long(long: [Long], steps: [Step], start: Int, end: Int) -> Bool {
  opaque

  0 <= start <= end <= steps.size
    and (every one in long {
      start <= one.index < end
        and is_long(steps[one.index])
        and is_timing(one.timing, steps[one.index])
    })
    and (every later in 0..long.size {
      every earlier in 0..later { long[earlier].index < long[later].index }
    })
    and every index in start..end {
      if is_long(steps[index]) {
        any one in long { one.index == index }
      }
    }
}

// Whether they have each step that waits for a blit, and a flip if there is one.
pub spec fn Waits.cover(self, steps: [Step]) -> Bool {
  every index, step in steps {
    match step {
      :wait_blit(blit) => any wait in @for_blits { wait.step == index and wait.blit == blit }
      :flip => @first_flip is not none
      else => true
    }
  }
}

spec fn Waits.have_all(self, long: [Long]) -> Bool {
  every one in long {
    match one.timing {
      :wait_blit(blit) => any wait in @for_blits { wait.step == one.index and wait.blit == blit }
      :flip => @first_flip is not none
      else => true
    }
  }
}

spec fn Waits.extend(self, earlier: Waits) -> Bool {
  earlier.for_blits.is_prefix_of(@for_blits)
    and (earlier.first_flip is none or @first_flip is not none)
}

// Steps that have a brief form needn't be read.
pub proof fn skips_briefs(excerpt: Excerpt, start: Int, end: Int) {
  require excerpt.is_at(start), 0 <= start <= end <= excerpt.briefs.size
  require every index in start..end { excerpt.briefs[index].count != long_count }
  claim excerpt.is_at(end)
}
