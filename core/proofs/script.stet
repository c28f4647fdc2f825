part of script

pub spec fn is_long(step: Step) -> Bool {
  match step {
    :read(_) | :write(_) =>
      accesses_of(step) >= long_count or (accesses_of(step) > 0 and pause_of(step) > 255)
    :work(slots) => slots > 255
    :wait_until(_) => true
  }
}

// Whether these are all of the long steps from `start` up to `end`, in order.
spec fn are_long(long: [Long], steps: [Step], start: Int, end: Int) -> Bool {
  opaque

  0 <= start <= end <= steps.size
    and (every one in long {
      start <= one.index < end
        and is_long(steps[one.index])
        and is_timing(one.timing, steps[one.index])
    })
    and (every later in 0..long.size {
      every earlier in 0..later { long[earlier].index < long[later].index }
    })
    and every index in start..end {
      if is_long(steps[index]) {
        any one in long { one.index == index }
      }
    }
}

proof fn one_more_step(long: [Long], steps: [Step], start: Int, end: Size, timing: Timing) {
  require are_long(long, steps, start, end), end < steps.size, is_timing(timing, steps[end])
  claim are_long(
    if is_long(steps[end]) { long + [Long { index: end, timing }] } else { long },
    steps,
    start,
    end + 1,
  )
}

proof fn long_steps_join(
  long: [Long],
  later: [Long],
  steps: [Step],
  start: Int,
  middle: Int,
  end: Int,
) {
  require are_long(long, steps, start, middle), are_long(later, steps, middle, end)
  claim are_long(long + later, steps, start, end)
}

proof fn long_steps_between(
  long: [Long],
  steps: [Step],
  start: Int,
  end: Int,
  first: Int,
  last: Int,
) {
  require are_long(long, steps, 0, steps.size),
    0 <= start <= end <= steps.size,
    0 <= first <= last <= long.size
  require every at, one in long {
    (at < first) == (one.index < start) and (at < last) == (one.index < end)
  }

  claim are_long(long[first..last], steps, start, end)
}

proof fn first_step_is_read(long: [Long], steps: [Step], start: Int, end: Int) {
  require are_long(long, steps, start, end), 0 <= start < end <= steps.size
  claim if is_long(steps[start]) {
    long.size > 0
      and is_timing(long[0].timing, steps[start])
      and are_long(long[1..], steps, start + 1, end)
  } else {
    are_long(long, steps, start + 1, end)
  }
}

// Steps that have a brief form needn't be read.
pub proof fn skips_briefs(excerpt: Excerpt, start: Int, end: Int) {
  require excerpt.is_at(start), 0 <= start <= end <= excerpt.briefs.size
  require every index in start..end { excerpt.briefs[index].count != long_count }
  claim excerpt.is_at(end)

  prove every index in excerpt.first + start..excerpt.first + end {
    not is_long(excerpt.steps[index])
  } by {
    prove excerpt.briefs[index - excerpt.first].is_of(excerpt.steps[index])
  }
}
