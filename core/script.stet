// All that dealing needs to know about the processor's steps. A step takes 48 bytes in a plan, but
// usually 2 here, so a pass over these doesn't have to wait for memory.
import parallel
import ./plan { Step, prefetch_distance }

pub type Timing = access(Accesses) | work(Size) | wait_until(Size)
pub data Accesses { count: Size, pause: Size }

// A step with small numbers. It makes `count` accesses, or if that's 0, works for `pause` slots.
pub data Brief { count: u8, pause: u8 }

// This count stands for the next of a script's `long` steps.
const long_count = 255

// This many steps fit in a core's own cache.
pub const batch_size = 1 << 14

// The step at `index`, which has no brief form.
type Long { index: Size, timing: Timing }

pub type Script { briefs: List<Brief>, long: List<Long> }

// Some of a script's steps, which are read in order.
pub type Excerpt { pub readonly briefs: [Brief], long: [Long] }

pub fn Script.of(steps: [Step]) -> Script { Script.of_batches(steps, (_, _) => ()).0 }

// Also returns what `inspect` makes of each batch of the steps, given the index of its first. That
// saves the caller from fetching them all from memory again.
pub inline fn Script.of_batches<T: Owned>(
  steps: [Step],
  inspect: pure fn(Size, [Step]) -> T,
) -> (Script, List<T>) {
  claim result.1.size == max(steps.size.ceil_div(batch_size), 1)
  claim every k, finding in result.1 {
    start = k * batch_size
    identical(finding, inspect(start, steps[start..min(start + batch_size, steps.size)]))
  }

  var briefs = List.filled(steps.size, Brief { count: 0, pause: 0 })
  if steps.size <= batch_size {
    long = abbreviate(0, steps, edit briefs)
    prove identical(steps[0..min(batch_size, steps.size)], steps)
    return (Script { briefs, long }, [inspect(0, steps)])
  }

  bounds = List.filled_by(steps.size.ceil_div(batch_size) + 1, k => min(k * batch_size, steps.size))
  parts = parallel.map_parts(edit briefs, bounds, (k, edit part) => {
    batch = steps[bounds[k]..bounds[k + 1]]
    (abbreviate(bounds[k], batch, edit part), inspect(bounds[k], batch))
  })

  prove every k in 0..parts.size {
    bounds[k] == k * batch_size and bounds[k + 1] == min(k * batch_size + batch_size, steps.size)
  }

  prove every k, part in parts {
    identical(part.1, inspect(bounds[k], steps[bounds[k]..bounds[k + 1]]))
  }

  spec all_parts = parts
  var long = List<Long>(), findings = List<T>()
  for done, (long_steps, finding) in take parts {
    invariant findings.size == done
      and every k in 0..done { identical(findings[k], all_parts[k].1) }

    long.append(long_steps)
    findings.push(finding)
  }

  (Script { briefs, long }, findings)
}

pub inline fn Script.size(self) -> Size { @briefs.size }

pub fn Script.excerpt(self, start: Size, end: Size) -> Excerpt {
  Excerpt { briefs: @briefs[start..end], long: @long[@long_before(start)..@long_before(end)] }
}

// Returns the index of the first `:wait_until` from `start`, and the slot that it waits for.
pub fn Script.next_wait(self, start: Size) -> (Size, Size)? {
  for step in @long[@long_before(start)..] {
    if step.timing is :wait_until(slot) { return (step.index, slot) }
  }

  none
}

fn Script.long_before(self, index: Size) -> Size {
  @long.partition_point(step => step.index < index)
}

// Returns a step's timing. Each long step has to be read once, and in order.
pub inline fn Excerpt.read(edit self, index: Size) -> Timing {
  brief = @briefs[index]
  if brief.count == 0 { return :work(brief.pause) }
  if brief.count < long_count {
    return :access(Accesses { count: brief.count, pause: brief.pause })
  }

  timing = @long[0].timing
  @long = @long[1..]
  timing
}

// Returns the steps that have no brief form. `first` is the index of the first step.
fn abbreviate(first: Size, steps: [Step], edit briefs: [Brief]) -> List<Long> {
  require briefs.size == steps.size

  var long = List<Long>()
  for index, step in steps {
    steps.prefetch(index + prefetch_distance)
    timing = timing_of(step)
    briefs[index] = brief_of(timing) else {
      long.push(Long { index: first + index, timing })
      Brief { count: long_count, pause: 0 }
    }
  }

  long
}

inline fn timing_of(step: Step) -> Timing {
  match step {
    :read(run) => timing_of_accesses(run.size, run.pause)
    :write(run) => timing_of_accesses(run.bytes.size, run.pause)
    :work(slots) => :work(slots)
    :wait_until(slot) => :wait_until(slot)
  }
}

inline fn timing_of_accesses(count: Size, pause: Size) -> Timing {
  if count == 0 { :work(0) } else { :access(Accesses { count, pause }) }
}

inline fn brief_of(timing: Timing) -> Brief? {
  match timing {
    :access(run) if run.count < long_count => Brief {
      count: u8(run.count),
      pause: try u8.of(run.pause),
    }
    :work(slots) => Brief { count: 0, pause: try u8.of(slots) }
    :access(_) | :wait_until(_) => none
  }
}
