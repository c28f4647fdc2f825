// All that dealing needs to know about the processor's steps. A step takes 48 bytes in a plan, but
// usually 2 here, so a pass over these doesn't have to wait for memory.
part proofs/script

import parallel
import ./plan { Step, prefetch_distance }
import ./rules { accesses_of, pause_of }

pub type Timing = access(Accesses) | work(Size) | wait_until(Size) | wait_blit(Size) | flip
pub data Accesses { count: Size, pause: Size }

// A step with small numbers. It makes `count` accesses, or if that's 0, works for `pause` slots.
pub data Brief { count: u8, pause: u8 }

// This count stands for the next of a script's `long` steps.
pub const long_count = 255

// This many steps fit in a core's own cache.
pub const batch_size = 1 << 14

// The step at `index`, which has no brief form.
type Long { index: Size, timing: Timing }

pub type Script {
  briefs: List<Brief>,
  long: List<Long>,
  pub readonly waits: Waits,
  pub readonly steps: ProofOnly<List<Step>>,
}
  claim @briefs.size == @steps.size and are_briefs(@briefs, @steps, 0)
  claim are_long(@long, @steps, 0, @steps.size) and @waits.cover(@steps)

// The steps that wait for a blit, in order, and the first that waits for a frame.
pub data Waits { for_blits: List<BlitWait> = [], first_flip: Size? = none }
pub data BlitWait { step: Size, blit: Size }

// Some of a script's steps, which are read in order.
pub type Excerpt {
  pub readonly briefs: [Brief],
  long: [Long],

  // The briefs are of these steps from the one at `first`.
  pub readonly steps: ProofOnly<List<Step>>,
  pub readonly first: Size,
}
  claim are_briefs(@briefs, @steps, @first)

// Whether the step at `index` can be read next.
pub spec fn Excerpt.is_at(self, index: Int) -> Bool {
  are_long(@long, @steps, @first + index, @first + @briefs.size)
}

pub spec fn is_timing(timing: Timing, step: Step) -> Bool {
  match timing {
    :access(accesses) =>
      accesses.count == accesses_of(step) > 0 and accesses.pause == pause_of(step)
    :work(slots) => step == :work(slots)
      or (slots == 0 and step is :read(_) | :write(_) and accesses_of(step) == 0)
    :wait_until(slot) => step == :wait_until(slot)
    :wait_blit(blit) => step == :wait_blit(blit)
    :flip => step is :flip
  }
}

// Whether it has the step's timing, or says that the step is long.
pub spec fn Brief.is_of(self, step: Step) -> Bool {
  if @count == long_count { return is_long(step) }
  not is_long(step)
    and is_timing(
      if @count == 0 { :work(@pause) } else { :access(Accesses { count: @count, pause: @pause }) },
      step,
    )
}

// Whether these are the briefs of some steps from the one at `first`.
pub spec fn are_briefs(briefs: [Brief], steps: [Step], first: Size) -> Bool {
  first + briefs.size <= steps.size
    and every index, brief in briefs { brief.is_of(steps[first + index]) }
}

pub fn Script.of(steps: [Step]) -> Script {
  claim identical(result.steps, steps)

  Script.of_batches(steps, (_, _) => ()).0
}

// Also returns what `inspect` makes of each batch of the steps, given the index of its first. That
// saves the caller from fetching them all from memory again.
pub inline fn Script.of_batches<T: Owned>(
  steps: [Step],
  inspect: pure fn(Size, [Step]) -> T,
) -> (Script, List<T>) {
  claim identical(result.0.steps, steps)
  claim result.1.size == max(steps.size.ceil_div(batch_size), 1)
  claim every k, finding in result.1 {
    start = k * batch_size
    identical(finding, inspect(start, steps[start..min(start + batch_size, steps.size)]))
  }

  var briefs = List.filled(steps.size, Brief { count: 0, pause: 0 })
  var waits = Waits {}
  if steps.size <= batch_size {
    long = abbreviate(steps, 0, edit briefs)
    prove identical(steps[0..min(batch_size, steps.size)], steps)
    waits.add(long)
    return (Script { briefs, long, waits, steps: proof_only(steps) }, [inspect(0, steps)])
  }

  bounds = List.filled_by(steps.size.ceil_div(batch_size) + 1, k => min(k * batch_size, steps.size))
  parts = parallel.map_parts(edit briefs, bounds, (k, edit part) => {
    batch = steps[bounds[k]..bounds[k + 1]]
    (abbreviate(steps, bounds[k], edit part), inspect(bounds[k], batch))
  })

  prove every k, part in parts {
    identical(part.1, inspect(bounds[k], steps[bounds[k]..bounds[k + 1]]))
  }

  prove every k, part in parts { are_long(part.0, steps, bounds[k], bounds[k + 1]) }
  spec all_parts = parts
  var long = List<Long>(), findings = List<T>()
  for done, (long_steps, finding) in take parts {
    invariant findings.size == done
      and every k in 0..done { identical(findings[k], all_parts[k].1) }

    invariant are_long(long, steps, 0, bounds[done])
    invariant waits.have_all(long)

    waits.add(long_steps)
    long.append(long_steps)
    findings.push(finding)
  }

  (Script { briefs, long, waits, steps: proof_only(steps) }, findings)
}

pub inline fn Script.size(self) -> Size { @briefs.size }

pub fn Script.excerpt(self, start: Size, end: Size) -> Excerpt {
  claim result.is_at(0) and result.briefs.size == end - start
  claim identical(result.steps, @steps) and result.first == start

  briefs = @briefs[start..end]
  (first_long, end_long) = (@long_before(start), @long_before(end))
  long = @long[first_long..end_long]
  Excerpt { briefs, long, steps: @steps, first: start }
}

// Returns the index of the first `:wait_until` from `start`, and the slot that it waits for.
pub fn Script.next_wait(self, start: Size) -> (Size, Size)? {
  claim if result is some((index, slot)) {
    start <= index < @steps.size and @steps[index] == :wait_until(slot)
  }

  for step in @long[@long_before(start)..] {
    if step.timing is :wait_until(slot) { return (step.index, slot) }
  }

  none
}

// Returns the index of the first `:flip` from `start`.
pub fn Script.next_flip(self, start: Size) -> Size? {
  @long[@long_before(start)..].first_where(step => step.timing is :flip)?.index
}

fn Script.long_before(self, index: Size) -> Size {
  claim result <= @long.size and every at, step in @long { (at < result) == (step.index < index) }

  @long.partition_point(step => step.index < index)
}

// Returns a step's timing, if just the long steps before it have been passed.
pub inline fn Excerpt.read(self, index: Size) -> Timing {
  claim if @is_at(index) { is_timing(result, @steps[@first + index]) }

  brief = @briefs[index]

  if brief.count == 0 { return :work(brief.pause) }
  if brief.count < long_count {
    return :access(Accesses { count: brief.count, pause: brief.pause })
  }

  @long[0].timing
}

// Moves on from the step at `index` to the next.
pub inline fn Excerpt.pass(edit self, index: Size) {
  claim identical(@steps, old @steps) and @first == old @first and @briefs == old @briefs
  claim if (old self).is_at(index) { @is_at(index + 1) }

  if @briefs[index].count == long_count { @long = @long[1..] }
}

fn Waits.add(edit self, long: [Long]) {
  claim @have_all(long) and @extend(old self)

  for step in long {
    if step.timing is :wait_blit(blit) { @for_blits.push(BlitWait { step: step.index, blit }) }
    if step.timing is :flip and @first_flip is none { @first_flip = step.index }
  }
}

// Fills in the briefs of the steps from the one at `first`, and returns those that have no brief
// form.
fn abbreviate(steps: [Step], first: Size, edit briefs: [Brief]) -> List<Long> {
  claim briefs.size == old briefs.size and are_briefs(briefs, steps, first)
  claim are_long(result, steps, first, first + briefs.size)

  batch = steps[first..first + briefs.size]
  var long = List<Long>()
  for index, step in batch {
    batch.prefetch(index + prefetch_distance)
    timing = timing_of(step)
    briefs[index] = brief_of(timing) else {
      long.push(Long { index: first + index, timing })
      Brief { count: long_count, pause: 0 }
    }
  }

  long
}

inline fn timing_of(step: Step) -> Timing {
  claim is_timing(result, step)

  match step {
    :read(reading) => timing_of_accesses(reading.size, reading.pause)
    :write(writing) => timing_of_accesses(writing.bytes.size, writing.pause)
    :work(slots) => :work(slots)
    :wait_until(slot) => :wait_until(slot)
    :wait_blit(blit) => :wait_blit(blit)
    :flip => :flip
  }
}

inline fn timing_of_accesses(count: Size, pause: Size) -> Timing {
  if count == 0 { :work(0) } else { :access(Accesses { count, pause }) }
}

inline fn brief_of(timing: Timing) -> Brief? {
  match timing {
    :access(accesses) if accesses.count < long_count => Brief {
      count: u8(accesses.count),
      pause: try u8.of(accesses.pause),
    }
    :work(slots) => Brief { count: 0, pause: try u8.of(slots) }
    :access(_) | :wait_until(_) | :wait_blit(_) | :flip => none
  }
}
