// All that dealing needs to know about the processor's steps. A step takes 48 bytes in a plan, but
// usually 2 here, so a pass over these doesn't have to wait for memory.
import ./plan { Step, prefetch_distance }

pub type Timing = access(Accesses) | work(Size) | wait_until(Size)
pub data Accesses { count: Size, pause: Size }

// A step with small numbers. It makes `count` accesses, or if that's 0, works for `pause` slots.
pub data Brief { count: u8, pause: u8 }

// This count stands for the next of a script's `long` steps.
const long_count = 255

pub type Script { pub readonly briefs: List<Brief>, long: List<Timing> }

pub fn Script.of(steps: [Step]) -> Script {
  var briefs = List.filled(steps.size, Brief { count: 0, pause: 0 })
  long = abbreviate(steps, edit briefs)
  Script { briefs, long }
}

// Returns a step's timing. `long_steps` counts the long ones that have been read, so each of those
// has to be read once, and in order.
pub inline fn Script.read(self, index: Size, edit long_steps: Size) -> Timing {
  brief = @briefs[index]
  if brief.count == 0 { return :work(brief.pause) }
  if brief.count < long_count {
    return :access(Accesses { count: brief.count, pause: brief.pause })
  }

  long_steps += 1
  @long[long_steps - 1]
}

// Returns the timings of the steps that have no brief form.
fn abbreviate(steps: [Step], edit briefs: [Brief]) -> List<Timing> {
  require briefs.size == steps.size

  var long = List<Timing>()
  for index, step in steps {
    steps.prefetch(index + prefetch_distance)
    timing = timing_of(step)
    briefs[index] = brief_of(timing) else {
      long.push(timing)
      Brief { count: long_count, pause: 0 }
    }
  }

  long
}

inline fn timing_of(step: Step) -> Timing {
  match step {
    :read(run) => timing_of_accesses(run.size, run.pause)
    :write(run) => timing_of_accesses(run.bytes.size, run.pause)
    :work(slots) => :work(slots)
    :wait_until(slot) => :wait_until(slot)
  }
}

inline fn timing_of_accesses(count: Size, pause: Size) -> Timing {
  if count == 0 { :work(0) } else { :access(Accesses { count, pause }) }
}

inline fn brief_of(timing: Timing) -> Brief? {
  match timing {
    :access(run) if run.count < long_count => Brief {
      count: u8(run.count),
      pause: try u8.of(run.pause),
    }
    :work(slots) => Brief { count: 0, pause: try u8.of(slots) }
    :access(_) | :wait_until(_) => none
  }
}
