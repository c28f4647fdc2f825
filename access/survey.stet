// Checks a plan's addresses before anything runs, so that a bad one can't leave a run half done,
// and notes which regions its jobs touch. A job that would reach outside the memory is refused,
// even if the run would end before it got there.
import ../core/chart { Unit }
import ../core/fetch { bytes_asked }
import ../core/plan { Band, Blit, Job, Place, Plan, Problem, Sample, Step }
import ../core/script { Script, batch_size }
import ../core/threads
import ./block { Block, Span }
import ./footprint { Access, Footprint }

// What one pass over a plan's jobs finds.
pub data Survey {
  // What video, sound and the copier touch, and what the processor does.
  devices: Footprint,
  steps: Footprint,
  script: Script,

  // The bytes that the processor asks to read, and those that all of the jobs ask to fetch.
  bytes_read: Size,
  stream_bytes: i128,
}

// What the processor's steps would do if they all finished. `bytes_read` stops at the largest Size,
// as no run is longer.
data StepSurvey { footprint: Footprint, bytes_read: Size }

// A batch's survey, or the index of its first step that reaches outside the memory.
type Finding = fits(StepSurvey) | outside(Size)

// Whether the first `size` bytes of a block are all in the footprint.
pub spec fn has_block(footprint: Footprint, access: Access, block: Block, size: Int) -> Bool {
  every byte in 0..size { footprint.has(access, block.address_of(byte)) }
}

pub spec fn has_band(footprint: Footprint, band: Band) -> Bool {
  block = Block { place: Place { address: band.address, gap: band.gap }, width: band.slots.count() }
  has_block(footprint, :reading, block, band.lines * block.width)
}

pub spec fn has_sample(footprint: Footprint, sample: Sample) -> Bool {
  block = Block { place: Place { address: sample.address }, width: sample.size }
  has_block(footprint, :reading, block, sample.size)
}

pub spec fn has_blit(footprint: Footprint, blit: Blit) -> Bool {
  (width, size) = (blit.width, blit.rows * blit.width)
  has_block(footprint, :writing, Block { place: blit.to, width }, size)
    and if blit.from is :memory(place) {
      has_block(footprint, :reading, Block { place, width }, size)
    }
}

pub spec fn has_step(footprint: Footprint, step: Step) -> Bool {
  match step {
    :read(reading) => every at in reading.address..reading.address + reading.size {
      footprint.has(:reading, at)
    }
    :write(writing) => every at in writing.address..writing.address + writing.bytes.size {
      footprint.has(:writing, at)
    }
    :work(_) | :wait_until(_) | :wait_blit(_) | :flip => true
  }
}

// Whether none of a step's accesses races with those in a footprint.
pub spec fn is_clear_of(footprint: Footprint, step: Step) -> Bool {
  match step {
    :read(reading) => every at in reading.address..reading.address + reading.size {
      not footprint.may_race(:reading, at)
    }
    :write(writing) => every at in writing.address..writing.address + writing.bytes.size {
      not footprint.may_race(:writing, at)
    }
    :work(_) | :wait_until(_) | :wait_blit(_) | :flip => true
  }
}

// Whether the footprints have every byte that the plan's jobs touch.
pub spec fn Survey.covers(self, plan: Plan) -> Bool {
  (every band in plan.video { has_band(@devices, band) })
    and (every sample in plan.sound { has_sample(@devices, sample) })
    and (every blit in plan.copier { has_blit(@devices, blit) })
    and every step in plan.processor { has_step(@steps, step) }
}

pub fn Survey.of(plan: Plan, memory_size: Size) -> Survey fails Problem {
  claim if succeeds {
    result.covers(plan) and identical(result.script.steps, plan.processor)
  }

  jobs = plan.video.size + plan.sound.size + plan.copier.size + plan.processor.size
  (devices, (script, steps)) = threads.both(
    jobs,
    () => of_devices(plan, memory_size),
    () => of_steps(plan.processor, memory_size),
  )

  StepSurvey { footprint, bytes_read } = take steps
  stream_bytes = plan.video.sum(band => i128(band.lines) * band.slots.count())
    + plan.sound.sum(sample => bytes_asked(sample, plan.lines))
    + bytes_read
  Survey { devices, steps: footprint, script, bytes_read, stream_bytes }
}

// Returns the footprint of video, sound and the copier, which together are the devices.
fn of_devices(plan: Plan, memory_size: Size) -> Footprint fails Problem {
  claim if succeeds {
    every band in plan.video { has_band(result, band) }
  }

  claim if succeeds {
    every sample in plan.sound { has_sample(result, sample) }
  }

  claim if succeeds {
    every blit in plan.copier { has_blit(result, blit) }
  }

  var footprint = Footprint.new(memory_size)
  for index, band in plan.video {
    place = Place { address: band.address, gap: band.gap }
    span = span_in_memory(place, band.slots.count(), band.lines, memory_size)
    footprint.add(:reading, span else fail outside(:video, index))
  }

  for index, sample in plan.sound {
    invariant every earlier in plan.sound[..index] { has_sample(footprint, earlier) }

    span = span_in_memory(Place { address: sample.address }, sample.size, 1, memory_size)
    footprint.add(:reading, span else fail outside(:sound, index))
  }

  for index, blit in plan.copier {
    invariant every earlier in plan.copier[..index] { has_blit(footprint, earlier) }

    if blit.from is :memory(from) {
      source = span_in_memory(from, blit.width, blit.rows, memory_size)
      footprint.add(:reading, source else fail outside(:copier, index))
    }

    target = span_in_memory(blit.to, blit.width, blit.rows, memory_size)
    footprint.add(:writing, target else fail outside(:copier, index))
  }

  footprint
}

// Also returns the steps' script, which is made in the same pass.
fn of_steps(steps: [Step], memory_size: Size) -> (Script, StepSurvey) fails Problem {
  claim if succeeds { identical(result.0.steps, steps) }
  claim if succeeds {
    every step in steps { has_step(result.1.footprint, step) }
  }

  (script, findings) =
    Script.of_batches(steps, (first, batch) => of_batch(first, batch, memory_size))

  // The proof needs this step when it's run again in a program that imports the package.
  prove every number, finding in findings {
    start = number * batch_size
    if finding is :fits(part) {
      every step in steps[start..min(start + batch_size, steps.size)] {
        has_step(part.footprint, step)
      }
    }
  }

  prove every index, step in steps {
    if findings[index / batch_size] is :fits(part) { has_step(part.footprint, step) }
  }

  var whole = StepSurvey { footprint: Footprint.new(memory_size), bytes_read: 0 }
  for index, finding in findings {
    invariant every earlier in findings[..index] {
      earlier is :fits(survey) and whole.footprint.has_all(survey.footprint)
    }

    part = match finding {
      :fits(survey) => survey
      :outside(step) => fail outside(:processor, step)
    }

    whole.footprint.add_all(part.footprint)
    whole.bytes_read = min(whole.bytes_read + part.bytes_read, Size.largest())
  }

  (script, whole)
}

fn of_batch(first: Size, steps: [Step], memory_size: Size) -> Finding {
  claim if result is :fits(survey) {
    every step in steps { has_step(survey.footprint, step) }
  }

  var footprint = Footprint.new(memory_size), bytes_read: Size = 0
  for index, step in steps {
    (access, span) = access_of(step) else continue
    if not row_fits(span.start, span.end - span.start, memory_size) {
      return :outside(first + index)
    }

    footprint.add(access, span)
    if access is :reading {
      bytes_read = min(bytes_read + span.end - span.start, Size.largest())
    }
  }

  :fits(StepSurvey { footprint, bytes_read })
}

pub inline fn access_of(step: Step) -> (Access, Span)? {
  match step {
    :read(reading) =>
      (Access.reading, Span { start: reading.address, end: reading.address + reading.size })
    :write(writing) =>
      (Access.writing, Span { start: writing.address, end: writing.address + writing.bytes.size })
    :work(_) | :wait_until(_) | :wait_blit(_) | :flip => none
  }
}

inline fn span_in_memory(place: Place, width: Size, rows: Size, memory_size: Size) -> Span? {
  claim if result is some(span) { span.covers(Block { place, width }, 0, rows * width) }

  if fits(place, width, rows, memory_size) {
    Block { place, width }.span_of_rows(rows)
  } else {
    none
  }
}

// The rows are evenly spaced, so they all fit if the first and the last do.
inline fn fits(place: Place, width: Size, rows: Size, memory_size: Size) -> Bool {
  claim result == every row in 0..rows {
    width == 0 or 0 <= place.address + row * (width + place.gap) <= memory_size - width
  }

  if rows == 0 { return true }
  last = i128(rows - 1) * (width + place.gap) + place.address
  row_fits(place.address, width, memory_size) and row_fits(last, width, memory_size)
}

inline fn row_fits(address: i128, width: Size, memory_size: Size) -> Bool {
  width == 0 or 0 <= address <= memory_size - width
}

fn outside(unit: Unit, index: Size) -> Problem { :outside_memory(Job { unit, index }) }
