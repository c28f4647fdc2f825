// Checks a plan's addresses before anything runs, so that a bad one can't leave a run half done,
// and notes which pages its jobs touch. A job that would reach outside the memory is refused, even
// if the run would end before it got there.
import ../core/chart { Unit }
import ../core/plan { Job, Place, Plan, Problem, Step }
import ../core/script { Script }
import ./block { Block, Span }
import ./footprint { Access, Footprint }

// What the processor's steps would do if they all finished. `bytes_read` stops at the largest Size,
// as no run is longer.
pub data Survey { footprint: Footprint, bytes_read: Size }

// Returns the footprint of video, sound and the copier, which together are the devices.
pub fn of_devices(plan: Plan, memory_size: Size) -> Footprint fails Problem {
  var footprint = Footprint.new(memory_size)
  for index, band in plan.video {
    place = Place { address: band.address, gap: band.gap }
    span = span_in_memory(place, band.slots.count(), band.lines, memory_size)
    footprint.add(:reading, span else fail outside(:video, index))
  }

  for index, sample in plan.sound {
    span = span_in_memory(Place { address: sample.address }, sample.size, 1, memory_size)
    footprint.add(:reading, span else fail outside(:sound, index))
  }

  for index, blit in plan.copier {
    if blit.from is :memory(from) {
      source = span_in_memory(from, blit.width, blit.rows, memory_size)
      footprint.add(:reading, source else fail outside(:copier, index))
    }

    target = span_in_memory(blit.to, blit.width, blit.rows, memory_size)
    footprint.add(:writing, target else fail outside(:copier, index))
  }

  footprint
}

// Also returns the steps' script, which is made in the same pass.
pub fn of_steps(steps: [Step], memory_size: Size) -> (Script, Survey) fails Problem {
  (script, surveys) =
    Script.of_batches(steps, (first, batch) => of_batch(first, batch, memory_size))
  var whole = Survey { footprint: Footprint.new(memory_size), bytes_read: 0 }
  for part in surveys {
    whole.footprint.add_all(part.footprint)
    whole.bytes_read = min(whole.bytes_read + part.bytes_read, Size.largest())
  }

  (script, whole)
}

fn of_batch(first: Size, steps: [Step], memory_size: Size) -> Survey fails Problem {
  var footprint = Footprint.new(memory_size), bytes_read: Size = 0
  for index, step in steps {
    (access, span) = access_of(step) else continue
    if not row_fits(span.start, span.end - span.start, memory_size) {
      fail outside(:processor, first + index)
    }

    footprint.add(access, span)
    if access is :reading {
      bytes_read = min(bytes_read + span.end - span.start, Size.largest())
    }
  }

  Survey { footprint, bytes_read }
}

pub inline fn access_of(step: Step) -> (Access, Span)? {
  match step {
    :read(run) => (Access.reading, Span { start: run.address, end: run.address + run.size })
    :write(run) => (Access.writing, Span { start: run.address, end: run.address + run.bytes.size })
    :work(_) | :wait_until(_) => none
  }
}

inline fn span_in_memory(place: Place, width: Size, rows: Size, memory_size: Size) -> Span? {
  if fits(place, width, rows, memory_size) {
    Block { place, width }.span_of_rows(rows)
  } else {
    none
  }
}

// The rows are evenly spaced, so they all fit if the first and the last do.
inline fn fits(place: Place, width: Size, rows: Size, memory_size: Size) -> Bool {
  claim result == every row in 0..rows {
    width == 0 or 0 <= place.address + row * (width + place.gap) <= memory_size - width
  }

  if rows == 0 { return true }
  last = i128(rows - 1) * (width + place.gap) + place.address
  row_fits(place.address, width, memory_size) and row_fits(last, width, memory_size)
}

inline fn row_fits(address: i128, width: Size, memory_size: Size) -> Bool {
  width == 0 or 0 <= address <= memory_size - width
}

fn outside(unit: Unit, index: Size) -> Problem { :outside_memory(Job { unit, index }) }
