// Checks a plan's addresses before anything runs, so that a bad one can't leave a run half done.
import ../core/chart { Unit }
import ../core/plan { Job, Place, Plan, Problem }

// Fails if any job would reach outside the memory, even if the run would end before it got there.
pub fn check(plan: Plan, memory_size: Size) {
  for index, band in plan.video {
    place = Place { address: band.address, gap: band.gap }
    if not fits(place, band.slots.count(), band.lines, memory_size) { fail outside(:video, index) }
  }

  for index, sample in plan.sound {
    if not row_fits(sample.address, sample.size, memory_size) { fail outside(:sound, index) }
  }

  for index, blit in plan.copier {
    reads_fit = match blit.from {
      :memory(from) => fits(from, blit.width, blit.rows, memory_size)
      :fill(_) => true
    }

    writes_fit = fits(blit.to, blit.width, blit.rows, memory_size)
    if not (reads_fit and writes_fit) { fail outside(:copier, index) }
  }

  for index, step in plan.processor {
    step_fits = match step {
      :read(run) => row_fits(run.address, run.size, memory_size)
      :write(run) => row_fits(run.address, run.bytes.size, memory_size)
      :work(_) | :wait_until(_) => true
    }

    if not step_fits { fail outside(:processor, index) }
  }
}

// The rows are evenly spaced, so they all fit if the first and the last do.
fn fits(place: Place, width: Size, rows: Size, memory_size: Size) -> Bool {
  claim result == every row in 0..rows {
    width == 0 or 0 <= place.address + row * (width + place.gap) <= memory_size - width
  }

  if rows == 0 { return true }
  last = i128(rows - 1) * (width + place.gap) + place.address
  row_fits(place.address, width, memory_size) and row_fits(last, width, memory_size)
}

fn row_fits(address: i128, width: Size, memory_size: Size) -> Bool {
  width == 0 or 0 <= address <= memory_size - width
}

fn outside(unit: Unit, index: Size) -> Problem { :outside_memory(Job { unit, index }) }
