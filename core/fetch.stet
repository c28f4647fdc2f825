// Video and sound, which fetch in slots that they reserve ahead of the other units.
import ./bits { word_size }
import ./chart { Chart, Unit }
import ./plan { Clash, Gap, Job, Plan, Problem }
import ./slots { Slots }

// A band or a sample. Each reads a row of `width` bytes on every line, until it has `size` in all.
pub data Fetch {
  job: Job,
  first_line: Size,
  slots: read Slots,
  width: Size,
  size: Size,
  address: Size,
  gap: Gap,
}

// Returns the plan's bands and then its samples, once they're known to fit the run's lines.
pub fn fetches_of(plan: Plan) -> List<Fetch> {
  var fetches = List<Fetch>()
  for index, band in plan.video {
    job = Job { unit: :video, index }
    if band.slots.end() > plan.line_slots { fail Problem.outside_line(job) }
    if band.first_line + band.lines > plan.lines { fail Problem.below_last_line(job) }
    width = band.slots.count()
    fetches.push(Fetch {
      job,
      first_line: band.first_line,
      slots: band.slots,
      width,
      size: width * band.lines,
      address: band.address,
      gap: band.gap,
    })
  }

  for index, sample in plan.sound {
    job = Job { unit: :sound, index }
    if sample.slots.end() > plan.line_slots { fail Problem.outside_line(job) }
    width = sample.slots.count()
    if width == 0 and sample.size > 0 { fail Problem.no_slots(job) }
    fetches.push(Fetch {
      job,
      first_line: sample.first_line,
      slots: sample.slots,
      width,
      size: sample.size,
      address: sample.address,
      gap: 0,
    })
  }

  fetches
}

// Marks the fetch's slots in the chart, or fails at the first one that's taken.
pub fn Fetch.reserve(self, edit chart: Chart) {
  var left = @size, line = @first_line
  while left > 0 and line < chart.lines {
    for index, word in @slots.words {
      slots = bits.earliest(word, left)
      left -= slots.count_ones()

      // A word of the line usually straddles two words of the chart.
      start = line * chart.line_slots + index * word_size
      shift = start % word_size
      reserve_word(edit chart, @job, start / word_size, slots <<% shift)
      if shift > 0 {
        reserve_word(edit chart, @job, start / word_size + 1, slots >> (word_size - shift))
      }
    }

    line += 1
  }
}

inline fn reserve_word(edit chart: Chart, job: Job, index: Size, slots: u64) {
  if slots == 0 { return }
  taken = slots & ~chart.free(index)
  if taken != 0 {
    fail clash_at(chart, job, index * word_size + taken.trailing_zeros())
  }

  chart.grant(job.unit, index, slots)
}

fn clash_at(chart: Chart, job: Job, slot: Size) -> Problem {
  holder = chart.owner(slot) else panic("a slot that isn't free has an owner")
  :clash(Clash { job, holder, line: slot / chart.line_slots, slot: slot % chart.line_slots })
}
