// Video and sound, which fetch in slots that they reserve ahead of the other units.
import ./plan { Gap, Job, LineSlots, Plan, Problem }
import ./slots { Slots }

// A band or a sample. Each reads a row of `width` bytes on every line, until it has `size` in all.
pub data Fetch {
  job: Job,
  first_line: Size,
  slots: read Slots,
  width: Size,
  size: Size,
  address: Size,
  gap: Gap,
}

// Returns the plan's bands and then its samples, once they're known to fit the run's lines.
pub fn fetches_of(plan: Plan) -> List<Fetch> {
  var fetches = List<Fetch>()
  fetches.reserve_exact(plan.video.size + plan.sound.size)
  for index, band in plan.video {
    job = Job { unit: :video, index }
    if band.slots.end() > plan.line_slots { fail Problem.outside_line(job) }
    if band.first_line + band.lines > plan.lines { fail Problem.below_last_line(job) }
    width = band.slots.count()
    fetches.push(Fetch {
      job,
      first_line: band.first_line,
      slots: band.slots,
      width,
      size: width * band.lines,
      address: band.address,
      gap: band.gap,
    })
  }

  for index, sample in plan.sound {
    job = Job { unit: :sound, index }
    if sample.slots.end() > plan.line_slots { fail Problem.outside_line(job) }
    width = sample.slots.count()
    if width == 0 and sample.size > 0 { fail Problem.no_slots(job) }
    fetches.push(Fetch {
      job,
      first_line: sample.first_line,
      slots: sample.slots,
      width,
      size: sample.size,
      address: sample.address,
      gap: 0,
    })
  }

  fetches
}

// Returns how many bytes it fetches before a slot of the run that isn't before its first line.
pub inline fn Fetch.bytes_before(self, slot: Size, line_slots: LineSlots) -> Size {
  (line, position) = (slot / line_slots, slot % line_slots)
  min((line - @first_line) * @width + @slots.count_before(position), @size)
}
