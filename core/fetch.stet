// Video and sound, which fetch in slots that they reserve ahead of the other units.
import ./plan { Gap, Job, LineSlots, Plan, Problem, Sample }
import ./slots { Slots }

// A band or a sample. Each reads `width` bytes on every line, until it has `size` in all. In memory
// they're in rows of `row_size`, which are a band's lines or a sample's passes. A looping sample's
// `gap` leads back to its first byte.
pub data Fetch {
  job: Job,
  first_line: Size,
  slots: read Slots,
  width: Size,
  size: Size,
  address: Size,
  row_size: Size,
  gap: Gap,
}

// Whether it asks for the slot at `position` in a line.
pub spec fn Fetch.reserves(self, line: Int, position: Int) -> Bool {
  opaque

  line >= @first_line
    and @slots.contains(position)
    and (line - @first_line) * @width + @slots.rank_of(position) < @size
}

// The slot of the run in which it reads one of its bytes.
pub spec fn Fetch.slot_of(self, byte: Int, line_slots: Int) -> Int {
  opaque

  if @width == 0 {
    0
  } else {
    (@first_line + byte / @width) * line_slots + @slots.nth(byte % @width)
  }
}

// The number of bytes that it reads in a run.
pub spec fn Fetch.length(self, lines: Int) -> Int {
  min(max(lines - @first_line, 0) * @width, @size)
}

pub spec fn Fetch.fits(self, line_slots: Int) -> Bool {
  @width == @slots.width()
    and ((@width > 0 and @row_size > 0) or @size == 0)
    and @job.unit is :video | :sound
    and every position: Int {
      if @slots.contains(position) { 0 <= position < line_slots }
    }
}

// Whether these are the plan's bands and then its samples.
pub spec fn are_fetches_of(fetches: [Fetch], plan: Plan) -> Bool {
  fetches.size == plan.video.size + plan.sound.size
    and every index, fetch in fetches { is_fetch_of(fetch, plan, index) }
}

pub spec fn is_fetch_of(fetch: Fetch, plan: Plan, index: Int) -> Bool {
  fetch.fits(plan.line_slots)
    and if 0 <= index < plan.video.size {
      band = plan.video[index]
      fetch.job == Job { unit: :video, index }
        and (fetch.first_line, fetch.address, fetch.gap)
          == (band.first_line, band.address, band.gap)
        and identical(fetch.slots, band.slots)
        and (fetch.size, fetch.row_size) == (fetch.width * band.lines, fetch.width)
    } else {
      plan.sound.get(index - plan.video.size) is some(sample)
        and fetch.job == Job { unit: :sound, index: index - plan.video.size }
        and (fetch.first_line, fetch.address, fetch.row_size)
          == (sample.first_line, sample.address, sample.size)
        and identical(fetch.slots, sample.slots)
        and if sample.loops and sample.size > 0 {
          fetch.size == max(plan.lines - sample.first_line, 0) * fetch.width
            and fetch.gap == -sample.size
        } else {
          fetch.size == sample.size and fetch.gap == 0
        }
    }
}

// Returns the plan's bands and then its samples, once they're known to fit the run's lines.
pub fn fetches_of(plan: Plan) -> List<Fetch> {
  claim if succeeds { are_fetches_of(result, plan) }

  var fetches = List<Fetch>()
  fetches.reserve_exact(plan.video.size + plan.sound.size)
  for index, band in plan.video {
    invariant fetches.size == index and every at, fetch in fetches { is_fetch_of(fetch, plan, at) }

    job = Job { unit: :video, index }
    if band.slots.end() > plan.line_slots { fail Problem.outside_line(job) }
    if band.first_line + band.lines > plan.lines { fail Problem.below_last_line(job) }
    width = band.slots.count()
    fetches.push(Fetch {
      job,
      first_line: band.first_line,
      slots: band.slots,
      width,
      size: width * band.lines,
      address: band.address,
      row_size: width,
      gap: band.gap,
    })
  }

  for index, sample in plan.sound {
    job = Job { unit: :sound, index }
    if sample.slots.end() > plan.line_slots { fail Problem.outside_line(job) }
    width = sample.slots.count()
    if width == 0 and sample.size > 0 { fail Problem.no_slots(job) }
    fetches.push(Fetch {
      job,
      first_line: sample.first_line,
      slots: sample.slots,
      width,
      size: Size(bytes_asked(sample, plan.lines)),
      address: sample.address,
      row_size: sample.size,
      gap: if sample.loops { -sample.size } else { 0 },
    })
  }

  fetches
}

// Returns how many bytes a sample asks to fetch in a run of this many lines.
pub inline fn bytes_asked(sample: Sample, lines: Size) -> i128 {
  if not sample.loops or sample.size == 0 { return sample.size }
  i128(max(lines - sample.first_line, 0)) * sample.slots.count()
}

// Returns how many bytes it fetches before a slot of the run that isn't before its first line.
pub inline fn Fetch.bytes_before(self, slot: Size, line_slots: LineSlots) -> Size {
  claim result <= @size
  claim if @fits(line_slots) and slot >= @first_line * line_slots {
    every byte in 0..@size { (byte < result) == (@slot_of(byte, line_slots) < slot) }
  }

  (line, position) = (slot / line_slots, slot % line_slots)
  prove every byte in 0..@size {
    if @fits(line_slots) {
      (byte < (line - @first_line) * @width + @slots.rank_of(position))
        == (@slot_of(byte, line_slots) < slot)
    }
  } by {
    is_read_before(self, line_slots, byte, line, position)
  }

  min((line - @first_line) * @width + @slots.count_before(position), @size)
}

// Returns the slots of the run that have passed once it has fetched `count` bytes, which isn't 0.
pub fn Fetch.end_of_first(self, count: Size, line_slots: LineSlots) -> Size {
  (line, rank) = ((count - 1) / @width, (count - 1) % @width)
  (@first_line + line) * line_slots + @slots.position_of(rank) + 1
}

proof fn is_read_before(fetch: Fetch, line_slots: Int, byte: Int, line: Int, position: Int) {
  require fetch.fits(line_slots), 0 <= byte < fetch.size, 0 <= position < line_slots
  claim (byte < (line - fetch.first_line) * fetch.width + fetch.slots.rank_of(position))
    == (fetch.slot_of(byte, line_slots) < line * line_slots + position)

  own = fetch.slots.nth(byte % fetch.width)
  if own >= position { slots.ranks_rise(fetch.slots, position, own) }
}

// A fetch reads from its first line, and its length is the bytes whose slots are in the run.
pub proof fn reads_in_run(fetch: Fetch, line_slots: Int, lines: Int) {
  require fetch.fits(line_slots), line_slots >= 1
  claim every byte in 0..fetch.size {
    slot = fetch.slot_of(byte, line_slots)
    slot >= fetch.first_line * line_slots
      and (byte < fetch.length(lines)) == (slot < lines * line_slots)
  }
}

// A fetch reads each byte in a slot that it reserves.
pub proof fn reads_in_own_slot(fetch: Fetch, line_slots: Int, byte: Int) {
  require fetch.fits(line_slots), line_slots >= 1, 0 <= byte < fetch.size

  spec slot = fetch.slot_of(byte, line_slots)
  claim fetch.reserves(slot / line_slots, slot % line_slots)
}
