// A slow and obvious arbiter, which steps through every slot with no masks. It's written from the
// rules, and of the package's code it calls only `Slots.has`, to read the plan.
import arbiter {
  Blit, Clash, Colors, Cost, Job, Mode, Outcome, Plan, Problem, Sample, Slots, Step, Unit,
}

pub data Record {
  memory: List<u8>,
  video: List<List<u8>>,
  sound: List<List<u8>>,
  processor: List<u8> = [],
  chart: Text = "",
  blits_done: List<Size> = [],
  steps_done: List<Size> = [],
  processor_waits: Size = 0,
  slack: List<Int> = [],
}

// The counters are for each sample's current pass, the current blit and the current step.
type Model {
  record: Record,
  played: List<Size>,
  blit_accesses: Size = 0,
  held: u8 = 0,
  step_accesses: Size = 0,
  worked: Size = 0,
  waited: Size = 0,
  last_flip: Size = 0,
}

// Puts the package's answer in the same form as the model's.
pub fn record_of(outcome: Outcome) -> Record {
  chart = outcome.schedule.chart
  Record {
    memory: outcome.memory,
    video: outcome.video,
    sound: outcome.sound,
    processor: outcome.processor,
    chart: List.filled_by(chart.lines, line => chart.line_text(line)).join(""),
    blits_done: outcome.schedule.blits_done,
    steps_done: outcome.schedule.steps_done,
    processor_waits: outcome.schedule.processor_waits,
    slack: outcome.schedule.slack,
  }
}

// Returns none if two jobs reserve one slot.
pub fn run(plan: Plan, take memory: List<u8>) -> Record? {
  video = plan.video.map(_ => List<u8>())
  sound = plan.sound.map(_ => List<u8>())
  var model = Model { record: Record { memory, video, sound }, played: List.filled(sound.size, 0) }
  for line in 0..plan.lines {
    for slot in 0..plan.line_slots {
      now = line * plan.line_slots + slot
      model.finish_jobs(plan, now)
      model.fetch(plan, line, slot)
      if model.record.chart.size > now + 1 { return none }
      model.compete(plan, now)
    }
  }

  model.finish_jobs(plan, plan.lines * plan.line_slots)
  model.record
}

// Works out the price from the model's record, since pricing needn't make one.
pub fn cost_of(colors: Colors, plan: Plan, record: Record) -> Cost {
  Record { chart, blits_done, steps_done, slack, .. } = record
  is_done = blits_done.size == plan.copier.size and steps_done.size == plan.processor.size
  frame = i128(plan.frame_lines) * plan.line_slots
  last_flip = plan.processor[..steps_done.size].find_last_where(step => step is :flip)
  flipped_at = last_flip.map(step => steps_done[step])
  cost = Cost {
    colors,
    video_slots: chart.count("V"),
    slots_left: chart.size - chart.count("V") - chart.count("S"),
    processor_waits: record.processor_waits,
    done_at: if is_done { (blits_done + steps_done).max() else 0 } else { none },
    pictures: slack.size,
    late: slack.count(slots => slots < 0),
    least_slack: slack.min(),
    speed: flipped_at.map(slot => 100 * slack.size / Int(slot / frame)),
  }

  steps_to_go = plan.processor[steps_done.size..].find_where(step => step is :flip)
  due = (flipped_at else 0) + frame
  if steps_to_go is none or due > chart.size { return cost }
  overdue_slack = Int(due) - (steps_done.last() else 0)
  Cost {
    ..cost,
    late: cost.late + 1,
    least_slack: if steps_to_go == 0 { (slack + [overdue_slack]).min() } else { none },
    speed: 100 * slack.size / Int(chart.size / frame),
  }
}

// Gives each band and then each sample its slots, and returns the first that was already taken.
pub fn first_clash(plan: Plan) -> Clash? {
  var wishes = List<(Job, Size, Size)>()
  for index, band in plan.video {
    for (line, slot) in places(plan, band.slots, band.first_line, band.first_line + band.lines) {
      wishes.push((Job { unit: :video, index }, line, slot))
    }
  }

  for index, sample in plan.sound {
    for (line, slot) in places_of(plan, sample) {
      wishes.push((Job { unit: :sound, index }, line, slot))
    }
  }

  var holders = Map<(Size, Size), Unit>()
  for (job, line, slot) in wishes {
    if holders.get((line, slot)) is some(holder) { return Clash { job, holder, line, slot } }
    holders[(line, slot)] = job.unit
  }

  none
}

// Returns why a job would wait forever. To find a deadlock, it does each job that it can, in no
// time.
pub fn endless_wait(plan: Plan) -> Problem? {
  for index, blit in plan.copier {
    if blit.after_step is some(step) and plan.processor.get(step) is none {
      return :no_such_job(Job { unit: :copier, index })
    }
  }

  for index, step in plan.processor {
    if step is :wait_blit(blit) and plan.copier.get(blit) is none {
      return :no_such_job(Job { unit: :processor, index })
    }
  }

  for index, step in plan.processor {
    if step is :flip and plan.frame_lines == 0 {
      return :no_frames(Job { unit: :processor, index })
    }
  }

  var blits = 0, steps = 0
  while steps < plan.processor.size {
    if not (plan.processor[steps] is :wait_blit(blit) and blit >= blits) {
      steps += 1
    } else if not (plan.copier[blits].after_step is some(step) and step >= steps) {
      blits += 1
    } else {
      return :deadlock(Job { unit: :processor, index: steps })
    }
  }

  none
}

// Returns how many bytes the jobs ask to fetch, even if the run would end first.
pub fn bytes_asked(plan: Plan) -> Int {
  var bytes = 0
  for band in plan.video { bytes += band.lines * places(plan, band.slots, 0, 1).size }
  for sample in plan.sound {
    bytes += if sample.loops { places_of(plan, sample).size } else { sample.size }
  }

  for step in plan.processor {
    if step is :read(access) { bytes += access.size }
  }

  bytes
}

// Goes through a mode's slots in order, and stops at the first that no line has.
pub fn slots_of(mode: Mode) -> List<Size> fails Problem {
  var planes = 0
  while i128(1) << planes < mode.colors { planes += 1 }
  cells = mode.width.ceil_div(8)
  if planes > mode.cell_slots { fail :too_many_colors }
  if i128(cells) * mode.cell_slots + mode.first_slot > 1 << 56 { fail :run_too_long }
  if planes == 0 { return [] }

  var slots = List<Size>()
  for cell in 0..cells {
    for plane in 0..planes {
      slot = mode.first_slot + cell * mode.cell_slots + plane * mode.cell_slots / planes
      if slot > 65_535 { fail :line_too_long }
      slots.push(slot)
    }
  }

  slots
}

fn places_of(plan: Plan, sample: Sample) -> List<(Size, Size)> {
  wanted = places(plan, sample.slots, sample.first_line, plan.lines)
  if sample.loops and sample.size > 0 { wanted } else { wanted.first_items(sample.size) }
}

fn places(plan: Plan, slots: Slots, first_line: Size, end_line: Size) -> List<(Size, Size)> {
  var found = List<(Size, Size)>()
  for line in first_line..end_line {
    for slot in 0..plan.line_slots {
      if slots.has(slot) { found.push((line, slot)) }
    }
  }

  found
}

fn Model.fetch(edit self, plan: Plan, line: Size, slot: Size) {
  for index, band in plan.video {
    row = line - band.first_line
    if 0 <= row < band.lines and band.slots.has(slot) {
      address = band.address + @record.video[index].size + row * band.gap
      @record.video[index].push(@record.memory[address])
      @record.chart.add("V")
    }
  }

  for index, sample in plan.sound {
    edit played = @played[index]
    if line >= sample.first_line and played < sample.size and sample.slots.has(slot) {
      @record.sound[index].push(@record.memory[sample.address + played])
      @record.chart.add("S")
      played += 1
      if sample.loops and played == sample.size { played = 0 }
    }
  }
}

fn Model.compete(edit self, plan: Plan, now: Size) {
  step = plan.processor.get(@record.steps_done.size)
  asks = match step {
    some(:read(access)) => @worked == access.pause
    some(:write(access)) => @worked == access.pause
    else => false
  }

  if @record.chart.size == now and plan.copier.get(@record.blits_done.size) is some(blit) {
    yields = asks and blit.manner is :polite(waits) and @waited >= waits
    if @may_start(blit, now) and not yields { @serve_copier(blit) }
  }

  if not asks {
    @worked += 1
  } else if @record.chart.size > now {
    @waited += 1
    @record.processor_waits += 1
  } else if step is some(current) {
    @serve_processor(current)
  }

  if @record.chart.size == now { @record.chart.add(".") }
}

fn Model.serve_copier(edit self, blit: Blit) {
  match blit.from {
    :fill(value) => {
      byte = @blit_accesses
      @record.memory[blit.to.address + byte + byte / blit.width * blit.to.gap] = value
    }
    :memory(from) => {
      byte = @blit_accesses / 2
      if @blit_accesses % 2 == 0 {
        @held = @record.memory[from.address + byte + byte / blit.width * from.gap]
      } else {
        @record.memory[blit.to.address + byte + byte / blit.width * blit.to.gap] = @held
      }
    }
  }

  @blit_accesses += 1
  @record.chart.add("c")
}

fn Model.serve_processor(edit self, step: Step) {
  if step is :read(access) {
    @record.processor.push(@record.memory[access.address + @step_accesses])
  }

  if step is :write(access) {
    @record.memory[access.address + @step_accesses] = access.bytes[@step_accesses]
  }

  @step_accesses += 1
  (@worked, @waited) = (0, 0)
  @record.chart.add("p")
}

fn Model.may_start(self, blit: Blit, now: Size) -> Bool {
  is_waiting = blit.after_step is some(step) and @record.steps_done.get(step) is none
  now >= blit.not_before and not is_waiting
}

// Each job that's done may be what another was waiting for.
fn Model.finish_jobs(edit self, plan: Plan, now: Size) {
  while @finish_blit(plan, now) or @finish_step(plan, now) {}
}

fn Model.finish_blit(edit self, plan: Plan, now: Size) -> Bool {
  blit = plan.copier.get(@record.blits_done.size) else return false
  needed = blit.width * blit.rows * if blit.from is :memory(_) { 2 } else { 1 }
  if not @may_start(blit, now) or @blit_accesses < needed { return false }
  @record.blits_done.push(now)
  @blit_accesses = 0
  true
}

fn Model.finish_step(edit self, plan: Plan, now: Size) -> Bool {
  step = plan.processor.get(@record.steps_done.size) else return false
  is_done = match step {
    :read(access) => @step_accesses == access.size
    :write(access) => @step_accesses == access.bytes.size
    :work(slots) => @worked == slots
    :wait_until(slot) => now >= slot
    :wait_blit(blit) => @record.blits_done.get(blit) is not none
    :flip => now > @last_flip
      and now % plan.line_slots == 0
      and now / plan.line_slots % plan.frame_lines == 0
  }

  if not is_done { return false }
  if step is :flip {
    due = @last_flip + plan.frame_lines * plan.line_slots
    @record.slack.push(due - (@record.steps_done.last() else 0))
    @last_flip = now
  }

  @record.steps_done.push(now)
  (@step_accesses, @worked) = (0, 0)
  true
}
