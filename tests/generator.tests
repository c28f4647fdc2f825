// Makes random plans whose jobs all fit their memory.
import arbiter { Band, Blit, Manner, Place, Plan, Read, Sample, Slots, Source, Step, Unit, Write }
import random

type Generator { rng: random.Rng, line_slots: Size, lines: Size, memory_size: Size }

// In a small memory the units keep touching each other's bytes, and in a large one they seldom do.
// The lines' lengths lie on both sides of a word's. A few of the plans have a clash.
pub fn plan_and_memory(seed: u64) -> (Plan, List<u8>) {
  var g = Generator { rng: random.new(seed), line_slots: 1, lines: 0, memory_size: 0 }
  g.line_slots = g.pick([1, 3, 8, 20, 63, 64, 65, 128, 227])
  g.lines = g.rng.below(4 + 600 / g.line_slots)
  g.memory_size = g.pick([8, 40, 300, 1500])
  plan = Plan {
    line_slots: g.line_slots,
    lines: g.lines,
    video: g.bands(),
    sound: List.filled_by(g.rng.below(4), voice => g.sample(voice)),
    copier: List.filled_by(g.rng.below(8), _ => g.blit()),
    processor: List.filled_by(g.rng.below(20), _ => g.step()),
  }

  (plan, g.bytes(g.memory_size))
}

// Makes a longer plan that's more like a game's. A few modes keep coming back, blits come in
// chains of one manner, and the processor takes many short steps. Its variables have the top of the
// memory to themselves, though in some plans a few of its steps, or all of them, stray from there.
pub fn game_and_memory(seed: u64) -> (Plan, List<u8>) {
  var g = Generator { rng: random.new(seed), line_slots: 1, lines: 0, memory_size: 0 }
  g.line_slots = g.pick([1, 5, 24, 64, 100, 150])
  g.lines = g.pick([3000, 8000]) / g.line_slots
  g.memory_size = g.pick([300, 9000])
  variables = g.memory_size / 4
  strays_in_100 = g.pick([0, 0, 2, 100])
  pause = g.pick([0, 1, 1, 2, 9])
  plan = Plan {
    line_slots: g.line_slots,
    lines: g.lines,
    video: g.recurring_bands(),
    sound: List.filled_by(g.rng.below(4), voice => g.sample(voice)),
    copier: List.filled_by(g.rng.below(8), _ => g.chain_of_blits()).flatten(),
    processor: List.filled_by(g.pick([300, 1500]), _ => {
      strays = g.rng.below(100) < strays_in_100
      g.short_step(if strays { 0 } else { g.memory_size + variables / 2 }, variables / 2, pause)
    }),
  }

  (plan, g.bytes(g.memory_size + variables))
}

// How a long game differs from one that finishes each frame early, and keeps its variables apart.
pub type Twist =
  | plain
  | late_copier
  | late_processor
  | just_in_time
  | no_rest
  | stray_step
  | cut_short

// Makes a game that's long enough to be dealt in pieces, and run on several threads.
pub fn long_game_and_memory(seed: u64, twist: Twist) -> (Plan, List<u8>) {
  var g = Generator { rng: random.new(seed), line_slots: 50, lines: 2000, memory_size: 300 }
  var plan = Plan {
    line_slots: g.line_slots,
    lines: g.lines - if twist is :cut_short { 15 } else { 0 },
  }

  slots = Slots.of([3, 9, 10, 40])
  plan.video = [Band { first_line: 0, lines: plan.lines, slots, address: g.address(4), gap: -4 }]
  for frame in 0..100 {
    start = 1000 * frame
    from: Source = :memory(g.place(30, 4))
    plan.copier.push(Blit {
      from,
      to: g.place(30, 4),
      width: 30,
      rows: 4,
      not_before: start,
      manner: :polite(2),
    })

    if twist is :late_copier {
      plan.copier.push(Blit {
        from,
        to: g.place(30, 4),
        width: 30,
        rows: 4,
        not_before: start + 750,
      })
    }

    plan.processor.push(:wait_until(if twist is :no_rest { 0 } else { start }))
    for _ in 0..65 {
      plan.processor.push(:read(Read { address: 300 + g.rng.below(50), size: g.rng.below(3) }))
      plan.processor.push(:work(g.rng.below(4)))
      plan.processor.push(:write(Write { address: 300 + g.rng.below(50), bytes: g.bytes(2) }))
    }

    if twist is :stray_step {
      plan.processor.push(:read(Read { address: g.address(9), size: 9 }))
    }

    if twist is :late_processor | :just_in_time {
      plan.processor.push(
        :work(if twist is :late_processor { 500 } else { 250 + g.rng.below(100) })
      )
      plan.processor.push(:read(Read { address: 300, size: 3 }))
    }
  }

  (plan, g.bytes(360))
}

// Makes a small plan whose bands and samples overlap freely, so that most such plans have clashes.
pub fn crowded_plan(seed: u64) -> Plan {
  var g = Generator { rng: random.new(seed), line_slots: 1, lines: 8, memory_size: 0 }
  g.line_slots = g.pick([6, 70, 140])
  video = List.filled_by(g.rng.below(5), _ => {
    first_line = g.rng.below(8)
    Band { first_line, lines: g.rng.below(9 - first_line), slots: g.few_slots(), address: 0 }
  })

  sound = List.filled_by(g.rng.below(5), _ => {
    Sample { first_line: g.rng.below(9), slots: g.few_slots(), address: 0, size: g.rng.below(12) }
  })

  Plan { line_slots: g.line_slots, lines: g.lines, video, sound }
}

// Makes some of a plan's jobs wait, and may add flips. It merges the two lists at random, and each
// job waits only for one that came before it, so there's no deadlock.
pub fn with_waits(plan: Plan, seed: u64) -> Plan {
  var g = Generator { rng: random.new(~seed), line_slots: 1, lines: 0, memory_size: 0 }
  var blits = List<Blit>(), steps = List<Step>(), next_step = 0
  (blit_rarity, step_rarity) = (g.pick([1, 3, 10]), g.pick([1, 3, 10, 300]))
  var units =
    List.filled(plan.copier.size, Unit.copier) + List.filled(plan.processor.size, Unit.processor)
  g.rng.shuffle(edit units)
  frame_lines = g.pick([0, 0, 1, 2, 5])
  flip_rarity = 1 + units.size / g.pick([3, 10, 30])
  for unit in units {
    if unit is :copier {
      after_step = g.recent(steps.size, blit_rarity)
      blits.push(Blit { ..plan.copier[blits.size], after_step })
    } else {
      steps.push(plan.processor[next_step])
      next_step += 1
    }

    if g.recent(blits.size, step_rarity) is some(blit) { steps.push(:wait_blit(blit)) }
    if frame_lines > 0 and g.rng.below(flip_rarity) == 0 { steps.push(:flip) }
  }

  Plan { ..plan, frame_lines, copier: blits, processor: steps }
}

// Makes most of a plan's samples loop.
pub fn with_loops(plan: Plan, seed: u64) -> Plan {
  var rng = random.new(~seed)
  Plan { ..plan, sound: plan.sound.map(sample => Sample { ..sample, loops: rng.below(4) > 0 }) }
}

// Makes a plan and its jobs about `times` as long, on the same memory. It has no samples.
pub fn slowed(plan: Plan, times: Size) -> Plan {
  Plan {
    ..plan,
    lines: plan.lines * times,
    frame_lines: plan.frame_lines * times,
    video: plan.video.map(band => Band {
      ..band,
      first_line: band.first_line * times,
      lines: band.lines * times,
      gap: -band.slots.count(),
    }),
    sound: [],
    copier: plan.copier.map(blit => Blit {
      ..blit,
      from: :fill(7),
      to: Place { ..blit.to, gap: -blit.width },
      rows: blit.rows * times,
      not_before: blit.not_before * times,
    }),
    processor: plan.processor.map(step => match step {
      :read(reading) => Step.read(Read { ..reading, pause: reading.pause * times })
      :write(writing) => :write(Write { ..writing, pause: writing.pause * times })
      :work(slots) => :work(slots * times)
      :wait_until(slot) => :wait_until(slot * times)
      :wait_blit(_) | :flip => step
    }),
  }
}

// Makes a small plan whose jobs wait for each other freely, so that many such plans are refused.
pub fn tangled_plan(seed: u64) -> Plan {
  var g = Generator { rng: random.new(seed), line_slots: 8, lines: 0, memory_size: 4 }
  g.lines = g.rng.below(6)
  (blits, steps) = (g.rng.below(6), g.rng.below(9))
  copier = List.filled_by(blits, _ => {
    Blit { ..g.blit(), after_step: if g.rng.below(2) == 0 { g.job_number(steps) } else { none } }
  })

  processor = List.filled_by(steps, _ => match g.rng.below(12) {
    0..=3 => Step.wait_blit(g.job_number(blits))
    4 => :flip
    else => g.step()
  })

  Plan { line_slots: g.line_slots, lines: g.lines, frame_lines: g.rng.below(3), copier, processor }
}

// One time in `rarity`, picks one of `count` jobs. That's most often the last.
fn Generator.recent(edit self, count: Size, rarity: Size) -> Size? {
  if count == 0 or @rng.below(rarity) > 0 { return none }
  count - 1 - @rng.below(min(@pick([1, 1, 3, 30]), count))
}

// Once in a while this is past the end of the list.
fn Generator.job_number(edit self, count: Size) -> Size {
  if count == 0 or @rng.below(20) == 0 { @pick([count, 1 << 56]) } else { @rng.below(count) }
}

fn Generator.pick(edit self, choices: [Int]) -> Int { choices[@rng.below(choices.size)] }

fn Generator.bytes(edit self, size: Size) -> List<u8> {
  List.filled_by(size, _ => u8(@rng.below(256)))
}

fn Generator.size(edit self) -> Size { @rng.below(min(@pick([3, 12, 200]), @memory_size) + 1) }

fn Generator.time(edit self) -> Size { @rng.below(@line_slots * @lines + 3) }

fn Generator.address(edit self, size: Size) -> Size { @rng.below(@memory_size - size + 1) }

// The rows may run down or up, overlap, or all be the same one.
fn Generator.place(edit self, width: Size, rows: Size) -> Place {
  address = @address(width)
  stride = (@address(width) - address) / max(rows - 1, 1)
  Place { address, gap: stride - width }
}

// The last slots of each 16 are for the three voices, though a rare band takes those too.
fn Generator.bands(edit self) -> List<Band> {
  var bands = List<Band>(), line = @rng.below(3)
  while line < @lines {
    lines = @rng.below(@lines - line + 1)
    density = @pick([0, 2, 5, 8])
    limit = if @rng.below(20) == 0 { 16 } else { 13 }
    wanted = @slots_where(slot => slot % 16 < limit).filter(_ => @rng.below(8) < density)
    slots = wanted.last_items(@memory_size)
    place = @place(slots.size, lines)
    band = Band { first_line: line, lines, slots: Slots.of(slots), address: place.address }
    bands.push(Band { ..band, gap: place.gap })
    line += lines + @pick([0, 0, 1, 3])
  }

  @rng.shuffle(edit bands)
  bands
}

fn Generator.sample(edit self, voice: Size) -> Sample {
  slots = @slots_where(slot => slot % 16 == 13 + voice)
  size = if slots.is_empty() { 0 } else { @size() }
  Sample {
    first_line: @rng.below(@lines + 2),
    slots: Slots.of(slots),
    address: @address(size),
    size,
  }
}

fn Generator.slots_where(self, is_wanted: fn(Size) -> Bool) -> List<Size> {
  List<Size>.filled_by(@line_slots, slot => slot).filter(is_wanted)
}

fn Generator.blit(edit self) -> Blit {
  width = @size()
  rows = @pick([0, 1, 1, 1, 2, 3, 9])
  from: Source = if @rng.below(3) == 0 { :fill(@bytes(1)[0]) } else { :memory(@place(width, rows)) }
  manner: Manner = if @rng.below(4) == 0 {
    :greedy
  } else {
    :polite(@pick([0, 1, 2, 3, 7, 62, 70]))
  }

  not_before = if @rng.below(3) == 0 { @time() } else { 0 }
  Blit { from, to: @place(width, rows), width, rows, not_before, manner }
}

fn Generator.step(edit self) -> Step {
  size = @size()
  pause = @pick([0, 0, 0, 0, 1, 1, 2, 3, 5, if size < 4 { 63 } else { 0 }])
  match @rng.below(12) {
    0 => :wait_until(@time())
    1 | 2 => :work(@size())
    3..=6 => :read(Read { address: @address(size), size, pause })
    else => :write(Write { address: @address(size), bytes: @bytes(size), pause })
  }
}

fn Generator.few_slots(edit self) -> Slots {
  Slots.of(List.filled_by(1 + @rng.below(3), _ => @rng.below(6) * (@line_slots / 6)))
}

// In the densest mode, the processor's accesses are far apart.
fn Generator.recurring_bands(edit self) -> List<Band> {
  modes = List.filled_by(2, _ => {
    density = @pick([2, 4, 7, 8])
    Slots.of(@slots_where(slot => slot % 16 < 13).filter(_ => @rng.below(8) < density))
  })

  var bands = List<Band>(), line = 0
  while line < @lines {
    lines = min(1 + @rng.below(@lines / 4), @lines - line)
    slots = modes[@rng.below(2)]
    place = @place(slots.count(), lines)
    bands.push(Band { first_line: line, lines, slots, address: place.address, gap: place.gap })
    line += lines + @pick([0, 0, @lines / 8])
  }

  bands
}

fn Generator.chain_of_blits(edit self) -> List<Blit> {
  first = @blit()
  [first]
    + List.filled_by(@rng.below(6), _ => Blit { ..@blit(), manner: first.manner, not_before: 0 })
}

// An access stays within the `room` bytes from `base`.
fn Generator.short_step(edit self, base: Size, room: Size, usual_pause: Size) -> Step {
  size = @rng.below(@pick([3, 3, 3, 20]))
  address = base + @rng.below(room - size + 1)
  pause = if @rng.below(10) == 0 { @pick([0, 3, 40]) } else { usual_pause }
  match @rng.below(300) {
    0 => :wait_until(@time() / 2)
    1 => :work(@pick([255, 256]))
    2..=99 => :work(@rng.below(9))
    100..=199 => :read(Read { address, size, pause })
    else => :write(Write { address, bytes: @bytes(size), pause })
  }
}
