// A stretch with no competition costs nothing, however long it is. The ones here are far too long
// to step through, or to keep a bit for each slot.
import arbiter { Band, Blit, Place, Plan, Sample, Schedule, Slots, Step, Unit }
import ./helpers { any_plan, cost_of, deal_cheaply, fill, reads, run_cheaply }
import ./model

// The ways in which the processor can leave the memory alone.
type Rest = wait | work | pause | blit | flip

// The units that can have every slot for a while.
type Holder = copier | video

// Moves a plan's jobs down by some lines.
fn delayed(plan: Plan, lines: Size) -> Plan {
  slots = lines * plan.line_slots
  Plan {
    line_slots: plan.line_slots,
    lines: plan.lines + lines,
    video: plan.video.map(band => Band { ..band, first_line: band.first_line + lines }),
    sound: plan.sound.map(sample => Sample { ..sample, first_line: sample.first_line + lines }),
    copier: plan.copier.map(blit => Blit { ..blit, not_before: blit.not_before + slots }),
    processor: plan.processor.map(step => match step {
      :wait_until(slot) => Step.wait_until(slot + slots)
      else => step
    }),
  }
}

// The processor reads a byte, and rests for some lines before the plan begins.
fn after_rest(plan: Plan, lines: Size, rest: Rest) -> Plan {
  (later, slots) = (delayed(plan, lines), lines * plan.line_slots)
  step: Step = match rest {
    :wait => :wait_until(slots)
    :work => :work(slots - 1)
    :pause => reads(1, pause: slots - 2)
    :blit => :wait_blit(0)
    :flip => :flip
  }

  awaited: List<Blit> = if rest is :blit { [Blit { ..fill(0), not_before: slots }] } else { [] }
  Plan {
    ..later,
    frame_lines: if rest is :flip { lines } else { 0 },
    copier: awaited + later.copier,
    processor: [reads(1), step] + later.processor,
  }
}

// One unit has every slot of some lines before the plan begins. The blits that may start at once
// are queued behind it, and behind video the processor is too.
fn after_hold(plan: Plan, lines: Size, holder: Holder) -> Plan {
  (later, slots) = (delayed(plan, lines), lines * plan.line_slots)
  queued = later.copier.map(blit => {
    if blit.not_before == slots { Blit { ..blit, not_before: 0 } } else { blit }
  })

  manner = plan.copier.first()?.manner else :greedy
  long = Blit { from: :fill(0), to: Place { address: 0 }, width: slots, manner }
  match holder {
    :copier => {
      Plan { ..later, copier: [long] + queued, processor: [:wait_until(slots)] + later.processor }
    }
    :video => {
      all = Slots.of(List.filled_by(plan.line_slots, slot => slot))
      video = later.video + [Band { first_line: 0, lines, slots: all, address: 0 }]
      Plan {
        ..later,
        video,
        copier: [Blit { ..long, width: 1 }] + queued,
        processor: [reads(1)] + later.processor,
      }
    }
  }
}

test "a run may go on long after the processor's last step" {
  plan = Plan { line_slots: 228, lines: 1 << 40, processor: [reads(1)] }
  outcome = arbiter.run(plan, [7])
  expect outcome.processor == [7] and outcome.schedule.steps_done == [1]
}

test "a rest of any length only delays what comes after it" (seed: u64, rest: Rest, extra: u16) {
  (plan, memory) = any_plan(seed)
  more_lines = (1 << 47) + Int(extra)
  delay = more_lines * plan.line_slots
  short = model.run(after_rest(plan, 2, rest), memory) else panic("the plan has no clash")
  long = arbiter.run(after_rest(plan, 2 + more_lines, rest), memory)

  expect (long.memory, long.processor) == (short.memory, short.processor)
  expect (long.video, long.sound) == (short.video, short.sound)
  expect long.schedule.steps_done == [1] + short.steps_done[1..].map(slot => slot + delay)
  expect long.schedule.blits_done == short.blits_done.map(slot => slot + delay)
  expect long.schedule.processor_waits == short.processor_waits

  chart = long.schedule.chart
  expect List.filled_by(plan.lines, line => chart.line_text(2 + more_lines + line)).join("")
    == short.chart[2 * plan.line_slots..]
  for unit in Unit.all { expect chart.total(unit) == short.chart.count(unit.symbol) }
  busy = short.chart.bytes[1..].find_where(letter => letter != '.')
  expect chart.next_busy(1) == busy.map(offset => 1 + offset + delay)
}

test "lines after every job has finished change nothing" (seed: u64) {
  (plan, memory) = any_plan(seed)
  short = arbiter.run(Plan { ..plan, lines: (1 << 20) / plan.line_slots }, memory)
  long = arbiter.run(Plan { ..plan, lines: (1 << 56) / plan.line_slots }, memory)
  (early, late) = (short.schedule, long.schedule)

  expect early.steps_done.size == plan.processor.size and early.blits_done.size == plan.copier.size
  expect (long.memory, long.processor) == (short.memory, short.processor)
  expect (long.video, long.sound) == (short.video, short.sound)
  expect (late.steps_done, late.blits_done) == (early.steps_done, early.blits_done)
  expect late.processor_waits == early.processor_waits
  for unit in Unit.all { expect late.chart.total(unit) == early.chart.total(unit) }
  expect late.chart.next_busy(early.chart.size()) is none
}

test "a long blit with the memory to itself may have another after it" {
  long = Blit { from: :fill(0), to: Place { address: 0 }, width: 1 << 55 }
  plan = Plan { line_slots: 256, lines: 1 << 48, copier: [long, Blit { ..long, width: 1 }] }
  expect arbiter.deal(plan).blits_done == [1 << 55, (1 << 55) + 1]
}

test "a game may rest for a long blit, and then for a long frame" {
  plan = Plan {
    line_slots: 256,
    lines: 1 << 40,
    frame_lines: 1 << 38,
    copier: [
      Blit { ..fill(1 << 46, after_step: 0), manner: each(:greedy, :polite(0), :polite(3)) },
    ],
    processor: [:work(1), :wait_blit(0), :flip],
  }

  schedule = arbiter.deal(plan)
  expect schedule.steps_done == [1, (1 << 46) + 1, 1 << 47] and schedule.slack == [-1]
  expect cost_of(plan).speed == 50
}

const long_rest = 1 << 40

// There are so many steps that the run is cut at the wait, though its slot has long passed by then.
fn late_for_a_cut(first: Step, copier: [Blit], last: Step = reads(1 << 40)) -> Plan {
  processor = [first] + List.filled(8191, Step.work(0)) + [:wait_until(256), last]
  Plan { line_slots: 256, lines: long_rest / 256 + 1, copier, processor }
}

// Returns the copier's slots, the processor's slots and its waits.
fn counts(schedule: Schedule) -> (Size, Size, Size) {
  (schedule.chart.total(:copier), schedule.chart.total(:processor), schedule.processor_waits)
}

test "a plan with many steps may rest for a blit that starts late" {
  schedule =
    deal_cheaply(late_for_a_cut(:wait_blit(0), [Blit { ..fill(1), not_before: long_rest }]))
  expect counts(schedule) == (1, 255, 0)
  expect schedule.blits_done == [long_rest + 1] and schedule.steps_done.size == 8193
}

test "a plan with many steps may begin with long work" {
  expect counts(deal_cheaply(late_for_a_cut(:work(long_rest), []))) == (0, 256, 0)
}

test "a plan with many steps may stall for a long blit" {
  expect counts(deal_cheaply(late_for_a_cut(:work(0), [fill(long_rest)])))
    == (long_rest, 256, long_rest - 256)
}

test "a plan with many steps may rest until it's too late for a slow read" {
  blit = Blit { ..fill(1), not_before: long_rest }
  plan = late_for_a_cut(:wait_blit(0), [blit], last: reads(1 << 20, pause: 59_735))
  expect counts(run_cheaply(plan, List.filled(1 << 20, 0)).schedule) == (1, 0, 0)
}

// After 100 lines, the processor has waited as long as any of the generator's blits promises.
test "a unit that has every slot only delays what comes after it" (
  seed: u64,
  holder: Holder,
  extra: u16,
) {
  (plan, _) = any_plan(seed)
  more_lines = (1 << 47) + Int(extra)
  delay = more_lines * plan.line_slots
  short = arbiter.deal(after_hold(plan, 100, holder))
  long = arbiter.deal(after_hold(plan, 100 + more_lines, holder))

  expect long.steps_done == short.steps_done.map(slot => slot + delay)
  expect long.blits_done == short.blits_done.map(slot => slot + delay)
  expect long.processor_waits == short.processor_waits + if holder is :video { delay } else { 0 }
  for line in 99..short.chart.lines {
    expect long.chart.line_text(line + more_lines) == short.chart.line_text(line)
  }
}

type Stretch = rest(Rest) | hold(Holder)

// Jobs that would be dear if they had a long stretch to themselves.
type Load = long_read | slow_read | brief_reads | lone_reads | starved_copier

// The jobs that the processor comes to after a stretch. Each load has enough steps to be a piece.
type Loads = List<Load> where 2 <= it.size <= 5

// Each load is behind a wait for a slot within the stretch.
fn with_loads(stretch: Stretch, lines: Size, loads: Loads) -> Plan {
  empty = Plan { line_slots: 64, lines: 10 }
  var plan = match stretch {
    :rest(rest) => after_rest(empty, lines, rest)
    :hold(holder) => after_hold(empty, lines, holder)
  }

  for index, load in loads {
    plan.processor.push(:wait_until((index + 1) * lines))
    if load is :starved_copier {
      plan.copier.push(Blit { ..fill(1, plan.processor.size - 1), manner: :polite(0) })
    }

    plan.processor.append(List.filled_by(1 << 13, step => match load {
      :long_read | :starved_copier => reads(1 << 56)
      :slow_read => reads(1 << 20, pause: 59_735)
      :brief_reads => reads(254, pause: 255)
      :lone_reads => if step % 2 == 0 { reads(1) } else { :work(1 << 20) }
    }))
  }

  plan
}

test "a stretch of any length is cheap, whatever steps are held up behind it" (
  stretch: Stretch,
  loads: Loads,
) {
  more_lines = 1 << 47
  short = deal_cheaply(with_loads(stretch, 100, loads))
  long = deal_cheaply(with_loads(stretch, 100 + more_lines, loads))

  expect long.steps_done.size == short.steps_done.size
  expect long.chart.total(:processor) == short.chart.total(:processor)
  for line in 99..short.chart.lines {
    expect long.chart.line_text(line + more_lines) == short.chart.line_text(line)
  }
}
