// Carries out the accesses of a dealt chart. The order of two accesses only matters if they touch
// one byte and one of them writes it, so each unit makes as many at once as it safely can.
import parallel
import ../core/bits
import ../core/chart { free_slots }
import ../core/plan { Blit, Place, Plan }
import ../core/rules
import ../core/schedule { Schedule }
import ../core/threads
import ./copier { Copier }
import ./footprint { Footprint }
import ./moves
import ./program { Program }
import ./streams { Streams }
import ./survey

// A race within this many slots is stepped through, as that's quicker than narrowing it down.
const short_race = 32

// Copying this much memory takes no longer than one of the processor's steps.
const bytes_per_step = 8

// The copier has this once its blits are done.
const no_blit = Blit { from: :fill(0), to: Place { address: 0 }, width: 0 }

pub data Outcome {
  memory: List<u8>,

  // The bytes that each band and each sample fetched, and all those that the processor read.
  video: List<List<u8>>,
  sound: List<List<u8>>,
  processor: List<u8>,

  schedule: Schedule,
}

// The copier has made its accesses before the slot `now`. The processor may be ahead of that, and
// the streams behind.
type Machine {
  dealt: read Schedule,
  blits: [Blit],
  memory: List<u8>,
  streams: Streams,
  program: Program,
  now: Size = 0,
  copier: Copier,
  blit_index: Size = 0,

  // When the processor's current step starts. Any slots that it has before then are done.
  step_start: Size = 0,
}

// The slots from now up to `end`, and how many the current blit and the current step have there.
data Window { end: Size, copier_slots: Size, processor_slots: Size }

pub fn run(plan: Plan, take memory: List<u8>) -> Outcome {
  jobs = plan.video.size + plan.sound.size + plan.copier.size + plan.processor.size
  (devices, (script, steps)) = threads.both(
    jobs,
    () => survey.of_devices(plan, memory.size),
    () => survey.of_steps(plan.processor, memory.size),
  )

  setup = schedule.set_up(plan)
  fetches = setup.fetches[..]
  dealt = schedule.complete(setup, plan.copier, script)
  undisturbed = threads.filled_by(fetches.size, fetches.size, index => {
    streams.undisturbed(fetches[index], plan.lines, memory)
  })

  var machine = Machine {
    dealt,
    blits: plan.copier,
    memory,
    streams: Streams.new(
      fetches,
      plan.line_slots,
      undisturbed,
      devices,
      steps.footprint,
      proof_only(
        streams.Source {
          fetches,
          line_slots: plan.line_slots,
          lines: plan.lines,
          history: moves.History.of(rules.Run.of(plan), memory),
        }
      ),
    ),
    program: Program.new(plan.processor, min(steps.bytes_read, dealt.chart.size())),
    copier: Copier.new(plan.copier.first() else no_blit),
  }

  is_worth_a_copy = threads.are_worth_it(plan.processor.size)
    and machine.memory.size <= bytes_per_step * plan.processor.size
  if is_worth_a_copy and not steps.footprint.conflicts_with(devices) {
    machine.perform_apart(steps.footprint)
  } else {
    machine.perform(devices)
  }

  var video = (take machine.streams).finish(machine.memory, dealt.chart.size())
  sound = video.split_off(plan.video.size)
  processor = (take machine.program).into_stream()
  Outcome { memory: take machine.memory, video, sound, processor, schedule: dealt }
}

// The processor runs ahead through the steps that the devices can't notice or affect. At any other
// step it waits for them to catch up, as it does at a step that the end of the run cuts short.
fn Machine.perform(edit self, devices: Footprint) {
  steps_done = @dealt.steps_done[..]
  loop {
    @program.run_ahead(
      edit @memory,
      steps_done.size,
      (access, span) => devices.conflicts(access, span),
    )
    @step_start = steps_done[..@program.index].last() else 0
    @perform_until(steps_done.get(@program.index) else break)
    @program.start_next_step()
  }

  @perform_until(@dealt.chart.size())
}

// If the processor shares no page with the devices, it can run beside them on a copy of the memory.
fn Machine.perform_apart(edit self, steps: Footprint) {
  (steps_done, run_end) = (@dealt.steps_done[..], @dealt.chart.size())
  cut_short = @dealt.chart.count(:processor, steps_done.last() else 0, run_end)
  var program = replace(edit @program, Program.new([], 0)), memory = copy @memory
  @step_start = run_end
  _ = parallel.both_complete(
    () => @perform_until(run_end),
    () => {
      program.run_ahead(edit memory, steps_done.size, (_, _) => false)
      program.advance(edit memory, cut_short)
    },
  )

  steps.copy_written(from: memory, to: edit @memory)
  @program = program
}

// Cuts the time before `end` into windows in which no blit or stream starts.
fn Machine.perform_until(edit self, end: Size) {
  while @now < end {
    while @blit_end() is some(blit_end) and blit_end <= @now {
      @blit_index += 1
      @copier = Copier.new(@blits.get(@blit_index) else no_blit)
    }

    next_stream = @streams.start_due(@memory, @now) else end
    next_blit = if @now < @copier.blit.not_before {
      @copier.blit.not_before
    } else {
      @blit_end() else end
    }

    @perform_window(@window_until(min(end, min(next_stream, next_blit))))
  }
}

inline fn Machine.window_until(self, end: Size) -> Window {
  chart = @dealt.chart
  Window {
    end,
    copier_slots: if @blit_end() == end { @copier.left() } else { chart.count(:copier, @now, end) },
    processor_slots: if @step_start < end {
      chart.count(:processor, max(@now, @step_start), end)
    } else {
      0
    },
  }
}

// Makes a window's accesses a unit at a time if nothing in it races, and otherwise halves it.
// allow(may-not-terminate): each call has half of the window, so they go at most 56 deep.
fn Machine.perform_window(edit self, window: Window) {
  if @make_way(window) {
    @copier.advance(edit @memory, window.copier_slots)
    @program.advance(edit @memory, window.processor_slots)
    @now = window.end
  } else if window.end - @now > short_race {
    early = @window_until((@now + window.end) / 2)

    @perform_window(early)
    @perform_window(Window {
      end: window.end,
      copier_slots: window.copier_slots - early.copier_slots,
      processor_slots: window.processor_slots - early.processor_slots,
    })
  } else {
    while @now < window.end {
      @step_through(window.end, is_copier_busy: window.copier_slots > 0)
    }
  }
}

// Gets the streams ready for the other units' accesses in a window. Returns false if they race.
inline fn Machine.make_way(edit self, window: Window) -> Bool {
  end = window.end
  blit = @copier.reach(window.copier_slots)
  (access, span) = @program.reach(window.processor_slots)
  if span.overlaps(blit.writes) { return false }
  if access is :writing {
    if span.overlaps(blit.reads) or not @streams.make_way(@memory, span, @now, end) { return false }
  }

  @streams.make_way(@memory, blit.writes, @now, end)
}

// Makes the accesses in one mask of slots, in their order.
fn Machine.step_through(edit self, end: Size, is_copier_busy: Bool) {
  (others, processor, mask_end) = free_slots(@dealt.chart, @now, end)
  var slots = processor & ~bits.before(max(@step_start - @now, 0))
  if is_copier_busy { slots |= others }
  while slots != 0 {
    offset = slots.trailing_zeros()
    slots &= slots - 1
    if (processor >> offset) & 1 == 1 {
      (access, span) = @program.reach(1)
      if access is :writing {
        @streams.make_way_for_byte(@memory, span.start, @now + offset)
      }

      @program.advance(edit @memory, 1)
    } else {
      if @copier.next_write() is some(to) { @streams.make_way_for_byte(@memory, to, @now + offset) }
      @copier.step(edit @memory)
    }
  }

  @now = mask_end
}

// Returns when the current blit finishes, if that's within the run.
inline fn Machine.blit_end(self) -> Size? { @dealt.blits_done.get(@blit_index) }
