// Carries out the accesses of a dealt chart. The order of two accesses only matters if they touch
// one byte and one of them writes it, so each unit makes as many at once as it safely can.
part proofs/machine

import parallel
import ../core/bits
import ../core/chart { shared_slots }
import ../core/fetch { Fetch, are_fetches_of, is_fetch_of, reads_in_own_slot }
import ../core/plan { Blit, Place, Plan, Sample, Step }
import ../core/reservations { are_uses_by, use_by }
import ../core/rules { Run, copied_before, served_before }
import ../core/schedule { Schedule }
import ../core/setup { Setup, with_lengths_checked }
import ../core/slots { Slots }
import ../core/threads
import ./block { Block, Span }
import ./copier { Copier, Reach }
import ./footprint { Access, Footprint }
import ./moves { Contents, History, Move, Stint, byte_in }
import ./program { Program, has_made }
import ./streams { Source, Streams }
import ./survey { Survey }

// A race within this many slots is stepped through, as that's quicker than narrowing it down.
const short_race = 32

// Copying this much memory takes no longer than one of the processor's steps.
const bytes_per_step = 8

// The copier has this once its blits are done.
const no_blit = Blit { from: :fill(0), to: Place { address: 0 }, width: 0 }

pub data Outcome {
  memory: List<u8>,

  // The bytes that each band and each sample fetched, and all those that the processor read.
  video: List<List<u8>>,
  sound: List<List<u8>>,
  processor: List<u8>,

  schedule: Schedule,
}

// The copier has made its accesses before the slot `now`. The processor may be ahead of that, and
// the streams behind.
type Machine {
  dealt: read Schedule,
  blits: [Blit],
  memory: List<u8>,
  streams: Streams,
  program: Program,
  now: Size = 0,
  copier: Copier,
  blit_index: Size = 0,

  // When the processor's current step starts. Any slots that it has before then are done.
  step_start: Size = 0,
  scene: ProofOnly<Scene>,
}

// The slots from now up to `end`, and how many the current blit and the current step have there.
data Window { end: Size, copier_slots: Size, processor_slots: Size }

// Whether each read got what was there in its slot, and the memory is as the last slot left it.
pub spec fn reads_in_order(outcome: Outcome, plan: Plan, memory: [u8]) -> Bool {
  history = History.of(Run.of(plan), memory)
  last = history.at(plan.lines * plan.line_slots)
  outcome.memory == last.memory
    and outcome.processor == last.seen
    and outcome.video.size == plan.video.size
    and outcome.sound.size == plan.sound.size
    and (every index, band in plan.video {
      is_stream(
        outcome.video[index],
        history,
        plan,
        band.first_line,
        band.slots,
        band.lines * band.slots.width(),
        Place { address: band.address, gap: band.gap },
      )
    })
    and every index, sample in plan.sound {
      is_sound_stream(outcome.sound[index], history, plan, sample)
    }
}

// A looping sample that has any bytes fetches one in each of its slots until the run ends, and
// never skips or repeats one at the join.
pub spec fn is_sound_stream(bytes: [u8], history: History, plan: Plan, sample: Sample) -> Bool {
  Sample { first_line, slots, address, size, loops } = sample
  if not loops or size == 0 {
    return is_stream(bytes, history, plan, first_line, slots, size, Place { address })
  }

  width = slots.width()
  bytes.size == max(plan.lines - first_line, 0) * width and every byte, value in bytes {
    width > 0
      and value == history.byte_at(
        (first_line + byte / width) * plan.line_slots + slots.nth(byte % width),
        address + byte % size,
      )
  }
}

// Whether these are the bytes that are there in some slots of each line, until there are `size` of
// them or the run ends.
pub spec fn is_stream(
  bytes: [u8],
  history: History,
  plan: Plan,
  first_line: Int,
  slots: Slots,
  size: Int,
  place: Place,
) -> Bool {
  width = slots.width()
  bytes.size == min(size, max(plan.lines - first_line, 0) * width) and every byte, value in bytes {
    width > 0
      and value == history.byte_at(
        (first_line + byte / width) * plan.line_slots + slots.nth(byte % width),
        place.address + byte + byte / width * place.gap,
      )
  }
}

pub fn run(plan: Plan, take memory: List<u8>) -> Outcome {
  claim if succeeds { schedule.follows(result.schedule, Run.of(plan)) }
  claim if succeeds {
    every line in 0..plan.lines { plan.reserves_once(line) }
  }

  claim if succeeds {
    rules.has_no_deadlock(plan.copier, plan.processor, plan.frame_lines)
  }

  claim if succeeds { reads_in_order(result, plan, memory) }

  found = with_lengths_checked(plan, () => Survey.of(plan, memory.size))
  setup = Setup.new(plan, found.script, found.stream_bytes)
  dealt = schedule.complete(setup)
  carry_out(plan, found, setup.fetches, dealt, memory)
}

// Makes each access in the slot that it was dealt, and gathers the outcome.
inline fn carry_out(
  plan: Plan,
  found: Survey,
  fetches: [Fetch],
  take dealt: Schedule,
  take memory: List<u8>,
) -> Outcome {
  proved require are_of_plan(plan, found, fetches, dealt)
  claim identical(result.schedule, dealt) and reads_in_order(result, plan, memory)

  is_apart = should_run_apart(plan, found, memory.size)
  var machine = Machine.new(plan, found, fetches, dealt, memory, proof_only(is_apart))
  spec scene = machine.scene
  if is_apart { machine.perform_apart(found.steps) } else { machine.perform(found.devices) }

  var video = (take machine.streams).finish(machine.memory, dealt.chart.size())
  proof streams_are_the_plans(scene, plan, video)
  sound = video.split_off(plan.video.size)
  processor = (take machine.program).into_stream()
  Outcome { memory: take machine.memory, video, sound, processor, schedule: dealt }
}

// Returns true if it's both safe and quicker to give the processor a thread of its own, and a copy
// of the memory.
inline fn should_run_apart(plan: Plan, found: Survey, memory_size: Size) -> Bool {
  claim if result { found.steps.is_apart_from(found.devices) }

  threads.are_worth_it(plan.processor.size)
    and memory_size <= bytes_per_step * plan.processor.size
    and not found.steps.conflicts_with(found.devices)
}

inline fn Machine.new(
  plan: Plan,
  found: Survey,
  fetches: [Fetch],
  dealt: read Schedule,
  take memory: List<u8>,
  is_apart: ProofOnly<Bool>,
) -> Machine {
  proved require are_of_plan(plan, found, fetches, dealt)
  proved require if is_apart { found.steps.is_apart_from(found.devices) }
  spec scene = scene_of(plan, fetches, old memory, found.devices, found.steps, is_apart)
  claim result.is_fresh() and identical(result.scene, scene)

  undisturbed = threads.filled_by(fetches.size, fetches.size, index => {
    streams.undisturbed(fetches[index], plan.lines, memory)
  })

  proof scene_is_sound(plan, fetches, memory, found.devices, found.steps, is_apart)
  proof only_footprints_are_written(scene)
  Machine {
    dealt,
    blits: plan.copier,
    memory,
    streams: Streams.new(
      fetches,
      plan.line_slots,
      undisturbed,
      found.devices,
      found.steps,
      proof_only(scene.source),
    ),
    program: Program.new(plan.processor, min(found.bytes_read, dealt.chart.size())),
    copier: Copier.new(plan.copier.first() else no_blit),
    scene: proof_only(scene),
  }
}

// The processor runs ahead through the steps that the devices can't notice or affect. At any other
// step it waits for them to catch up, as it does at a step that the end of the run cuts short.
fn Machine.perform(edit self, devices: Footprint) {
  proved require @is_fresh() and not @scene.is_apart and identical(devices, @scene.devices)
  claim @has_finished() and identical(@scene, old @scene)

  proof starts_in_step(self)
  steps_done = @dealt.steps_done[..]
  loop {
    invariant @is_at(@now) and identical(@scene, old @scene) and identical(@dealt, old @dealt)

    spec earlier = self
    @program.run_ahead(
      edit @memory,
      steps_done.size,
      (access, span) => devices.conflicts(access, span),
    )
    @step_start = steps_done[..@program.index].last() else 0
    proof runs_ahead(earlier, self)
    end = steps_done.get(@program.index) else break
    spec waiting = self
    @perform_until(end)
    spec caught_up = self
    @program.start_next_step()
    proof starts_next_step(waiting, caught_up, self)
  }

  @perform_until(@dealt.chart.size())
  proof ends_in_step(self)
}

// If the processor shares no region with the devices, it can run beside them on a copy of the
// memory.
fn Machine.perform_apart(edit self, steps: Footprint) {
  proved require @is_fresh() and @scene.is_apart and identical(steps, @scene.steps)
  claim @has_finished() and identical(@scene, old @scene)

  (steps_done, run_end) = (@dealt.steps_done[..], @dealt.chart.size())
  last_done = steps_done.last() else 0
  proof last_step_is_cut_short(self, last_done)
  cut_short = @dealt.chart.count(:processor, last_done, run_end)
  var program = replace(edit @program, Program.new([], 0)), memory = copy @memory
  @step_start = run_end
  proof starts_apart(old self, self)
  _ = parallel.both_complete(
    () => @perform_until(run_end),
    () => run_alone(edit program, edit memory, steps_done.size, cut_short),
  )

  spec devices_done = self
  steps.copy_written(from: memory, to: edit @memory)
  proof halves_join(devices_done, Contents { memory, seen: program.seen() }, @memory)
  @program = program
}

// Makes the accesses of the first `steps` steps, and `more` of the next.
inline fn run_alone(edit program: Program, edit memory: [u8], steps: Size, more: Size) {
  proved require program.index == 0 and program.offset == 0
  proved require more == 0
    or (program.steps.get(steps) is some(step) and more <= rules.accesses_of(step))
  claim has_made(program, memory, old program, old memory)
  claim program.served() == served_before(program.steps, steps) + more

  spec first = Contents { memory, seen: program.seen() }
  program.run_ahead(edit memory, steps, (_, _) => false)
  spec middle = program.served()
  program.advance(edit memory, more)
  proof moves.moves_join(
    first,
    moves.step_moves(program.steps, program.steps.size),
    0,
    middle,
    middle + more,
  )
}

// Cuts the time before `end` into windows in which no blit or stream starts, and no stream is
// dropped.
fn Machine.perform_until(edit self, end: Size) {
  proved require @is_at(@now) and @is_in_step(end)
  claim @is_at(@now) and @now == max(old @now, end) and @is_like(old self)

  while @now < end {
    // Between windows, the machine is as if every earlier slot had been stepped through.
    invariant @is_at(@now) and old @now <= @now <= max(old @now, end) and @is_like(old self)

    @skip_finished_blits()
    proof streams_may_read(self, @now)
    next_stream = @streams.catch_up(@memory, @now) else end
    next_blit = if @now < @copier.blit.not_before {
      @copier.blit.not_before
    } else {
      @blit_end() else end
    }

    window_end = min(end, min(next_stream, next_blit))
    proof stays_in_blit(self, window_end, end)
    @perform_window(@window_until(window_end))
  }
}

inline fn Machine.skip_finished_blits(edit self) {
  proved require @is_at(@now)
  claim @is_at(@now) and @now == old @now and @is_like(old self)
  claim if @dealt.blits_done.get(@blit_index) is some(end) { end > @now }

  while @blit_end() is some(blit_end) and blit_end <= @now {
    spec earlier = self
    @blit_index += 1
    @copier = Copier.new(@blits.get(@blit_index) else no_blit)
    proof starts_next_blit(earlier, self)
  }
}

inline fn Machine.window_until(self, end: Size) -> Window {
  proved require @is_at(@now) and @may_reach(end) and @now <= end
  claim result.end == end and @has_window(result)

  proof counts_in_window(self, end)
  dealt = @dealt.chart
  Window {
    end,
    copier_slots: if @blit_end() == end { @copier.left() } else { dealt.count(:copier, @now, end) },
    processor_slots: if @step_start < end {
      dealt.count(:processor, max(@now, @step_start), end)
    } else {
      0
    },
  }
}

// Makes a window's accesses a unit at a time if nothing in it races, and otherwise halves it.
// allow(may-not-terminate): each call has half of the window, so they go at most 56 deep.
fn Machine.perform_window(edit self, window: Window) {
  proved require @is_at(@now) and @has_window(window)
  claim @is_at(@now) and @now == window.end and @is_in_window(old self)

  if @make_way(window) {
    @make_accesses(window)
  } else if window.end - @now > short_race {
    middle = (@now + window.end) / 2
    proof reaches_earlier(self, middle, window.end)
    early = @window_until(middle)

    @perform_window(early)
    @perform_window(Window {
      end: window.end,
      copier_slots: window.copier_slots - early.copier_slots,
      processor_slots: window.processor_slots - early.processor_slots,
    })
  } else {
    while @now < window.end { @step_through(window.end) }
  }
}

// Gets the streams ready for the other units' accesses in a window. Returns false if they race.
inline fn Machine.make_way(edit self, window: Window) -> Bool {
  proved require @is_at(@now) and @has_window(window)
  claim @is_at(@now) and @now == old @now and @is_in_window(old self)
  claim if result { @is_clear(@now, window.end) }

  end = window.end
  blit = @copier.reach(window.copier_slots)
  (access, span) = @program.reach(window.processor_slots)
  if span.overlaps(blit.writes) { return false }
  if access is :writing and span.overlaps(blit.reads) { return false }
  proof streams_may_read(self, @now)
  is_clear = (access is :reading or @streams.make_way(@memory, span, @now, end))
    and @streams.make_way(@memory, blit.writes, @now, end)
  proof if is_clear { spans_are_clear(self, window, blit, access, span) }
  is_clear
}

// Makes all of the copier's accesses in a window, and then all of the processor's.
inline fn Machine.make_accesses(edit self, window: Window) {
  proved require @is_at(@now) and @has_window(window) and @is_clear(@now, window.end)
  claim @is_at(@now) and @now == window.end and @is_in_window(old self)

  @copier.advance(edit @memory, window.copier_slots)
  spec between = @memory
  @program.advance(edit @memory, window.processor_slots)
  @now = window.end
  proof passes_window(old self, self, between, old @now, window.end)
}

// Makes the accesses in one mask of slots, in their order.
fn Machine.step_through(edit self, end: Size) {
  proved require @is_at(@now) and @may_reach(end) and @now < end
  claim @is_at(@now) and old @now < @now <= end and @is_in_window(old self)

  (copier_slots, processor_slots, mask_end) = shared_slots(@dealt.chart, @now, end)
  var slots = copier_slots | (processor_slots & ~bits.before(max(@step_start - @now, 0)))
  proof masks_are_due(self, copier_slots, processor_slots, mask_end)
  spec var reached = @now
  while slots != 0 {
    invariant @is_at(reached)
      and @now == old @now
      and @is_in_window(old self)
      and @now <= reached <= mask_end
    invariant every bit in 0..64 {
      has_bit(slots, bit) == (reached <= @now + bit < mask_end and @is_due(@now + bit))
    }

    offset = slots.trailing_zeros()
    proof bits.drops_first_slot(slots)
    prove every slot in reached..@now + offset { not @is_due(slot) }

    slots &= slots - 1
    proof reaches_earlier(self, @now + offset + 1, end)
    is_processor = (processor_slots >> offset) & 1 == 1
    @make_access(@now + offset, is_processor)
    spec reached = @now + offset + 1
  }

  proof idles(self, reached, mask_end, end)
  @now = mask_end
}

// Makes the access in one slot.
inline fn Machine.make_access(edit self, slot: Size, is_processor: Bool) {
  proved require @is_at(slot)
    and @may_reach(slot + 1)
    and @is_due(slot)
    and is_processor == @scene.run().serves(slot)
  claim @is_at(slot + 1) and @now == old @now and @is_in_window(old self)

  proof streams_may_read(self, slot)
  proof has_one_access(self, slot)
  written = if is_processor { @program.next_write() } else { @copier.next_write() }
  if written is some(address) { @streams.make_way_for_byte(@memory, address, slot) }
  proof slot_is_clear(self, slot, written)
  spec ready = self
  if is_processor { @program.advance(edit @memory, 1) } else { @copier.step(edit @memory) }
  proof passes_window(
    ready,
    self,
    if is_processor { ready.memory } else { @memory },
    slot,
    slot + 1,
  )
}

// Returns when the current blit finishes, if that's within the run.
inline fn Machine.blit_end(self) -> Size? { @dealt.blits_done.get(@blit_index) }
