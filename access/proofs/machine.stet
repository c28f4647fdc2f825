part of machine

// What a machine's run should do. If the processor runs apart, the machine's own history has none
// of its moves.
spec data Scene { source: Source, devices: Footprint, steps: Footprint, is_apart: Bool }

spec fn scene_of(
  plan: Plan,
  fetches: [Fetch],
  memory: [u8],
  devices: Footprint,
  steps: Footprint,
  is_apart: Bool,
) -> Scene {
  whole = History.of(Run.of(plan), memory)
  history = if is_apart { History { ..whole, processor: [] } } else { whole }
  Scene {
    source: Source { fetches, line_slots: plan.line_slots, lines: plan.lines, history },
    devices,
    steps,
    is_apart,
  }
}

// Whether the survey, the fetches and the schedule are all this plan's.
spec fn are_of_plan(plan: Plan, found: Survey, fetches: [Fetch], dealt: Schedule) -> Bool {
  found.covers(plan)
    and are_fetches_of(fetches, plan)
    and are_uses_by(Run.of(plan).uses, fetches, plan.line_slots)
    and schedule.follows(dealt, Run.of(plan))
}

spec fn Scene.history(self) -> History { @source.history }

spec fn Scene.run(self) -> Run { @source.history.run }

spec fn Scene.whole(self) -> History { History.of(@run(), @history().memory) }

spec fn Scene.end(self) -> Int { @run().uses.size }

spec fn access_of(move: Move) -> Access {
  if move.writes() { :writing } else { :reading }
}

spec fn are_in(footprint: Footprint, all: [Move]) -> Bool {
  every move in all { footprint.has(access_of(move), move.address()) }
}

// Whether the devices can neither notice nor affect these moves of the processor.
spec fn are_private(devices: Footprint, all: [Move], start: Int, end: Int) -> Bool {
  every index in start..end {
    if all.get(index) is some(move) { not devices.may_race(access_of(move), move.address()) }
  }
}

spec fn Scene.is_sound(self) -> Bool {
  opaque

  (history, run, whole) = (@history(), @run(), @whole())
  run.start == 0
    and run.copied_by(0) == 0
    and run.served_by(0) == 0
    and @end() == @source.lines * @source.line_slots
    and history.copier == whole.copier
    and history.processor == (if @is_apart { [] } else { whole.processor })
    and (every move in whole.copier { move is not :read(_) })
    and moves.are_processors(whole.processor)
    and are_in(@devices, whole.copier)
    and are_in(@steps, whole.processor)
    and (not @is_apart or @steps.is_apart_from(@devices))
    and (every fetch in @source.fetches {
      fetch.fits(@source.line_slots)
        and every byte in 0..fetch.size { @devices.has(:reading, streams.address_of(fetch, byte)) }
    })
    and every slot, use in run.uses { use is not :free or @source.reads_none_in(slot) }
}

// The footprints have every byte that the jobs' moves touch.
proof fn blits_are_in(devices: Footprint, blits: [Blit], count: Int) {
  require every blit in blits { survey.has_blit(devices, blit) }
  claim are_in(devices, moves.blit_moves(blits, count))
    and every move in moves.blit_moves(blits, count) { move is not :read(_) }

  if count > 0 { blits_are_in(devices, blits, count - 1) }
}

proof fn steps_are_in(footprint: Footprint, steps: [Step], count: Int) {
  require every step in steps { survey.has_step(footprint, step) }
  claim are_in(footprint, moves.step_moves(steps, count))
    and moves.are_processors(moves.step_moves(steps, count))

  if count > 0 { steps_are_in(footprint, steps, count - 1) }
}

proof fn fetch_is_in(devices: Footprint, fetch: Fetch, plan: Plan, index: Int) {
  require is_fetch_of(fetch, plan, index)
  require every band in plan.video { survey.has_band(devices, band) }
  require every sample in plan.sound { survey.has_sample(devices, sample) }
  claim every byte in 0..fetch.size { devices.has(:reading, streams.address_of(fetch, byte)) } by {
    if index >= plan.video.size and plan.sound[index - plan.video.size].loops {
      pass = Block { place: Place { address: fetch.address }, width: fetch.row_size }

      // Every pass of a loop reads the bytes of the first, which the footprint has.
      prove pass.address_of(byte % fetch.row_size) == streams.address_of(fetch, byte)
    }
  }
}

proof fn scene_is_sound(
  plan: Plan,
  fetches: [Fetch],
  memory: [u8],
  devices: Footprint,
  steps: Footprint,
  is_apart: Bool,
) {
  spec (scene, run) = (scene_of(plan, fetches, memory, devices, steps, is_apart), Run.of(plan))

  require are_fetches_of(fetches, plan), are_uses_by(run.uses, fetches, plan.line_slots)
  require every band in plan.video { survey.has_band(devices, band) }
  require every sample in plan.sound { survey.has_sample(devices, sample) }
  require every blit in plan.copier { survey.has_blit(devices, blit) }
  require every step in plan.processor { survey.has_step(steps, step) }
  require if is_apart { steps.is_apart_from(devices) }

  claim scene.is_sound()

  rules.served_at_rest(run, 0, 0, 0)
  blits_are_in(devices, plan.copier, plan.copier.size)
  steps_are_in(steps, plan.processor, plan.processor.size)
  prove every index, fetch in fetches {
    every byte in 0..fetch.size { devices.has(:reading, streams.address_of(fetch, byte)) }
  } by {
    fetch_is_in(devices, fetch, plan, index)
  }

  prove every slot, use in run.uses { use is not :free or scene.source.reads_none_in(slot) } by {
    unfold use_by(fetches, slot / plan.line_slots, slot % plan.line_slots)
    prove every fetch in fetches {
      every byte in 0..fetch.length(plan.lines) { fetch.slot_of(byte, plan.line_slots) != slot }
    } by {
      reads_in_own_slot(fetch, plan.line_slots, byte)
    }
  }
}

proof fn only_footprints_are_written(scene: Scene) {
  require scene.is_sound()
  claim every address: Int {
    scene.devices.has(:writing, address)
      or scene.steps.has(:writing, address)
      or scene.source.never_writes(address)
  } by {
    moves.byte_is_kept(scene.history(), address, 0, scene.end())
  }
}

// The number of the processor's accesses that the machine has made, if it has got to a slot.
spec fn Machine.served_by(self, slot: Int) -> Int { @scene.run().served_by(max(slot, @step_start)) }

spec fn Machine.contents(self) -> Contents {
  Contents { memory: @memory, held: @copier.held, seen: @program.seen() }
}

spec fn Machine.is_set_up(self) -> Bool {
  @scene.is_sound()
    and schedule.follows(@dealt, @scene.run())
    and identical(@blits, @scene.run().blits)
    and identical(@streams.source, @scene.source)
}

spec fn Machine.has_blit(self) -> Bool {
  identical(@copier.blit, @blits.get(@blit_index) else no_blit)
}

spec fn Machine.is_fresh(self) -> Bool {
  @is_set_up()
    and @streams.is_at(0)
    and @has_blit()
    and identical(@program.steps, @scene.run().steps)
    and @contents() == Contents { memory: @scene.history().memory }
    and @now == 0
    and @step_start == 0
    and @blit_index == 0
    and @copier.made() == 0
    and @program.index == 0
    and @program.offset == 0
}

// Whether it's as the history is in the slot `now`, apart from the processor's being ahead.
spec fn Machine.is_at(self, now: Int) -> Bool {
  opaque

  (history, run) = (@scene.history(), @scene.run())
  @is_set_up()
    and 0 <= now <= @scene.end()
    and @step_start <= @scene.end()
    and @contents() == history.with_processor_at(now, @served_by(now))
    and are_private(@scene.devices, history.processor, run.served_by(now), @served_by(now))
    and @streams.is_at(now)
    and @has_blit()
    and @blit_index <= @dealt.blits_done.size
    and @copier.made() == run.copied_by(now) - copied_before(@blits, @blit_index)
    and @copier.made() <= rules.slots_of(@copier.blit)
    and if @scene.is_apart {
      @step_start == @scene.end()
    } else {
      identical(@program.steps, run.steps) and @program.served() == @served_by(now)
    }
}

spec fn Machine.has_finished(self) -> Bool {
  last = @scene.whole().at(@scene.end())
  @memory == last.memory
    and @program.seen() == last.seen
    and identical(@streams.source, @scene.source)
    and @streams.is_at(@scene.end())
    and @scene.source.is_like(@memory, @scene.end())
    and @scene.end() == @scene.source.lines * @scene.source.line_slots
}

spec fn Machine.is_like(self, earlier: Machine) -> Bool {
  identical(@scene, earlier.scene)
    and identical(@dealt, earlier.dealt)
    and identical(@blits, earlier.blits)
    and @step_start == earlier.step_start
    and @program.index == earlier.program.index
}

spec fn Machine.is_in_window(self, earlier: Machine) -> Bool {
  @is_like(earlier)
    and @blit_index == earlier.blit_index
    and @streams.has_waiting_of(earlier.streams)
}

// Whether the processor starts no other step before the slot `end`.
spec fn Machine.is_in_step(self, end: Int) -> Bool {
  run = @scene.run()
  end <= @scene.end()
    and (end <= @step_start or run.served_by(end) <= served_before(run.steps, @program.index + 1))
}

// Whether no step, blit or stream starts before the slot `end`.
spec fn Machine.may_reach(self, end: Int) -> Bool {
  @is_in_step(end)
    and @streams.starts_none_before(end)
    and @scene.run().copied_by(end) <= copied_before(@blits, @blit_index + 1)
}

spec fn Machine.has_window(self, window: Window) -> Bool {
  @now <= window.end
    and @may_reach(window.end)
    and window.copier_slots == @scene.run().copied_by(window.end) - @scene.run().copied_by(@now)
    and window.processor_slots == @served_by(window.end) - @served_by(@now)
}

// Whether the machine has an access to make in a slot.
spec fn Machine.is_due(self, slot: Int) -> Bool {
  @scene.run().copies(slot) or (@scene.run().serves(slot) and slot >= @step_start)
}

spec fn Scene.copier_between(self, now: Int, end: Int) -> Stint {
  Stint { moves: @history().copier, start: @run().copied_by(now), end: @run().copied_by(end) }
}

spec fn Scene.processor_between(self, now: Int, end: Int) -> Stint {
  Stint { moves: @history().processor, start: @run().served_by(now), end: @run().served_by(end) }
}

// Whether nothing races from the slot `now` up to `end`.
spec fn Machine.is_clear(self, now: Int, end: Int) -> Bool {
  opaque

  (copier, processor) = (@scene.copier_between(now, end), @scene.processor_between(now, end))
  copier.is_independent_of(Stint { ..processor, end: @served_by(end) })
    and @streams.are_spared_by(copier, end)
    and @streams.are_spared_by(processor, end)
}

// The processor's private moves race with nothing.
proof fn private_moves_are_harmless(scene: Scene, copier: Stint, processor: Stint) {
  require scene.is_sound(),
    copier.moves == scene.history().copier,
    moves.are_processors(processor.moves)
  require are_private(scene.devices, processor.moves, processor.start, processor.end)
  claim copier.is_independent_of(processor) and scene.source.is_spared_by(processor)
}

proof fn streams_may_read(machine: Machine, now: Int) {
  require machine.is_at(now)
  claim machine.streams.is_at(now) and machine.streams.source.is_like(machine.memory, now)

  scene = machine.scene
  ahead = Stint {
    moves: scene.history().processor,
    start: scene.run().served_by(now),
    end: machine.served_by(now),
  }

  prove every fetch in scene.source.fetches {
    every byte in 0..fetch.length(scene.source.lines) {
      byte_in(machine.memory, streams.address_of(fetch, byte))
        == scene.history().byte_at(now, streams.address_of(fetch, byte))
    }
  } by {
    moves.byte_is_spared(scene.history().at(now), ahead, streams.address_of(fetch, byte))
  }
}

proof fn starts_in_step(machine: Machine) {
  require machine.is_fresh(), not machine.scene.is_apart
  claim machine.is_at(0)
}

proof fn starts_apart(fresh: Machine, machine: Machine) {
  require fresh.is_fresh(),
    fresh.scene.is_apart,
    machine.step_start == fresh.scene.end(),
    machine.program.seen().is_empty()
  require identical(machine, Machine {
    ..fresh,
    program: machine.program,
    step_start: machine.step_start,
  })

  claim machine.is_at(0)

  moves.no_moves(machine.contents(), machine.scene.history().processor, 0, machine.served_by(0))
}

proof fn ends_in_step(machine: Machine) {
  require machine.is_at(machine.now), machine.now >= machine.scene.end(), not machine.scene.is_apart
  claim machine.has_finished()
}

proof fn steps_are_private(devices: Footprint, steps: [Step], first: Int, last: Int) {
  require 0 <= first <= last <= steps.size
  require every step in steps[first..last] { survey.is_clear_of(devices, step) }
  decreases last
  claim are_private(
    devices,
    moves.step_moves(steps, steps.size),
    served_before(steps, first),
    served_before(steps, last),
  )

  if last > first {
    steps_are_private(devices, steps, first, last - 1)
    moves.step_is_in_moves(steps, last - 1, steps.size)
  }
}

proof fn runs_ahead(earlier: Machine, machine: Machine) {
  spec (now, done, index, run) =
    (earlier.now, earlier.dealt.steps_done, machine.program.index, earlier.scene.run())

  require earlier.is_at(now),
    not earlier.scene.is_apart,
    earlier.program.offset == 0,
    machine.program.offset == 0
  require identical(machine, Machine {
    ..earlier,
    memory: machine.memory,
    program: machine.program,
    step_start: machine.step_start,
  })

  require has_made(machine.program, machine.memory, earlier.program, earlier.memory)
  require earlier.program.index <= index <= done.size, index <= earlier.program.steps.size
  require machine.step_start == if index == 0 { 0 } else { done[index - 1] }
  require every step in earlier.program.steps[earlier.program.index..index] {
    survey.is_clear_of(earlier.scene.devices, step)
  }

  claim machine.is_at(now) and machine.is_in_step(done.get(index) else earlier.scene.end())

  history = earlier.scene.history()
  unfold earlier.is_at(now)
  unfold earlier.scene.is_sound()
  unfold run.has_ends(done, 0, done.size, earlier.scene.end())
  moves.counts_rise(run, now, max(now, earlier.step_start))
  moves.counts_rise(run, machine.step_start, max(now, machine.step_start))
  steps_are_private(earlier.scene.devices, run.steps, earlier.program.index, index)
  moves.held_is_ignored(
    earlier.contents(),
    history.processor,
    earlier.served_by(now),
    machine.served_by(now),
  )
  moves.moves_join(
    history.at(now),
    history.processor,
    run.served_by(now),
    earlier.served_by(now),
    machine.served_by(now),
  )
}

proof fn starts_next_step(waiting: Machine, caught_up: Machine, machine: Machine) {
  spec (done, index, run) = (waiting.dealt.steps_done, waiting.program.index, waiting.scene.run())

  require waiting.is_at(waiting.now),
    not waiting.scene.is_apart,
    waiting.program.offset == 0,
    index < done.size
  require caught_up.is_at(caught_up.now),
    caught_up.is_like(waiting),
    caught_up.now == max(waiting.now, done[index])
  require identical(machine, Machine { ..caught_up, program: machine.program })
  require identical(machine.program.steps, caught_up.program.steps),
    machine.program.seen() == caught_up.program.seen()
  require machine.program.index == index + 1, machine.program.offset == 0

  claim machine.is_at(machine.now)

  unfold caught_up.is_at(caught_up.now)
  moves.counts_rise(run, done[index], max(caught_up.now, caught_up.step_start))
  prove machine.served_by(machine.now) == served_before(run.steps, index + 1)
}

proof fn starts_next_blit(earlier: Machine, machine: Machine) {
  require earlier.is_at(earlier.now),
    earlier.dealt.blits_done.get(earlier.blit_index) is some(end) and end <= earlier.now
  require identical(machine, Machine {
    ..earlier,
    copier: machine.copier,
    blit_index: machine.blit_index,
  })

  require machine.blit_index == earlier.blit_index + 1,
    machine.has_blit(),
    machine.copier.made() == 0,
    machine.copier.held is none
  claim machine.is_at(machine.now)

  unfold earlier.is_at(earlier.now)
  moves.counts_rise(earlier.scene.run(), earlier.dealt.blits_done[earlier.blit_index], earlier.now)
  copier.holds_nothing_at_end(earlier.copier)
}

proof fn stays_in_blit(machine: Machine, end: Int, limit: Int) {
  spec (run, now, index) = (machine.scene.run(), machine.now, machine.blit_index)

  require machine.is_at(now),
    now <= end <= limit,
    machine.is_in_step(limit),
    machine.streams.starts_none_before(end)
  require end <= machine.copier.blit.not_before
    or if machine.dealt.blits_done.get(index) is some(done) { end <= done }

  claim machine.may_reach(end)

  moves.counts_rise(run, end, limit)
  if end <= machine.copier.blit.not_before and index < run.blits.size {
    rules.copier_rests(run, index, now, end)
  } else if end > now {
    moves.counts_rise(run, end, machine.dealt.blits_done.get(index) else machine.scene.end())
  }
}

proof fn reaches_earlier(machine: Machine, end: Int, limit: Int) {
  require machine.may_reach(limit), machine.scene.run().start <= end <= limit
  claim machine.may_reach(end)

  moves.counts_rise(machine.scene.run(), end, limit)
}

proof fn counts_in_window(machine: Machine, end: Int) {
  spec (run, dealt, now) = (machine.scene.run(), machine.dealt.chart, machine.now)
  spec start = max(now, machine.step_start)

  require machine.is_at(now), now <= end <= machine.scene.end()

  claim dealt.count_before(:copier, end) - dealt.count_before(:copier, now)
    == run.copied_by(end) - run.copied_by(now)
  claim dealt.count_before(:processor, end) - dealt.count_before(:processor, start)
    == run.served_by(end) - run.served_by(start)
  claim if machine.dealt.blits_done.get(machine.blit_index) is some(done) {
    rules.slots_of(machine.copier.blit) - machine.copier.made()
      == run.copied_by(done) - run.copied_by(now)
  }

  unfold machine.is_at(now)
  chart.counts_as_ruled(dealt, run, now)
  chart.counts_as_ruled(dealt, run, start)
  chart.counts_as_ruled(dealt, run, end)
}

// The current blit and the current step have the accesses from the slot `now` up to `end`.
proof fn has_accesses(machine: Machine, now: Int, end: Int) {
  spec (scene, copying, program) = (machine.scene, machine.copier, machine.program)
  spec (first, served) =
    (scene.run().copied_by(now), machine.served_by(end) - machine.served_by(now))

  require machine.is_at(now), machine.may_reach(end), now <= end

  claim scene.run().start == 0 and now >= 0 and served >= 0 and first <= scene.run().copied_by(end)
  claim copying.made() + scene.run().copied_by(end) - first <= rules.slots_of(copying.blit)
  claim moves.has_blit(scene.history().copier, first - copying.made(), copying.blit)
  claim served == 0
    or (program.steps.get(program.index) is some(step)
      and program.offset + served <= rules.accesses_of(step)
      and moves.has_step(scene.history().processor, machine.served_by(now) - program.offset, step))

  unfold scene.is_sound()
  moves.counts_rise(scene.run(), now, end)
  moves.counts_rise(scene.run(), max(now, machine.step_start), max(end, machine.step_start))
  if machine.blit_index < machine.blits.size {
    moves.blit_is_in_moves(machine.blits, machine.blit_index, machine.blits.size)
  }

  if program.index < program.steps.size {
    moves.step_is_in_moves(program.steps, program.index, program.steps.size)
  }
}

// What the processor has done ahead races with nothing.
proof fn ahead_is_harmless(machine: Machine, now: Int, end: Int) {
  spec scene = machine.scene
  spec ahead = Stint { ..scene.processor_between(now, now), end: machine.served_by(now) }

  require machine.is_at(now), now <= end

  claim scene.copier_between(now, end).is_independent_of(ahead)
    and machine.streams.source.is_spared_by(ahead)
  claim machine.streams.is_at(now)
    and ahead.start <= ahead.end
    and scene.run().served_by(end) <= machine.served_by(end)

  unfold scene.is_sound()
  moves.counts_rise(scene.run(), end, max(end, machine.step_start))
}

proof fn spans_are_clear(
  machine: Machine,
  window: Window,
  reach: Reach,
  access: Access,
  span: Span,
) {
  spec (now, end, blit, made) =
    (machine.now, window.end, machine.copier.blit, machine.copier.made())
  spec (program, scene) = (machine.program, machine.scene)

  require machine.is_at(now), machine.has_window(window)
  require blit.width == 0 or every index in made..made + window.copier_slots {
    reach.has(blit, index / blit.slots_per_byte())
  }

  require window.processor_slots == 0
    or (program.index < program.steps.size
      and every index in program.offset..program.offset + window.processor_slots {
        move = moves.step_move(program.steps[program.index], index)
        span.has(move.address())
          and move.writes() == (access is :writing)
          and move is :read(_) | :write(_, _)
      })

  require every address in span.start..span.end {
    not reach.writes.has(address) and (access is :reading or not reach.reads.has(address))
  }

  require machine.streams.avoids(reach.writes, end),
    access is :reading or machine.streams.avoids(span, end)

  claim machine.is_clear(now, end)

  (copied, served) = (scene.copier_between(now, end), scene.processor_between(now, end))
  has_accesses(machine, now, end)
  ahead_is_harmless(machine, now, end)
  prove every index in copied.start..copied.end {
    copied.moves.get(index) is some(move)
      and move is not :read(_)
      and (if move.writes() { reach.writes } else { reach.reads }).has(move.address())
  } by {
    prove reach.has(blit, (index - copied.start + made) / blit.slots_per_byte())
  }

  streams.way_is_made(machine.streams, now, end, served, machine.served_by(now), span)
}

proof fn passes_window(earlier: Machine, machine: Machine, between: [u8], now: Int, end: Int) {
  spec (scene, history, run) = (earlier.scene, earlier.scene.history(), earlier.scene.run())
  spec (ahead, served) = (earlier.served_by(now), earlier.served_by(end))

  require earlier.is_at(now), earlier.may_reach(end), now <= end, earlier.is_clear(now, end)
  require identical(machine, Machine {
    ..earlier,
    memory: machine.memory,
    copier: machine.copier,
    program: machine.program,
    now: machine.now,
  })

  require copier.has_made(
    machine.copier,
    between,
    earlier.copier,
    earlier.memory,
    run.copied_by(end) - run.copied_by(now),
  )
  require has_made(machine.program, machine.memory, earlier.program, between)
  require machine.program.served() - earlier.program.served() == served - ahead

  claim machine.is_at(end)

  unfold scene.is_sound()
  has_accesses(earlier, now, end)
  moves.counts_rise(run, now, end)
  ahead_is_harmless(earlier, now, end)
  streams.move_on(
    earlier.streams,
    now,
    end,
    scene.copier_between(now, end),
    scene.processor_between(now, end),
  )
  copied = Contents { memory: between, held: machine.copier.held, seen: earlier.program.seen() }
  prove copied
      == earlier.contents().after_all(history.copier, run.copied_by(now), run.copied_by(end)) by {
    copier.moves_in_place(
      earlier.contents(),
      earlier.copier.blit,
      history.copier,
      run.copied_by(now) - earlier.copier.made(),
      earlier.copier.made(),
      machine.copier.made(),
    )
  }

  prove machine.contents() == copied.after_all(history.processor, ahead, served) by {
    if not scene.is_apart {
      moves.held_is_ignored(copied, history.processor, ahead, served)
    }
  }

  moves.order_is_free(history, now, end, ahead, served)
}

proof fn none_is_due(machine: Machine, now: Int, end: Int) {
  spec run = machine.scene.run()

  require run.start <= now <= end, every slot in now..end { not machine.is_due(slot) }
  decreases end - now

  claim run.copied_by(end) == run.copied_by(now)
    and machine.served_by(end) == machine.served_by(now)

  if end > now {
    none_is_due(machine, now, end - 1)
    rules.counts_one_slot(run, end - 1)
  }
}

proof fn idles(machine: Machine, now: Int, end: Int, limit: Int) {
  require machine.is_at(now), now <= end <= limit, machine.may_reach(limit)
  require every slot in now..end { not machine.is_due(slot) }
  claim machine.is_at(end) and machine.scene.run().start == 0

  scene = machine.scene
  has_accesses(machine, now, limit)
  none_is_due(machine, now, end)
  ahead_is_harmless(machine, now, end)
  streams.way_is_made(
    machine.streams,
    now,
    end,
    scene.processor_between(now, end),
    machine.served_by(now),
    Span {},
  )
  passes_window(machine, machine, machine.memory, now, end)
}

proof fn masks_are_due(machine: Machine, copier_slots: u64, processor_slots: u64, end: Int) {
  spec (dealt, now) = (machine.dealt.chart, machine.now)
  spec done = bits.before(max(machine.step_start - now, 0))

  require machine.is_set_up(), now <= end <= dealt.slots()
  require every bit in 0..64 {
    has_bit(copier_slots, bit) == (now + bit < end and dealt.gives(:copier, now + bit))
  }

  require every bit in 0..64 {
    has_bit(processor_slots, bit) == (now + bit < end and dealt.gives(:processor, now + bit))
  }

  claim every bit in 0..64 {
    has_bit(copier_slots | (processor_slots & ~done), bit)
        == (now + bit < end and machine.is_due(now + bit))
      and has_bit(processor_slots, bit)
        == (now + bit < end and machine.scene.run().serves(now + bit))
  }
}

proof fn has_one_access(machine: Machine, slot: Int) {
  spec (run, program) = (machine.scene.run(), machine.program)

  require machine.is_at(slot), machine.may_reach(slot + 1), machine.is_due(slot)

  claim run.copied_by(slot + 1) - run.copied_by(slot) == Int(not run.serves(slot))
  claim machine.served_by(slot + 1) - machine.served_by(slot) == Int(run.serves(slot))
  claim if run.serves(slot) {
    program.steps.get(program.index) is some(step) and program.offset < rules.accesses_of(step)
  } else {
    machine.copier.made() < rules.slots_of(machine.copier.blit)
  }

  rules.counts_one_slot(run, slot)
}

proof fn slot_is_clear(machine: Machine, slot: Int, written: Int?) {
  spec (scene, program) = (machine.scene, machine.program)

  require machine.is_at(slot), machine.may_reach(slot + 1), machine.is_due(slot)
  require not scene.run().serves(slot) or program.index < program.steps.size

  spec move = if scene.run().serves(slot) {
    moves.step_move(program.steps[program.index], program.offset)
  } else {
    moves.blit_move(machine.copier.blit, machine.copier.made())
  }

  require if move.writes() {
    written == move.address() and machine.streams.has_read(move.address(), slot)
  }

  claim machine.is_clear(slot, slot + 1)

  has_accesses(machine, slot, slot + 1)
  has_one_access(machine, slot)
  ahead_is_harmless(machine, slot, slot + 1)

  streams.way_is_made_for_byte(machine.streams, slot, scene.copier_between(slot, slot + 1))
  streams.way_is_made_for_byte(machine.streams, slot, scene.processor_between(slot, slot + 1))
}

proof fn last_step_is_cut_short(machine: Machine, last_done: Int) {
  spec (run, done, dealt, end) =
    (machine.scene.run(), machine.dealt.steps_done, machine.dealt.chart, machine.scene.end())

  require machine.is_set_up(), last_done == (done.last() else 0)

  claim dealt.count_before(:processor, end) - dealt.count_before(:processor, last_done)
    == run.served_by(end) - served_before(run.steps, done.size)

  chart.counts_as_ruled(dealt, run, last_done)
  chart.counts_as_ruled(dealt, run, end)
}

// If the processor is apart, the whole history is the copier's moves and then the processor's.
proof fn whole_is_in_turn(scene: Scene, slot: Int) {
  spec (whole, first) = (scene.whole(), Contents { memory: scene.history().memory })
  spec (copied, served) = (
    scene.copier_between(0, slot),
    Stint { moves: whole.processor, start: 0, end: scene.run().served_by(slot) },
  )

  require scene.is_sound(), scene.is_apart, slot >= 0

  claim scene.history().at(slot) == first.after_all(copied.moves, 0, copied.end)
  claim whole.at(slot) == scene.history().at(slot).after_all(served.moves, 0, served.end)
  claim whole.at(slot)
    == first.after_all(served.moves, 0, served.end).after_all(copied.moves, 0, copied.end)
  claim scene.source.is_spared_by(served)

  unfold scene.is_sound()
  unfold whole.at(0)
  unfold scene.history().at(0)
  private_moves_are_harmless(scene, copied, served)
  moves.in_turn(whole, 0, slot)
  moves.in_turn(scene.history(), 0, slot)
  moves.no_moves(
    first.after_all(copied.moves, 0, copied.end),
    scene.history().processor,
    0,
    served.end,
  )
  moves.stints_commute(first, copied, served)
}

proof fn seen_is_kept(contents: Contents, all: [Move], end: Int) {
  require every move in all { move is not :read(_) }
  claim contents.after_all(all, 0, end).seen == contents.seen

  if end > 0 { seen_is_kept(contents, all, end - 1) }
}

// The regions that the processor writes come from its copy of the memory, and the rest from the
// other.
proof fn halves_join(machine: Machine, alone: Contents, memory: [u8]) {
  spec (scene, end) = (machine.scene, machine.scene.end())
  spec (whole, first) = (scene.whole(), Contents { memory: scene.history().memory })

  require machine.is_at(end),
    scene.is_apart,
    alone == first.after_all(whole.processor, 0, scene.run().served_by(end))
  require memory.size == machine.memory.size == alone.memory.size
  require every address, byte in memory {
    byte
      == if scene.steps.has(:writing, address) {
        alone.memory[address]
      } else {
        machine.memory[address]
      }
  }

  claim memory == whole.at(end).memory and alone.seen == whole.at(end).seen
  claim machine.streams.is_at(end) and scene.source.is_like(memory, end)
  claim identical(machine.streams.source, scene.source)
    and end == scene.source.lines * scene.source.line_slots

  copied = scene.copier_between(0, end)
  served = Stint { moves: whole.processor, start: 0, end: scene.run().served_by(end) }
  unfold scene.is_sound()
  whole_is_in_turn(scene, end)
  seen_is_kept(alone, copied.moves, copied.end)
  prove every address, byte in memory { byte == byte_in(whole.at(end).memory, address) } by {
    if scene.steps.has(:writing, address) {
      moves.byte_is_spared(alone, copied, address)
    } else {
      moves.byte_is_spared(scene.history().at(end), served, address)
    }
  }
}

proof fn stream_is_the_wholes(scene: Scene, plan: Plan, fetch: Fetch, index: Int, bytes: [u8]) {
  require scene.is_sound(),
    scene.source.line_slots == plan.line_slots,
    scene.source.lines == plan.lines
  require scene.source.fetches.get(index) is some(own) and identical(own, fetch)
  require bytes.size == fetch.length(plan.lines),
    every byte, value in bytes { value == scene.source.byte_of(fetch, byte) }
  claim every byte, value in bytes {
    value == scene.whole()
      .byte_at(fetch.slot_of(byte, plan.line_slots), streams.address_of(fetch, byte))
  } by {
    slot = fetch.slot_of(byte, plan.line_slots)
    if scene.is_apart {
      whole_is_in_turn(scene, slot)
      served = Stint { moves: scene.whole().processor, start: 0, end: scene.run().served_by(slot) }
      moves.byte_is_spared(scene.history().at(slot), served, streams.address_of(fetch, byte))
    }
  }
}

proof fn streams_are_the_plans(scene: Scene, plan: Plan, all: [List<u8>]) {
  spec (fetches, whole) = (scene.source.fetches, scene.whole())

  require scene.is_sound(),
    scene.source.line_slots == plan.line_slots,
    scene.source.lines == plan.lines
  require are_fetches_of(fetches, plan), scene.source.has_streams(all)

  claim every index, band in plan.video {
    is_stream(
      all[index],
      whole,
      plan,
      band.first_line,
      band.slots,
      band.lines * band.slots.width(),
      Place { address: band.address, gap: band.gap },
    )
  } by {
    stream_is_the_wholes(scene, plan, fetches[index], index, all[index])
  }

  claim every index, sample in plan.sound {
    is_sound_stream(all[plan.video.size + index], whole, plan, sample)
  } by {
    at = plan.video.size + index
    stream_is_the_wholes(scene, plan, fetches[at], at, all[at])
  }
}
