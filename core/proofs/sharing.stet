part of sharing

// Whether the copier wants every slot from `start` up to `end`.
pub spec fn is_busy(run: Run, start: Int, end: Int) -> Bool {
  every slot in start..end { run.manner_in(slot) is not none }
}

// Whether it's the chain's turn by the rules, as far as the slot `limit`.
pub spec fn Turn.is_of(self, chain: Chain, run: Run, limit: Int) -> Bool {
  end = @stop(limit)
  run.start <= @start <= end <= limit
    and is_busy(run, @start, end)
    and run.copied_by(@start) == copied_before(run.blits, chain.first)
    and run.copied_by(end) <= copied_before(run.blits, chain.end)
    and (@end is none or run.copied_by(end) == copied_before(run.blits, chain.end))
}

pub spec fn Turn.stop(self, limit: Int) -> Int {
  if @end is some(end) { end } else { limit }
}

pub spec fn have_ended(turns: [Turn]) -> Bool {
  turns.is_empty() or turns[turns.size - 1].end is not none
}

pub spec fn are_in_order(turns: [Turn]) -> Bool {
  every later in 0..turns.size {
    every earlier in 0..later {
      turns[earlier].end is some(end) and end <= turns[later].start
    }
  }
}

pub spec fn is_in_turn(turns: [Turn], limit: Int, slot: Int) -> Bool {
  any turn in turns { turn.start <= slot < turn.stop(limit) }
}

// Whether these are all of the copier's turns in a scope, as far as the slot `limit`.
pub spec fn are_turns(turns: [Turn], scope: Scope, limit: Int) -> Bool {
  opaque

  (run, all_chains, first) = (scope.run(), scope.jobs.chains, scope.start.chain)
  first + turns.size <= scope.end.chain <= all_chains.size
    and are_in_order(turns)
    and (every index, turn in turns { turn.is_of(all_chains[first + index], run, limit) })
    and (every slot in run.start..limit {
      run.manner_in(slot) is none or is_in_turn(turns, limit, slot)
    })
    and if have_ended(turns) {
      run.copied_by(limit) == copied_before(run.blits, blits_before(all_chains, first + turns.size))
    }
}

pub spec fn Share.joins(self, earlier: Share, later: Share) -> Bool {
  earlier.done_at is not none
    and @turns == earlier.turns + later.turns
    and identical(@pages, earlier.pages + later.pages)
    and @steps_finished == earlier.steps_finished + later.steps_finished
    and @done_at == later.done_at
}

proof fn starts_afresh(scope: Scope) {
  require scope.is_sound()
  claim scope.run().rests(scope.start.step, scope.start.slot, 0)
    and are_turns([], scope, scope.start.slot)
}

// Whether the copier has had these turns by the slot `now`, and the processor knows that.
spec fn is_between_turns(turns: [Turn], scope: Scope, processor: Processor, now: Int) -> Bool {
  are_turns(turns, scope, now)
    and have_ended(turns)
    and scope.start.slot <= now <= scope.end.slot
    and processor.blits_done == blits_before(scope.jobs.chains, scope.start.chain + turns.size)
    and rules.are_ready(scope.jobs.blits, processor.blits_done, processor.steps_done(), now)
}

// Whether the copier has worked on a chain from its start up to the slot `now`.
spec fn OpenTurn.is_at(self, chain: Chain, processor: Processor, now: Int) -> Bool {
  run = processor.run
  max(run.start, chain.not_before) <= @start <= now <= processor.end
    and processor.steps_done() >= chain.steps_needed
    and processor.blits_done == chain.first
    and is_busy(run, @start, now)
    and run.copied_by(@start) == copied_before(run.blits, chain.first)
    and @left <= chain.accesses
    and run.copied_by(now) + @left == copied_before(run.blits, chain.end)
}

pub spec fn Dealer.keeps_record(self) -> Bool { @processor.keeps_record }

// Whether it has dealt a piece by the rules, as far as it has come.
pub spec fn Dealer.is_of(self, piece: Piece, done: [Size]) -> Bool {
  opaque

  scope = piece.scope
  identical(@processor.run, scope.run())
    and @processor.end == piece.end
    and @processor.steps.first == scope.start.step
    and @processor.steps.briefs.size == piece.steps.briefs.size
    and @processor.is_at(@now, done)
    and identical(@cursor.reserved.uses, scope.jobs.uses)
    and @cursor.slot <= @now
    and @turns.size <= piece.chains.size
    and match @current {
      none => is_between_turns(@turns, scope, @processor, @now)
      some(turn) => is_between_turns(@turns, scope, @processor, turn.start)
        and piece.chains.get(@turns.size) is some(chain)
        and turn.is_at(chain, @processor, @now)
    }
}

// Until the next chain may start, the processor has the free slots to itself, and no blit gets
// done.
proof fn copier_is_held(
  turns: [Turn],
  scope: Scope,
  processor: Processor,
  now: Int,
  end: Int,
  stop: Int,
) {
  spec (run, count) = (scope.run(), processor.blits_done)

  require chains.are_chains_of(scope.jobs.chains, scope.jobs.blits, scope.jobs.blits.size)
  require is_between_turns(turns, scope, processor, now), now <= end
  require end == now
    or if scope.jobs.chains.get(scope.start.chain + turns.size) is some(chain) {
      end <= chain.not_before or stop <= chain.steps_needed
    }

  claim run.has_delay(now, end, 0, stop)
  claim run.has_blits_done(count, now, end, processor.steps_done(), stop)

  prove every slot in now..end { run.steps_by(slot) >= stop or run.delay_in(slot) == 0 } by {
    rules.jobs_go_forward(run, now, slot)
    rules.copier_waits(run, count, slot)
  }

  prove every index in processor.steps_done()..stop {
    every slot in now..end + 1 { run.finds_blits_done(count, index, slot, slot < end) }
  } by {
    rules.jobs_go_forward(run, now, slot)
    rules.step_finds_blits(run, count, index, slot, slot < end)
  }
}

// While a chain has accesses left, none of its blits that a step waits for is done.
proof fn chain_is_unfinished(processor: Processor, chain: Chain, now: Int, end: Int) {
  spec (run, steps) = (processor.run, processor.steps)

  require chain.is_of(run.blits), chain.is_unbroken(run.steps), run.start <= now <= end
  require now >= chain.not_before, processor.steps_done() >= chain.steps_needed
  require processor.blits_done == chain.first,
    run.copied_by(now) >= copied_before(run.blits, chain.first)
  require end == now or run.copied_by(end - 1) < copied_before(run.blits, chain.end)

  claim processor.knows_blits(now, end, steps.briefs.size)

  prove every index in processor.steps_done()..steps.first + steps.briefs.size {
    every slot in now..end + 1 { run.finds_blits_done(chain.first, index, slot, slot < end) }
  } by {
    rules.jobs_go_forward(run, now, slot)
    if slot < end { rules.jobs_go_forward(run, slot, end - 1) }

    rules.step_finds_blits(run, chain.first, index, slot, slot < end)
  }
}

pub proof fn rests_between_turns(turns: [Turn], scope: Scope, now: Int, start: Int) {
  spec (run, next) = (scope.run(), scope.start.chain + turns.size)

  require chains.are_chains_of(scope.jobs.chains, scope.jobs.blits, scope.jobs.blits.size)
  require are_turns(turns, scope, now), have_ended(turns), run.start <= now <= start
  require start == now
    or if scope.jobs.chains.get(next) is some(chain) {
      start <= chain.not_before or run.steps_by(start - 1) < chain.steps_needed
    }

  claim are_turns(turns, scope, start)
  claim run.copied_by(start) == copied_before(run.blits, blits_before(scope.jobs.chains, next))

  rules.copier_rests(run, blits_before(scope.jobs.chains, next), now, start)
}

proof fn one_more_turn(turns: [Turn], scope: Scope, turn: Turn) {
  spec (next, limit) = (scope.start.chain + turns.size, scope.end.slot)

  require are_turns(turns, scope, turn.start),
    have_ended(turns),
    next < scope.end.chain <= scope.jobs.chains.size
  require turn.is_of(scope.jobs.chains[next], scope.run(), limit)

  claim are_turns(turns + [turn], scope, turn.stop(limit))
}

// While the copier needs more free slots than have passed, each goes to it or to the processor.
proof fn shares_free_slots(run: Run, chain: Chain, now: Int, end: Int, left: Int) {
  require chain.is_of(run.blits), run.start <= now <= end, chain.not_before <= now
  require chain.steps_needed <= run.steps_by(now)
  require 0 < left <= chain.accesses,
    run.copied_by(now) + left == copied_before(run.blits, chain.end)
  require end == now or count_of(run.uses, :free, end - 1) - count_of(run.uses, :free, now) < left
  decreases end - now

  spec (copied, served) =
    (run.copied_by(end) - run.copied_by(now), run.served_by(end) - run.served_by(now))
  claim copied >= 0 and served >= 0 and copied + served <= left
  claim copied + served == count_of(run.uses, :free, end) - count_of(run.uses, :free, now)
  claim is_busy(run, now, end)
  claim end == now or run.copied_by(end - 1) < copied_before(run.blits, chain.end)
  claim match chain.manner {
    :greedy => every slot in now..end { run.delay_in(slot) is none }
    :polite(waits) => every slot in now..end { run.delay_in(slot) == waits }
  }

  if end > now {
    shares_free_slots(run, chain, now, end - 1, left)
    rules.jobs_go_forward(run, now, end - 1)
    chains.has_its_manner(chain, run, chain.first, end - 1)
    rules.counts_one_slot(run, end - 1)
  }
}
