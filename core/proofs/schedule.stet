part of schedule

pub spec fn are_blit_ends(run: Run, first: Int, ends: [Size]) -> Bool {
  first + ends.size <= run.blits.size and every index, end in ends {
    end <= run.uses.size and run.copied_by(end) == copied_before(run.blits, first + index + 1)
  }
}

spec fn are_dealt(
  dealt: Chart,
  run: Run,
  blits: [Blit],
  all_chains: [Chain],
  turns: [Turn],
) -> Bool {
  shows(dealt, run)
    and dealt.slots() == run.uses.size
    and identical(run.blits, blits)
    and chains.are_chains_of(all_chains, blits, blits.size)
    and are_turns_of(run, all_chains, turns)
}

spec fn are_turns_of(run: Run, all_chains: [Chain], turns: [Turn]) -> Bool {
  turns.size <= all_chains.size and every index, turn in turns {
    turn.is_of(all_chains[index], run, run.uses.size)
      and (turn.end is not none or index + 1 == turns.size)
  }
}

// Whether these are the ends of the blits of the turns from `first` up to `last`. They stop short
// only if the run does.
spec fn are_ends_of_turns(
  run: Run,
  all_chains: [Chain],
  turns: [Turn],
  first: Int,
  last: Int,
  ends: [Size],
) -> Bool {
  next = blits_before(all_chains, first) + ends.size
  are_blit_ends(run, blits_before(all_chains, first), ends)
    and if last > first and turns.get(last - 1) is some(turn) and turn.end is none {
      run.copied_by(run.uses.size) <= copied_before(run.blits, next + 1)
    } else {
      next == blits_before(all_chains, last)
    }
}

proof fn turns_of_whole_run(turns: [Turn], scope: Scope) {
  spec (run, end) = (scope.run(), scope.jobs.uses.size)

  require sharing.are_turns(turns, scope, end), scope.start.chain == 0, scope.start.slot == 0

  claim are_turns_of(run, scope.jobs.chains, turns) and sharing.are_in_order(turns)
  claim every slot in 0..end {
    sharing.is_in_turn(turns, end, slot) == (run.manner_in(slot) is not none)
  }

  claim if sharing.have_ended(turns) {
    run.copied_by(end) == copied_before(run.blits, blits_before(scope.jobs.chains, turns.size))
  }
}

spec fn are_busy_periods(bounds: [Size], turns: [Turn], run_end: Int) -> Bool {
  bounds.size % 2 == 1
    and bounds[0] == 0
    and bounds[bounds.size - 1] <= run_end
    and (every at in 1..bounds.size { bounds[at - 1] <= bounds[at] })
    and every slot in 0..run_end {
      is_in_busy_period(bounds, slot) == sharing.is_in_turn(turns, run_end, slot)
    }
}

proof fn last_period_is_idle(bounds: [Size], run_end: Size) {
  require bounds.size % 2 == 1
  claim every slot in 0..run_end {
    is_in_busy_period(bounds + [run_end], slot) == is_in_busy_period(bounds, slot)
  }
}

proof fn ends_in_turn(dealt: Chart, run: Run, chain: Chain, turn: Turn, ends: [Size]) {
  spec (blits, size, next) = (run.blits, run.uses.size, chain.first + ends.size)

  require shows(dealt, run), dealt.slots() == size, chain.is_of(blits), turn.is_of(chain, run, size)
  require dealt.are_blit_ends(turn.start, blits, chain.first, ends), next < chain.end
  require next == chain.end - 1
    or dealt.spare_between(turn.start, size)
      < copied_before(blits, next + 1) - copied_before(blits, chain.first)

  claim are_blit_ends(run, chain.first, ends)
  claim if turn.end is none {
    run.copied_by(size) <= copied_before(blits, next + 1)
  } else {
    next == chain.end - 1
  }

  stop = turn.stop(size)
  chart.copier_has_spare(dealt, run, turn.start, stop)
  chart.spare_rises(dealt, stop, size)
  rules.blits_go_in_order(blits, next + 1, chain.end)
  prove every index, end in ends {
    run.copied_by(end) == copied_before(blits, chain.first + index + 1)
  } by {
    rules.blits_go_in_order(blits, chain.first + index + 1, chain.end)
    if end > stop { chart.spare_rises(dealt, stop, end) }
  }
}
