part of moves

pub proof fn counts_rise(run: Run, now: Int, end: Int) {
  require run.start <= now <= end
  decreases end - now
  claim run.copied_by(now) <= run.copied_by(end) and run.served_by(now) <= run.served_by(end)

  if end > now {
    counts_rise(run, now, end - 1)
    rules.counts_one_slot(run, end - 1)
  }
}

pub proof fn moves_join(contents: Contents, moves: [Move], start: Int, middle: Int, end: Int) {
  require start <= middle <= end
  decreases end - middle
  claim contents.after_all(moves, start, middle).after_all(moves, middle, end)
    == contents.after_all(moves, start, end)

  if end > middle { moves_join(contents, moves, start, middle, end - 1) }
}

proof fn moves_commute(contents: Contents, copier: Move?, processor: Move?) {
  require are_independent(copier, processor)
  claim contents.after(copier).after(processor) == contents.after(processor).after(copier)
}

proof fn move_passes_stint(contents: Contents, copier: Move?, processor: Stint) {
  spec (moves, start, end) = (processor.moves, processor.start, processor.end)

  require every index in start..end { are_independent(copier, moves.get(index)) }
  decreases processor.end - processor.start

  claim contents.after(copier).after_all(moves, start, end)
    == contents.after_all(moves, start, end).after(copier)

  if end > start {
    move_passes_stint(contents, copier, Stint { ..processor, end: end - 1 })
    moves_commute(contents.after_all(moves, start, end - 1), copier, moves.get(end - 1))
  }
}

pub proof fn stints_commute(contents: Contents, copier: Stint, processor: Stint) {
  require copier.is_independent_of(processor)
  decreases copier.end - copier.start

  spec processor_first = contents.after_all(processor.moves, processor.start, processor.end)
  claim contents
      .after_all(copier.moves, copier.start, copier.end)
      .after_all(processor.moves, processor.start, processor.end)
    == processor_first.after_all(copier.moves, copier.start, copier.end)

  if copier.end > copier.start {
    stints_commute(contents, Stint { ..copier, end: copier.end - 1 }, processor)
    earlier = contents.after_all(copier.moves, copier.start, copier.end - 1)
    move_passes_stint(earlier, copier.moves.get(copier.end - 1), processor)
  }
}

pub proof fn in_turn(history: History, now: Int, end: Int) {
  spec run = history.run
  spec copier = Stint { moves: history.copier, start: run.copied_by(now), end: run.copied_by(end) }
  spec processor = Stint {
    moves: history.processor,
    start: run.served_by(now),
    end: run.served_by(end),
  }

  require run.start == 0, 0 <= now <= end, copier.is_independent_of(processor)
  decreases end - now

  spec copied = history.at(now).after_all(copier.moves, copier.start, copier.end)
  claim history.at(end) == copied.after_all(processor.moves, processor.start, processor.end)

  if now < end {
    counts_rise(run, now, end - 1)
    rules.counts_one_slot(run, end - 1)
    in_turn(history, now, end - 1)
    if run.copies(end - 1) {
      earlier = history.at(now).after_all(copier.moves, copier.start, copier.end - 1)
      move_passes_stint(earlier, copier.moves.get(copier.end - 1), processor)
    }
  }
}

pub proof fn one_slot(history: History, slot: Int) {
  require slot >= 0

  spec (run, before) = (history.run, history.at(slot))
  claim history.at(slot + 1)
    == if run.copies(slot) {
      before.after(history.copier.get(run.copied_by(slot)))
    } else if run.serves(slot) {
      before.after(history.processor.get(run.served_by(slot)))
    } else {
      before
    }
}

// Whether none of the moves writes to an address.
pub spec fn Stint.spares(self, address: Int) -> Bool {
  every index in @start..@end {
    not (@moves.get(index) is some(move) and move.writes() and move.address() == address)
  }
}

pub proof fn byte_is_spared(contents: Contents, stint: Stint, address: Int) {
  require stint.spares(address)
  decreases stint.end - stint.start
  claim byte_in(contents.after_all(stint.moves, stint.start, stint.end).memory, address)
    == byte_in(contents.memory, address)

  if stint.end > stint.start {
    byte_is_spared(contents, Stint { ..stint, end: stint.end - 1 }, address)
  }
}

// Whether a byte keeps its value from the slot `now` until `end`.
pub spec fn History.keeps(self, address: Int, now: Int, end: Int) -> Bool {
  every slot in now..end + 1 { @byte_at(slot, address) == @byte_at(now, address) }
}

pub proof fn byte_is_kept(history: History, address: Int, now: Int, end: Int) {
  spec run = history.run

  require run.start == 0, 0 <= now <= end
  require Stint {
    moves: history.copier,
    start: run.copied_by(now),
    end: run.copied_by(end),
  }.spares(address)

  require Stint {
    moves: history.processor,
    start: run.served_by(now),
    end: run.served_by(end),
  }.spares(address)

  decreases end - now

  claim history.keeps(address, now, end)

  if end > now {
    counts_rise(run, now, end - 1)
    rules.counts_one_slot(run, end - 1)
    byte_is_kept(history, address, now, end - 1)
  }
}

// Whether a list has a blit's moves from the one at `first`.
pub spec fn has_blit(moves: [Move], first: Int, blit: Blit) -> Bool {
  every index in first..first + slots_of(blit) {
    moves.get(index) == blit_move(blit, index - first)
  }
}

pub spec fn has_step(moves: [Move], first: Int, step: Step) -> Bool {
  every index in first..first + accesses_of(step) {
    moves.get(index) == step_move(step, index - first)
  }
}

pub proof fn blit_is_in_moves(blits: [Blit], index: Int, count: Int) {
  require 0 <= index < count <= blits.size
  decreases count
  claim has_blit(blit_moves(blits, count), copied_before(blits, index), blits[index])

  if index + 1 < count { blit_is_in_moves(blits, index, count - 1) }
}

pub proof fn step_is_in_moves(steps: [Step], index: Int, count: Int) {
  require 0 <= index < count <= steps.size
  decreases count
  claim has_step(step_moves(steps, count), served_before(steps, index), steps[index])
  claim served_before(steps, index + 1) <= served_before(steps, count)

  if index + 1 < count { step_is_in_moves(steps, index, count - 1) }
}

pub spec fn are_processors(moves: [Move]) -> Bool {
  every move in moves { move is :read(_) | :write(_, _) }
}

// The processor's moves do the same whatever the copier holds.
pub proof fn held_is_ignored(contents: Contents, moves: [Move], start: Int, end: Int) {
  require are_processors(moves)
  decreases end - start

  spec alone = Contents { ..contents, held: none }
  claim contents.after_all(moves, start, end)
    == Contents { ..alone.after_all(moves, start, end), held: contents.held }

  if end > start { held_is_ignored(contents, moves, start, end - 1) }
}

pub proof fn no_moves(contents: Contents, moves: [Move], start: Int, end: Int) {
  require end <= start or moves.is_empty()
  decreases end - start
  claim contents.after_all(moves, start, end) == contents

  if end > start { no_moves(contents, moves, start, end - 1) }
}
