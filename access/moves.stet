// What the memory holds in each slot, worked out one access at a time. This is what a run is proved
// to give, so it mustn't call any of the code that makes the accesses.
part proofs/moves

import ../core/plan { Blit, Step }
import ../core/rules { Run, accesses_of, copied_before, served_before, slots_of }
import ./block { Block }

// One access of the copier or the processor.
pub spec type Move =
  | load(Int)   // The copier reads a byte, and holds it.
  | store(Int)  // The copier writes the byte that it holds.
  | write(Int, u8)
  | read(Int)  // The processor reads a byte.

// The memory, any byte that the copier holds, and all that the processor has read.
pub spec data Contents { memory: [u8], held: u8? = none, seen: [u8] = [] }

// A run, the accesses that its copier and its processor make in order, and its memory at the start.
pub spec data History { run: Run, copier: [Move], processor: [Move], memory: [u8] }

pub spec fn History.of(run: Run, memory: [u8]) -> History {
  History {
    run,
    copier: blit_moves(run.blits, run.blits.size),
    processor: step_moves(run.steps, run.steps.size),
    memory,
  }
}

// The contents after the accesses in the slots before this one.
pub spec fn History.at(self, slot: Int) -> Contents {
  opaque

  if slot <= 0 { return Contents { memory: @memory } }
  match @run.owner(slot - 1) {
    some(:copier) => @at(slot - 1).after(@copier.get(@run.copied_by(slot - 1)))
    some(:processor) => @at(slot - 1).after(@processor.get(@run.served_by(slot - 1)))
    else => @at(slot - 1)
  }
}

// What a read of an address sees in a slot.
pub spec fn History.byte_at(self, slot: Int, address: Int) -> u8 {
  byte_in(@at(slot).memory, address)
}

pub spec fn Contents.after(self, move: Move?) -> Contents {
  match move {
    some(:load(address)) => Contents { ..self, held: byte_in(@memory, address) }
    some(:store(address)) => Contents {
      ..self,
      memory: put(@memory, address, @held else 0),
      held: none,
    }
    some(:write(address, byte)) => Contents { ..self, memory: put(@memory, address, byte) }
    some(:read(address)) => Contents { ..self, seen: @seen + [byte_in(@memory, address)] }
    none => self
  }
}

// A plan is refused if it reaches outside the memory, so what these two do there doesn't matter.
pub spec fn byte_in(memory: [u8], address: Int) -> u8 { memory.get(address) else 0 }

pub spec fn put(memory: [u8], address: Int, byte: u8) -> [u8] {
  if 0 <= address < memory.size { memory.with_item_at(address, byte) } else { memory }
}

pub spec fn blit_move(blit: Blit, access: Int) -> Move {
  target = Block { place: blit.to, width: blit.width }
  match blit.from {
    :fill(byte) => :write(target.address_of(access), byte)
    :memory(place) if access % 2 == 0 =>
      :load(Block { place, width: blit.width }.address_of(access / 2))
    :memory(_) => :store(target.address_of(access / 2))
  }
}

pub spec fn step_move(step: Step, access: Int) -> Move {
  match step {
    :read(reading) => :read(reading.address + access)
    :write(writing) => :write(writing.address + access, byte_in(writing.bytes, access))
    :work(_) | :wait_until(_) | :wait_blit(_) | :flip => :read(-1)
  }
}

// The accesses of the first `count` blits.
pub spec fn blit_moves(blits: [Blit], count: Int) -> [Move] {
  opaque

  claim result.size == copied_before(blits, count)

  if count <= 0 { return [] }
  blit = blits.get(count - 1) else return blit_moves(blits, count - 1)
  blit_moves(blits, count - 1)
    + range_list(0, slots_of(blit)).map(access => blit_move(blit, access))
}

// The accesses of the first `count` steps.
pub spec fn step_moves(steps: [Step], count: Int) -> [Move] {
  opaque

  claim result.size == served_before(steps, count)

  if count <= 0 { return [] }
  step = steps.get(count - 1) else return step_moves(steps, count - 1)
  step_moves(steps, count - 1)
    + range_list(0, accesses_of(step)).map(access => step_move(step, access))
}

// The contents after the moves from `start` up to `end`, with no others in between.
pub spec fn Contents.after_all(self, moves: [Move], start: Int, end: Int) -> Contents {
  opaque

  decreases end - start
  claim result.memory.size == @memory.size

  if end <= start { self } else { @after_all(moves, start, end - 1).after(moves.get(end - 1)) }
}

pub spec fn Move.address(self) -> Int {
  match self {
    :load(address) | :store(address) | :write(address, _) | :read(address) => address
  }
}

pub spec fn Move.writes(self) -> Bool { self is :store(_) | :write(_, _) }

// Whether one is the copier's and the other the processor's, and neither writes the other's byte.
pub spec fn are_independent(copier: Move?, processor: Move?) -> Bool {
  (some(first), some(second)) = (copier, processor) else return true
  first is not :read(_)
    and second is :read(_) | :write(_, _)
    and (first.address() != second.address() or not (first.writes() or second.writes()))
}

// Some moves of a list, from `start` up to but not including `end`.
pub spec data Stint { moves: [Move], start: Int, end: Int }

pub spec fn Stint.is_independent_of(self, processor: Stint) -> Bool {
  every first in @start..@end {
    every second in processor.start..processor.end {
      are_independent(@moves.get(first), processor.moves.get(second))
    }
  }
}

// However the slots from `now` up to `end` are shared, accesses that don't race give the same
// contents as making all of the copier's, and then all of the processor's. The processor may even
// be ahead, as far as the access `ahead` at first and `served` at last.
pub proof fn order_is_free(history: History, now: Int, end: Int, ahead: Int, served: Int) {
  spec run = history.run
  spec copier = Stint { moves: history.copier, start: run.copied_by(now), end: run.copied_by(end) }

  require run.start == 0,
    0 <= now <= end,
    run.served_by(now) <= ahead <= served,
    run.served_by(end) <= served
  require copier.is_independent_of(Stint {
    moves: history.processor,
    start: run.served_by(now),
    end: served,
  })

  claim history.with_processor_at(end, served)
    == history.with_processor_at(now, ahead)
      .after_all(history.copier, copier.start, copier.end)
      .after_all(history.processor, ahead, served)

  in_turn(history, now, end)
  counts_rise(run, now, end)
  (first, start) = (run.served_by(now), history.at(now))
  copied = start.after_all(history.copier, copier.start, copier.end)
  moves_join(copied, history.processor, first, run.served_by(end), served)
  moves_join(copied, history.processor, first, ahead, served)
  stints_commute(start, copier, Stint { moves: history.processor, start: first, end: ahead })
}

// The contents in a slot, if the processor had already made its accesses up to `served`.
pub spec fn History.with_processor_at(self, slot: Int, served: Int) -> Contents {
  @at(slot).after_all(@processor, @run.served_by(slot), served)
}
