// Divides the slots that aren't reserved between the copier and the processor.
part proofs/sharing

import ./chains { Chain, blits_before }
import ./flips { Flips }
import ./page { Page }
import ./plan { Blit, Step }
import ./processor { Processor, at_end, steps_so_far }
import ./reservations { Cursor, Reservations }
import ./rules { Run, State, copied_before, served_before }
import ./script { Excerpt }
import ./uses { Use, count_of }

// Some slots of a run, and the jobs for them. The blits before `first_blit` are done.
pub data Piece {
  start: Size,
  end: Size,
  frame_slots: i128,
  steps: Excerpt,
  first_blit: Size,
  chains: [Chain],
  scope: ProofOnly<Scope>,
}

// All of a run's jobs.
pub spec data Jobs { uses: [Use], blits: [Blit], chains: [Chain], steps: [Step], frame_slots: Int }

// A slot of a run, and the first step and the first chain that come after it.
pub spec data Cut { slot: Size, step: Size, chain: Size }

// The part of a run between two cuts.
pub spec data Scope { jobs: Jobs, start: Cut, end: Cut }

// When the copier worked on a chain. `end` is none if it was still going at the end of the piece.
pub data Turn { start: Size, end: Size? }

pub data Share {
  // There's a turn for each chain that started.
  turns: List<Turn>,

  // These have the processor's slots.
  pages: List<Page>,
  steps_finished: Size,
  steps_finished_at: Size,
  processor_waits: Size,
  flips: Flips,

  // When the last blit and the last step were both done, or none if the piece ended first.
  done_at: Size?,
}

// The run from a cut, if nothing is left over from before it.
pub spec fn Jobs.from(self, cut: Cut) -> Run {
  copied = copied_before(@blits, blits_before(@chains, cut.chain))
  request = rules.Request { step: cut.step, since: cut.slot, flipped: 0 }
  Run {
    uses: @uses,
    blits: @blits,
    steps: @steps,
    frame_slots: @frame_slots,
    start: cut.slot,
    first: State { copied, request },
  }
}

pub spec fn Scope.run(self) -> Run {
  opaque

  claim result.start == @start.slot and identical(result.uses, @jobs.uses)
  claim identical(result.blits, @jobs.blits) and identical(result.steps, @jobs.steps)
  claim result.frame_slots == @jobs.frame_slots and result.first.request.flipped == 0

  @jobs.from(@start)
}

// Whether no job after a cut can start before its slot.
pub spec fn Jobs.wait_for(self, cut: Cut) -> Bool {
  (if @steps.get(cut.step) is some(step) { step is :wait_until(slot) and slot == cut.slot })
    and if @chains.get(cut.chain) is some(chain) {
      chain.not_before >= cut.slot or chain.steps_needed > cut.step
    }
}

// Whether all the chains before a cut may start by then.
pub spec fn Jobs.are_ready_by(self, cut: Cut) -> Bool {
  if @chains.get(cut.chain - 1) is some(chain) {
    chain.not_before <= cut.slot and chain.steps_needed <= cut.step
  }
}

pub spec fn Scope.is_sound(self) -> Bool {
  chains.are_chains_of(@jobs.chains, @jobs.blits, @jobs.blits.size)
    and chains.are_unbroken(@jobs.chains, @jobs.steps)
    and @start.slot <= @end.slot <= @jobs.uses.size
    and @start.step <= @end.step <= @jobs.steps.size
    and @start.chain <= @end.chain <= @jobs.chains.size
    and @jobs.are_ready_by(@start)
    and @jobs.wait_for(@end)
}

// Whether it has its scope's slots and jobs.
pub spec fn Piece.is_sound(self) -> Bool {
  (jobs, start, end) = (@scope.jobs, @scope.start, @scope.end)
  @scope.is_sound()
    and (@start, @end) == (start.slot, end.slot)
    and @frame_slots == jobs.frame_slots
    and @first_blit == blits_before(jobs.chains, start.chain)
    and @chains == jobs.chains[start.chain..end.chain]
    and identical(@steps.steps, jobs.steps)
    and @steps.first == start.step
    and @steps.briefs.size == end.step - start.step
    and @steps.is_at(0)
}

// Whether a share and its record are what the rules give for a scope.
pub spec fn Share.is_of(self, scope: Scope, done: [Size]) -> Bool {
  (run, end, next_step) = (scope.run(), scope.end.slot, scope.start.step + @steps_finished)
  next_step <= scope.end.step
    and run.has_marks(@pages, end)
    and run.has_ends(done, scope.start.step, @steps_finished, end)
    and served_before(run.steps, next_step)
      <= run.served_by(end)
      <= served_before(run.steps, next_step + 1)
    and are_turns(@turns, scope, end)
    and if @done_at is not none {
      next_step == scope.end.step
        and run.has_finished(next_step, end)
        and @turns.size == scope.end.chain - scope.start.chain
        and have_ended(@turns)
    }
}

// Notes when each step finished in `done`. If that's empty, it records neither those times nor the
// processor's slots.
internal fn share(reserved: Reservations, piece: Piece, edit done: [Size]) -> Share {
  proved require piece.is_sound() and identical(piece.scope.jobs.uses, reserved.uses)
  proved require done.is_empty() or done.size == piece.steps.briefs.size
  claim done.size == old done.size
  claim if done.size == piece.steps.briefs.size { result.is_of(piece.scope, done) }

  var processor = Processor.new(
    piece.steps,
    reserved,
    piece.start,
    piece.end,
    piece.frame_slots,
    proof_only(piece.scope.run()),
  )
  turns = take_turns(reserved, piece, edit processor, edit done)
  proof at_end(processor, done)
  done_at = done_at_of(piece, turns, processor)
  (steps_finished, processor_waits) = (processor.finished, processor.waits())
  (steps_finished_at, flips) = (processor.finished_at, processor.flips)
  pages = processor.into_pages()
  Share { turns, pages, steps_finished, steps_finished_at, processor_waits, flips, done_at }
}

// Joins the shares of two pieces, or returns none if the first left work that the second should
// have begun with. The first has no flips.
pub fn Share.followed_by(take self, take later: Share) -> Share? {
  claim if result is some(joined) { joined.joins(self, later) }

  if @done_at is none { return none }
  Share {
    turns: @turns + later.turns,
    pages: @pages + later.pages,
    steps_finished: @steps_finished + later.steps_finished,
    steps_finished_at: later.steps_finished_at,
    processor_waits: @processor_waits + later.processor_waits,
    flips: later.flips,
    done_at: later.done_at,
  }
}

inline fn take_turns(
  reserved: Reservations,
  piece: Piece,
  edit processor: Processor,
  edit done: [Size],
) -> List<Turn> {
  spec scope = piece.scope
  proved require piece.is_sound() and identical(scope.jobs.uses, reserved.uses)
  proved require identical(processor.run, scope.run()) and processor.end == piece.end
  proved require processor.is_at(piece.start, done) and processor.steps.first == scope.start.step
  proved require processor.steps.briefs.size == piece.steps.briefs.size
  claim processor.is_like(old processor) and processor.is_at(piece.end, done)
  claim done.size == old done.size
  claim are_turns(result, scope, piece.end)

  var turns = List<Turn>(), now = piece.start, cursor = Cursor.new(reserved)
  proof starts_afresh(scope)
  processor.note_blits_done(piece.first_blit)
  for index, chain in piece.chains {
    invariant turns.size == index
      and processor.is_like(old processor)
      and processor.is_at(now, done)
    invariant is_between_turns(turns, scope, processor, now) and cursor.slot <= now

    if chain.not_before > piece.end { break }
    proof copier_is_held(turns, scope, processor, now, piece.end, chain.steps_needed)
    ready = processor.finish_steps(now, chain.steps_needed, edit done)
    proof rests_between_turns(turns, scope, now, ready else piece.end)
    now = ready else return turns

    start = max(now, chain.not_before)
    proof copier_is_held(turns, scope, processor, now, start, scope.end.step)
    proof rests_between_turns(turns, scope, now, start)
    _ = processor.take_slots(now, start, 0, edit done)

    end = deal_chain(edit cursor, chain, start, edit processor, edit done)
    proof one_more_turn(turns, scope, Turn { start, end })
    turns.push(Turn { start, end })
    now = end else return turns
    processor.note_blits_done(chain.end)
  }

  proof copier_is_held(turns, scope, processor, now, piece.end, scope.end.step)
  _ = processor.take_slots(now, piece.end, 0, edit done)
  proof steps_so_far(processor, piece.end, done)
  proof rests_between_turns(turns, scope, now, piece.end)
  turns
}

// Returns when the chain finished, or none if it was still going at the processor's end.
inline fn deal_chain(
  edit cursor: Cursor,
  chain: Chain,
  start: Size,
  edit processor: Processor,
  edit done: [Size],
) -> Size? {
  from constants
  spec run = old processor.run
  proved require processor.is_at(start, done) and run.start <= start <= processor.end
  proved require identical(cursor.reserved.uses, run.uses) and cursor.slot <= start
  proved require chain.is_of(run.blits) and chain.is_unbroken(run.steps)
  proved require start >= chain.not_before and processor.steps_done() >= chain.steps_needed
  proved require processor.blits_done == chain.first
  proved require run.copied_by(start) == copied_before(run.blits, chain.first)
  claim processor.follows(old processor) and processor.is_at(result else processor.end, done)
  claim done.size == old done.size
  claim identical(cursor.reserved, old cursor.reserved)
    and cursor.slot <= (result else processor.end)
  claim Turn { start, end: result }.is_of(chain, run, processor.end)

  limit = processor.end
  var left = chain.accesses, now = start
  while left > 0 {
    invariant identical(cursor.reserved, old cursor.reserved)
      and cursor.slot <= now
      and start <= now <= limit
    invariant left <= chain.accesses
      and run.copied_by(now) + left == copied_before(run.blits, chain.end)
    invariant is_busy(run, start, now)
      and processor.follows(old processor)
      and processor.is_at(now, done)

    // The copier wants every one of the next `left` free slots, whatever the processor does. So the
    // processor's share of them can be dealt first, and the copier still needs that many more.
    last = cursor.find_free(now, skipped: left - 1) else limit
    end = min(last + 1, limit)
    proof uses.counts_rise(run.uses, :free, max(end - 1, 0), min(last, run.uses.size))
    proof uses.counts_rise(run.uses, :free, max(end - 1, 0), run.uses.size)
    proof shares_free_slots(run, chain, now, end, left)
    proof chain_is_unfinished(processor, chain, now, end)
    left = match chain.manner {
      :greedy => {
        processor.go_without(now, end, edit done)
        0
      }
      :polite(waits) => processor.take_slots(now, end, waits, edit done)
    }

    if last >= limit { return none }
    now = end
  }

  now
}

fn done_at_of(piece: Piece, turns: [Turn], processor: Processor) -> Size? {
  if turns.size < piece.chains.size { return none }
  copier_done_at = if turns.last() is some(turn) { try turn.end } else { 0 }
  max(copier_done_at, try processor.done_at())
}
