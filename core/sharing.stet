// Divides the slots that aren't reserved between the copier and the processor.
part proofs/sharing

import ./chains { Chain, blits_before }
import ./flips { Flips }
import ./page { Page }
import ./plan { Blit, Step }
import ./processor { Processor, Taken, at_end, steps_so_far }
import ./reservations { Cursor, Reservations }
import ./rules { Run, State, copied_before, served_before }
import ./script { Excerpt }
import ./uses { Use, count_of }

// Some slots of a run, and the jobs for them. The blits before `first_blit` are done.
pub data Piece {
  start: Size,
  end: Size,
  frame_slots: i128,
  steps: Excerpt,
  first_blit: Size,
  chains: [Chain],
  scope: ProofOnly<Scope>,
}

// All of a run's jobs.
pub spec data Jobs { uses: [Use], blits: [Blit], chains: [Chain], steps: [Step], frame_slots: Int }

// A slot of a run, and the first step and the first chain that come after it.
pub data Cut { slot: Size, step: Size, chain: Size }

// The part of a run between two cuts.
pub spec data Scope { jobs: Jobs, start: Cut, end: Cut }

// When the copier worked on a chain. `end` is none if it was still going at the end of the piece.
pub data Turn { start: Size, end: Size? }

pub data Share {
  // There's a turn for each chain that started.
  turns: List<Turn>,

  // These have the processor's slots.
  pages: List<Page>,
  steps_finished: Size,
  steps_finished_at: Size,
  processor_waits: Size,
  flips: Flips,

  // When the last blit and the last step were both done, or none if the piece ended first.
  done_at: Size?,
}

// Deals a piece, and can stop partway and go on later. It has dealt the slots before `now`.
pub type Dealer {
  now: Size,
  processor: Processor,
  cursor: Cursor,

  // The copier's turns that have ended, and the one that it's in.
  turns: List<Turn> = [],
  current: OpenTurn? = none,
}

// The copier began a chain in the slot `start`, and has `left` of its accesses to make.
data OpenTurn { start: Size, left: Size }

// The run from a cut, if nothing is left over from before it.
pub spec fn Jobs.from(self, cut: Cut) -> Run {
  copied = copied_before(@blits, blits_before(@chains, cut.chain))
  request = rules.Request { step: cut.step, since: cut.slot, flipped: 0 }
  Run {
    uses: @uses,
    blits: @blits,
    steps: @steps,
    frame_slots: @frame_slots,
    start: cut.slot,
    first: State { copied, request },
  }
}

pub spec fn Scope.run(self) -> Run {
  opaque

  claim result.start == @start.slot and identical(result.uses, @jobs.uses)
  claim identical(result.blits, @jobs.blits) and identical(result.steps, @jobs.steps)
  claim result.frame_slots == @jobs.frame_slots and result.first.request.flipped == 0

  @jobs.from(@start)
}

// Whether no job after a cut can start before its slot.
pub spec fn Jobs.wait_for(self, cut: Cut) -> Bool {
  (if @steps.get(cut.step) is some(step) { step is :wait_until(slot) and slot == cut.slot })
    and if @chains.get(cut.chain) is some(chain) {
      chain.not_before >= cut.slot or chain.steps_needed > cut.step
    }
}

// Whether all the chains before a cut may start by then.
pub spec fn Jobs.are_ready_by(self, cut: Cut) -> Bool {
  if @chains.get(cut.chain - 1) is some(chain) {
    chain.not_before <= cut.slot and chain.steps_needed <= cut.step
  }
}

pub spec fn Scope.is_sound(self) -> Bool {
  chains.are_chains_of(@jobs.chains, @jobs.blits, @jobs.blits.size)
    and chains.are_unbroken(@jobs.chains, @jobs.steps)
    and @start.slot <= @end.slot <= @jobs.uses.size
    and @start.step <= @end.step <= @jobs.steps.size
    and @start.chain <= @end.chain <= @jobs.chains.size
    and @jobs.are_ready_by(@start)
    and @jobs.wait_for(@end)
}

// Whether it has its scope's slots and jobs.
pub spec fn Piece.is_sound(self) -> Bool {
  (jobs, start, end) = (@scope.jobs, @scope.start, @scope.end)
  @scope.is_sound()
    and (@start, @end) == (start.slot, end.slot)
    and @frame_slots == jobs.frame_slots
    and @first_blit == blits_before(jobs.chains, start.chain)
    and @chains == jobs.chains[start.chain..end.chain]
    and identical(@steps.steps, jobs.steps)
    and @steps.first == start.step
    and @steps.briefs.size == end.step - start.step
    and @steps.is_at(0)
}

// Whether a share and its record are what the rules give for a scope.
pub spec fn Share.is_of(self, scope: Scope, done: [Size]) -> Bool {
  (run, end, next_step) = (scope.run(), scope.end.slot, scope.start.step + @steps_finished)
  next_step <= scope.end.step
    and run.has_marks(@pages, end)
    and run.has_ends(done, scope.start.step, @steps_finished, end)
    and served_before(run.steps, next_step)
      <= run.served_by(end)
      <= served_before(run.steps, next_step + 1)
    and are_turns(@turns, scope, end)
    and if @done_at is not none {
      next_step == scope.end.step
        and run.has_finished(next_step, end)
        and @turns.size == scope.end.chain - scope.start.chain
        and have_ended(@turns)
    }
}

// Deals all of a piece without stopping. `keeps_record` and `done` are as for a Dealer.
internal fn deal_at_once(
  reserved: Reservations,
  piece: Piece,
  edit done: [Size],
  keeps_record: Bool,
) -> Share {
  proved require piece.is_sound() and identical(piece.scope.jobs.uses, reserved.uses)
  proved require if keeps_record { done.size == piece.steps.briefs.size }
  claim if keeps_record { result.is_of(piece.scope, done) }

  var dealer = Dealer.new(reserved, piece, keeps_record)
  dealer.advance(piece, Size.largest(), edit done)
  dealer.into_share(piece, done)
}

// Unless it `keeps_record`, it records neither the processor's slots nor when each step finished.
internal fn Dealer.new(reserved: read Reservations, piece: Piece, keeps_record: Bool) -> Dealer {
  proved require piece.is_sound() and identical(piece.scope.jobs.uses, reserved.uses)
  claim result.keeps_record() == keeps_record
  claim every done: List<Size> {
    if not keeps_record or done.size == piece.steps.briefs.size { result.is_of(piece, done) }
  }

  var processor = Processor.new(
    piece.steps,
    reserved,
    piece.start,
    piece.end,
    piece.frame_slots,
    keeps_record,
    proof_only(piece.scope.run()),
  )
  proof starts_afresh(piece.scope)
  processor.note_blits_done(piece.first_blit)
  Dealer { now: piece.start, processor, cursor: Cursor.new(reserved) }
}

// Goes on to the piece's end, or until the processor would need more than `most_pages` in all. If
// it keeps a record, it notes when each step finished in `done`.
internal fn Dealer.advance(edit self, piece: Piece, most_pages: Size, edit done: [Size]) {
  spec scope = piece.scope
  proved require piece.is_sound() and @is_of(piece, done)
  claim @is_of(piece, done) and done.size == old done.size
  claim @keeps_record() == (old self).keeps_record()

  @processor.limit_pages(most_pages)
  for index in @turns.size..piece.chains.size {
    invariant @turns.size == index and @is_of(piece, done)

    chain = piece.chains[index]
    if chain.not_before > piece.end { break }
    var turn = @current else @start_turn(piece, chain, edit done) else return
    deal_chain(edit @cursor, chain, edit turn, edit @now, edit @processor, edit done)
    if turn.left > 0 {
      @current = turn
      return
    }

    proof one_more_turn(@turns, scope, Turn { start: turn.start, end: @now })
    @turns.push(Turn { start: turn.start, end: @now })
    @current = none
    @processor.note_blits_done(chain.end)
  }

  spec earlier = @now
  proof copier_is_held(@turns, scope, @processor, @now, piece.end, scope.end.step)
  @now = @processor.take_slots(@now, piece.end, 0, edit done).end
  proof steps_so_far(@processor, @now, done)
  proof rests_between_turns(@turns, scope, earlier, @now)
}

// Returns true if it has dealt all of its piece's slots.
pub inline fn Dealer.has_ended(self) -> Bool { @now == @processor.end }

// Returns when the piece's last blit and last step were both done, or none if they aren't.
pub fn Dealer.done_at(self, piece: Piece) -> Size? {
  if @turns.size < piece.chains.size { return none }
  max(@turns.last()?.end else 0, try @processor.done_at())
}

internal fn Dealer.into_share(take self, piece: Piece, done: [Size]) -> Share {
  require @has_ended()
  proved require piece.is_sound() and @is_of(piece, done)
  claim if @keeps_record() { result.is_of(piece.scope, done) }

  proof at_end(@processor, done)
  done_at = @done_at(piece)
  if @current is some(turn) {
    proof one_more_turn(@turns, piece.scope, Turn { start: turn.start, end: none })
    @turns.push(Turn { start: turn.start, end: none })
  }

  Dealer { turns, processor, .. } = take self
  (steps_finished, processor_waits) = (processor.finished, processor.waits())
  (steps_finished_at, flips) = (processor.finished_at, processor.flips)
  pages = processor.into_pages()
  Share { turns, pages, steps_finished, steps_finished_at, processor_waits, flips, done_at }
}

// Joins the shares of two pieces. The first has finished its jobs, and has no flips.
pub fn Share.followed_by(take self, take later: Share) -> Share {
  require @done_at is not none
  claim result.joins(self, later)

  Share {
    turns: @turns + later.turns,
    pages: @pages + later.pages,
    steps_finished: @steps_finished + later.steps_finished,
    steps_finished_at: later.steps_finished_at,
    processor_waits: @processor_waits + later.processor_waits,
    flips: later.flips,
    done_at: later.done_at,
  }
}

// Gives the processor the free slots until the next chain may start. Returns none if it has no more
// slots or pages before then.
inline fn Dealer.start_turn(edit self, piece: Piece, chain: Chain, edit done: [Size]) -> OpenTurn? {
  spec scope = piece.scope
  proved require piece.is_sound() and @is_of(piece, done) and @current is none
  proved require piece.chains.get(@turns.size) == chain and chain.not_before <= piece.end
  claim @is_of(piece, done) and done.size == old done.size
  claim @turns == old @turns and @current is none and @keeps_record() == (old self).keeps_record()
  claim if result is some(turn) { turn.start == @now and turn.is_at(chain, @processor, @now) }

  proof copier_is_held(@turns, scope, @processor, @now, piece.end, chain.steps_needed)
  ready = @processor.finish_steps(@now, chain.steps_needed, edit done)
  proof rests_between_turns(@turns, scope, @now, ready)
  @now = ready
  if not @processor.has_done(chain.steps_needed) { return none }

  start = max(ready, chain.not_before)
  proof copier_is_held(@turns, scope, @processor, ready, start, scope.end.step)
  @now = @processor.take_slots(ready, start, 0, edit done).end
  proof rests_between_turns(@turns, scope, ready, @now)
  if @now < start { none } else { OpenTurn { start, left: chain.accesses } }
}

// Moves `now` to the end of a turn, or as far as the processor has slots and pages.
inline fn deal_chain(
  edit cursor: Cursor,
  chain: Chain,
  edit turn: OpenTurn,
  edit now: Size,
  edit processor: Processor,
  edit done: [Size],
) {
  from constants
  spec run = old processor.run
  proved require processor.is_at(now, done) and turn.is_at(chain, processor, now)
  proved require identical(cursor.reserved.uses, run.uses) and cursor.slot <= now
  proved require chain.is_of(run.blits) and chain.is_unbroken(run.steps)
  claim processor.follows(old processor) and processor.is_at(now, done)
  claim done.size == old done.size
  claim identical(cursor.reserved, old cursor.reserved) and cursor.slot <= now
  claim turn.start == old turn.start and turn.is_at(chain, processor, now)

  limit = processor.end
  while turn.left > 0 {
    invariant turn.start == old turn.start and turn.is_at(chain, processor, now)

    // The copier wants every one of the next `left` free slots, whatever the processor does. So the
    // processor's share of them can be dealt first, and the copier still needs that many more.
    last = cursor.find_free(now, skipped: turn.left - 1) else limit
    end = min(last + 1, limit)
    proof uses.counts_rise(run.uses, :free, max(end - 1, 0), min(last, run.uses.size))
    proof uses.counts_rise(run.uses, :free, max(end - 1, 0), run.uses.size)
    proof shares_free_slots(run, chain, now, end, turn.left)
    proof chain_is_unfinished(processor, chain, now, end)
    taken = match chain.manner {
      :greedy => {
        processor.go_without(now, end, edit done)
        Taken { count: 0, end }
      }
      :polite(waits) => processor.take_slots(now, end, waits, edit done)
    }

    if taken.end <= last {
      proof uses.counts_rise(run.uses, :free, taken.end, min(last, run.uses.size))
      proof uses.counts_rise(run.uses, :free, taken.end, run.uses.size)
      proof shares_free_slots(run, chain, now, taken.end, turn.left)
      reserved = cursor.reserved
      free = reserved.count_before(:free, taken.end) - reserved.count_before(:free, now)
      (now, turn.left) = (taken.end, turn.left - free + taken.count)
      return
    }

    (now, turn.left) = (end, taken.count)
  }
}
