// Divides the slots that aren't reserved between the copier and the processor.
import ./chains { Chain }
import ./processor { Processor }
import ./reservations { Cursor, Reservations }
import ./rules { Run, State }
import ./script { Excerpt }
import ./uses { Use }

// Some slots of a run, and the jobs for them.
pub data Piece { start: Size, end: Size, steps: Excerpt, chains: [Chain] }

// The run that a piece would be if it had nothing left over from the one before.
pub spec fn Piece.run(self, uses: [Use]) -> Run {
  request = rules.next_request(@steps.steps, @steps.first, @start)
  Run { uses, blits: [], steps: @steps.steps, start: @start, first: State { copied: 0, request } }
}

// When the copier worked on a chain. `end` is none if it was still going at the end of the piece.
pub data Turn { start: Size, end: Size? }

pub data Share {
  // There's a turn for each chain that started.
  turns: List<Turn>,
  steps_finished: Size,
  processor_waits: Size,

  // When the last blit and the last step were both done, or none if the piece ended first.
  done_at: Size?,
}

// Notes when each step finished in `done`, and adds the processor's slots to `words`, counting them
// from the piece's start. If `done` is empty it records neither.
pub fn share(reserved: Reservations, piece: Piece, edit done: [Size], edit words: [u64]) -> Share {
  spec run = piece.run(reserved.uses)
  var processor =
    Processor.new(piece.steps, reserved, piece.start, piece.end, edit done, proof_only(run))
  turns = take_turns(reserved, piece, (start, end, delay) => {
    processor.take_slots(start, end, delay, edit done, edit words)
  })

  done_at = done_at_of(piece, turns, processor)
  Share { turns, steps_finished: processor.finished, processor_waits: processor.waits(), done_at }
}

// Joins the shares of two pieces, or returns none if the first left work that the second should
// have begun with.
pub fn Share.followed_by(take self, take later: Share) -> Share? {
  if @done_at is none { return none }
  Share {
    turns: @turns + later.turns,
    steps_finished: @steps_finished + later.steps_finished,
    processor_waits: @processor_waits + later.processor_waits,
    done_at: later.done_at,
  }
}

// `offer` lets the processor take slots from a start up to an end, after a delay, and returns how
// many it took.
inline fn take_turns(
  reserved: Reservations,
  piece: Piece,
  offer: fn(Size, Size, Size) -> Size,
) -> List<Turn> {
  var turns = List<Turn>(), now = piece.start, cursor = Cursor.new(reserved)
  for chain in piece.chains {
    if chain.not_before > piece.end { break }
    start = max(now, chain.not_before)
    _ = offer(now, start, 0)
    end = deal_chain(edit cursor, chain, start, piece.end, offer)
    turns.push(Turn { start, end })
    now = end else return turns
  }

  _ = offer(now, piece.end, 0)
  turns
}

// Returns when the chain finished, or none if it was still going at `limit`.
inline fn deal_chain(
  edit cursor: Cursor,
  chain: Chain,
  start: Size,
  limit: Size,
  offer: fn(Size, Size, Size) -> Size,
) -> Size? {
  var left = chain.accesses, now = start
  while left > 0 {
    // The copier wants every one of the next `left` free slots, whatever the processor does. So the
    // processor's share of them can be dealt first, and the copier still needs that many more.
    last = cursor.find_free(now, skipped: left - 1) else limit
    left = match chain.manner {
      :greedy => 0
      :polite(waits) => offer(now, min(last + 1, limit), waits)
    }

    if last >= limit { return none }
    now = last + 1
  }

  now
}

fn done_at_of(piece: Piece, turns: [Turn], processor: Processor) -> Size? {
  if turns.size < piece.chains.size { return none }
  copier_done_at = if turns.last() is some(turn) { try turn.end } else { 0 }
  max(copier_done_at, try processor.done_at())
}
