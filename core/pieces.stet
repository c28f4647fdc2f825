// Shares out a long run's slots on several cores. A game that keeps up has finished its work by the
// time that it waits for the next frame, and then what came before makes no difference. So the run
// is cut at some of those waits, and each piece is dealt by itself. If a piece turns out not to
// have finished, the guess was wrong, and the run is dealt whole.
part proofs/pieces

import parallel
import ./chains { Chain, are_chains_of, are_unbroken }
import ./page { Page }
import ./plan { Blit }
import ./reservations { Reservations }
import ./rules { Run }
import ./script { Script }
import ./sharing { Cut, Jobs, Piece, Scope, Share }

// Each cut is a chance to guess wrong, so there are only enough to keep the cores busy.
const most_pieces = 16

// Enough for those pieces, and for one more that rounding may leave.
const most_halvings = 5

const fewest_steps = 1 << 13

// A share, with when each step finished.
pub data Record { share: Share, steps_done: List<Size> }

pub spec fn Record.is_of(self, scope: Scope) -> Bool {
  @share.is_of(scope, @steps_done) and @steps_done.size == @share.steps_finished
}

// The scope of a whole run.
pub spec fn scope_of(
  reserved: Reservations,
  script: Script,
  chains: [Chain],
  blits: [Blit],
  frame_slots: Int,
) -> Scope {
  Scope {
    jobs: Jobs { uses: reserved.uses, blits, chains, steps: script.steps, frame_slots },
    start: Cut { slot: 0, step: 0, chain: 0 },
    end: Cut { slot: reserved.size, step: script.steps.size, chain: chains.size },
  }
}

internal fn whole(
  reserved: Reservations,
  script: Script,
  chains: [Chain],
  blits: [Blit],
  frame_slots: i128,
) -> Piece {
  from script, chains
  proved require are_chains_of(chains, blits, blits.size) and are_unbroken(chains, script.steps)
  claim result.is_sound()
    and identical(result.scope, scope_of(reserved, script, chains, blits, frame_slots))

  scope: ProofOnly<Scope> = proof_only(scope_of(reserved, script, chains, blits, frame_slots))
  Piece {
    start: 0,
    end: reserved.size,
    frame_slots,
    steps: script.excerpt(0, script.size()),
    first_blit: 0,
    chains,
    scope,
  }
}

// A run with flips isn't cut, as a picture's slack depends on when the one before it was done.
internal fn record(reserved: Reservations, run: Piece, script: Script) -> Record {
  proved require is_whole(run, script) and identical(run.scope.jobs.uses, reserved.uses)
  claim result.is_of(run.scope)

  if script.size() > fewest_steps and script.waits.first_flip is none {
    pieces = cut(run, script, max(script.size() / most_pieces, fewest_steps))
    if record_in(reserved, pieces, script.size()) is some(guessed) { return guessed }
  }

  record_in(reserved, [run], script.size()) else panic("a whole run has no cut")
}

fn cut(run: Piece, script: Script, piece_steps: Size) -> List<Piece> {
  proved require is_whole(run, script) and rules.has_no_flips(script.steps)
  claim are_consecutive(result) and identical(joint_scope(result), run.scope)

  chains = run.chains
  var pieces = List<Piece>(), start: Size = 0, first_step: Size = 0, first_chain: Size = 0
  while script.next_wait(first_step + piece_steps) is some((step, end)) {
    invariant lead_up_to(pieces, run.scope, Cut {
      slot: start,
      step: first_step,
      chain: first_chain,
    })

    if end <= start or end >= run.end { break }
    end_chain = first_chain + chains[first_chain..].partition_point(
      chain => chain.not_before < end and chain.steps_needed <= step
    )
    piece = Piece {
      start,
      end,
      frame_slots: run.frame_slots,
      steps: script.excerpt(first_step, step),
      first_blit: chains[..first_chain].last()?.end else 0,
      chains: chains[first_chain..end_chain],
      scope: proof_only(
        Scope {
          jobs: run.scope.jobs,
          start: Cut { slot: start, step: first_step, chain: first_chain },
          end: Cut { slot: end, step, chain: end_chain },
        }
      ),
    }

    pieces.push(piece)
    (start, first_step, first_chain) = (end, step, end_chain)
  }

  last = Piece {
    start,
    end: run.end,
    frame_slots: run.frame_slots,
    steps: script.excerpt(first_step, script.size()),
    first_blit: chains[..first_chain].last()?.end else 0,
    chains: chains[first_chain..],
    scope: proof_only(
      Scope { ..run.scope, start: Cut { slot: start, step: first_step, chain: first_chain } }
    ),
  }

  pieces.push(last)
  pieces
}

// Returns none if a cut was wrong.
fn record_in(reserved: Reservations, pieces: [Piece], steps: Size) -> Record? {
  proved require are_consecutive(pieces) and identical(joint_scope(pieces).jobs.uses, reserved.uses)
  proved require steps == steps_in(pieces)
  claim if result is some(record) { record.is_of(joint_scope(pieces)) }

  var done = List<Size>.filled(steps, 0)
  share = try share_pieces<most_halvings>(reserved, pieces, edit done)

  // These steps keep the proof quick.
  proof steps_add_up(pieces, pieces.size)
  spec all_done = done
  done.truncate(share.steps_finished)
  proof ends_are_kept(joint_scope(pieces), all_done, done)
  Record { share, steps_done: done }
}

// The depth is fixed when this is built, because an importer's proofs can't follow a true recursion
// through `parallel`.
fn share_pieces<halvings>(reserved: Reservations, pieces: [Piece], edit done: [Size]) -> Share? {
  proved require are_consecutive(pieces) and identical(joint_scope(pieces).jobs.uses, reserved.uses)
  proved require done.size == steps_in(pieces)
  claim done.size == old done.size
  claim if result is some(share) { share.is_of(joint_scope(pieces), done) }

  if pieces.size == 1 { return sharing.share(reserved, pieces[0], edit done) }

  if halvings == 0 { return none }
  (early, late) = (pieces[..pieces.size / 2], pieces[pieces.size / 2..])
  proof halves_are_consecutive(pieces, pieces.size / 2)
  (first, second) = done.edit_split(count_steps(early), (edit early_done, edit late_done) => {
    parallel.both_complete(
      () => share_pieces<halvings - 1>(reserved, early, edit early_done),
      () => share_pieces<halvings - 1>(reserved, late, edit late_done),
    )
  })

  (early_share, late_share) = (try first, try second)
  spec shares = (early_share, late_share)
  joined = try early_share.followed_by(late_share)
  proof shares_join(joint_scope(early), joint_scope(late), shares.0, shares.1, joined, done)
  joined
}

fn count_steps(pieces: [Piece]) -> Size {
  proved require are_consecutive(pieces)
  claim result == steps_in(pieces)

  proof steps_add_up(pieces, pieces.size)
  pieces.sum(piece => piece.steps.briefs.size)
}
