// Shares out a long run's slots on several cores. A game that keeps up has finished its work by the
// time that it waits for the next frame, and then what came before makes no difference. So the run
// is cut at some of those waits, and each piece is dealt by itself. If a piece turns out not to
// have finished, the guess was wrong, and the run is dealt whole.
//
// After a wrong guess, a piece may be busy through a stretch of any length that the real run skips.
// So the pieces go in rounds, and none gets many more pages than the first that hasn't ended, whose
// work is real.
part proofs/pieces

import parallel
import ./chains { Chain, are_chains_of, are_unbroken }
import ./page { Page }
import ./plan { Blit }
import ./reservations { Reservations }
import ./rules { Run }
import ./script { Script }
import ./sharing { Cut, Dealer, Jobs, Piece, Scope, Share }

// Each cut is a chance to guess wrong, so there are only enough to keep the cores busy.
const most_pieces = 16

// Enough for those pieces, and for one more that rounding may leave.
const most_halvings = 5

const fewest_steps = 1 << 13

// Each round raises the limit on a piece's pages by a quarter, and by this many more.
const round_pages = 16

// A share, with when each step finished.
pub data Record { share: Share, steps_done: List<Size> }

pub spec fn Record.is_of(self, scope: Scope) -> Bool {
  @share.is_of(scope, @steps_done) and @steps_done.size == @share.steps_finished
}

// The scope of a whole run.
pub spec fn scope_of(
  reserved: Reservations,
  script: Script,
  chains: [Chain],
  blits: [Blit],
  frame_slots: Int,
) -> Scope {
  Scope {
    jobs: Jobs { uses: reserved.uses, blits, chains, steps: script.steps, frame_slots },
    start: Cut { slot: 0, step: 0, chain: 0 },
    end: Cut { slot: reserved.size, step: script.steps.size, chain: chains.size },
  }
}

internal fn whole(
  reserved: Reservations,
  script: Script,
  chains: [Chain],
  blits: [Blit],
  frame_slots: i128,
) -> Piece {
  from script, chains
  proved require are_chains_of(chains, blits, blits.size) and are_unbroken(chains, script.steps)
  claim result.is_sound()
    and identical(result.scope, scope_of(reserved, script, chains, blits, frame_slots))

  scope: ProofOnly<Scope> = proof_only(scope_of(reserved, script, chains, blits, frame_slots))
  Piece {
    start: 0,
    end: reserved.size,
    frame_slots,
    steps: script.excerpt(0, script.size()),
    first_blit: 0,
    chains,
    scope,
  }
}

// A run with flips isn't cut, as a picture's slack depends on when the one before it was done.
internal fn record(reserved: Reservations, run: Piece, script: Script) -> Record {
  proved require is_whole(run, script) and identical(run.scope.jobs.uses, reserved.uses)
  claim result.is_of(run.scope)

  if script.size() > fewest_steps and script.waits.first_flip is none {
    pieces = cut(run, script, max(script.size() / most_pieces, fewest_steps))
    if record_in(reserved, pieces, script.size()) is some(guessed) { return guessed }
  }

  record_in(reserved, [run], script.size()) else panic("a whole run has no cut")
}

fn cut(run: Piece, script: Script, piece_steps: Size) -> List<Piece> {
  proved require is_whole(run, script) and rules.has_no_flips(script.steps)
  claim are_consecutive(result) and identical(joint_scope(result), run.scope)

  chains = run.chains
  var pieces = List<Piece>(), start: Size = 0, first_step: Size = 0, first_chain: Size = 0
  while script.next_wait(first_step + piece_steps) is some((step, end)) {
    invariant lead_up_to(pieces, run.scope, Cut {
      slot: start,
      step: first_step,
      chain: first_chain,
    })

    if end <= start or end >= run.end { break }
    end_chain = first_chain + chains[first_chain..].partition_point(
      chain => chain.not_before < end and chain.steps_needed <= step
    )
    piece = Piece {
      start,
      end,
      frame_slots: run.frame_slots,
      steps: script.excerpt(first_step, step),
      first_blit: chains[..first_chain].last()?.end else 0,
      chains: chains[first_chain..end_chain],
      scope: proof_only(
        Scope {
          jobs: run.scope.jobs,
          start: Cut { slot: start, step: first_step, chain: first_chain },
          end: Cut { slot: end, step, chain: end_chain },
        }
      ),
    }

    pieces.push(piece)
    (start, first_step, first_chain) = (end, step, end_chain)
  }

  last = Piece {
    start,
    end: run.end,
    frame_slots: run.frame_slots,
    steps: script.excerpt(first_step, script.size()),
    first_blit: chains[..first_chain].last()?.end else 0,
    chains: chains[first_chain..],
    scope: proof_only(
      Scope { ..run.scope, start: Cut { slot: start, step: first_step, chain: first_chain } }
    ),
  }

  pieces.push(last)
  pieces
}

// Returns none if a cut was wrong.
fn record_in(reserved: Reservations, pieces: [Piece], steps: Size) -> Record? {
  proved require are_consecutive(pieces) and identical(joint_scope(pieces).jobs.uses, reserved.uses)
  proved require steps == steps_in(pieces)
  claim if result is some(record) { record.is_of(joint_scope(pieces)) }

  proof pieces_are_within(pieces)
  var done = List<Size>.filled(steps, 0)
  var dealers = pieces.map(piece => Dealer.new(reserved, piece)), most_pages: Size = 0
  loop {
    // Between rounds, each dealer has followed the rules as far as it has come.
    invariant are_dealing(dealers, pieces, done)

    most_pages += round_pages + most_pages / 4
    advance_all<most_halvings>(edit dealers, pieces, most_pages, edit done)
    for index, dealer in dealers[..dealers.size - 1] {
      if dealer.has_ended() and dealer.done_at(pieces[index]) is none { return none }
    }

    if dealers.all(dealer => dealer.has_ended()) { break }
  }

  share = join(dealers, pieces, done)

  // These steps keep the proof quick.
  proof steps_add_up(pieces, pieces.size)
  spec all_done = done
  done.truncate(share.steps_finished)
  proof ends_are_kept(joint_scope(pieces), all_done, done)
  Record { share, steps_done: done }
}

// The depth is fixed when this is built, because an importer's proofs can't follow a true recursion
// through `parallel`.
fn advance_all<halvings>(
  edit dealers: [Dealer],
  pieces: [Piece],
  most_pages: Size,
  edit done: [Size],
) {
  proved require are_consecutive(pieces) and are_dealing(dealers, pieces, done)
  claim are_dealing(dealers, pieces, done)

  if pieces.size == 1 { return dealers[0].advance(pieces[0], most_pages, edit done) }

  if halvings == 0 { panic("there are enough halvings for the pieces") }
  half = pieces.size / 2
  (early, late) = (pieces[..half], pieces[half..])
  dealers.edit_split(half, (edit early_dealers, edit late_dealers) => {
    done.edit_split(count_steps(early), (edit early_done, edit late_done) => {
      _ = parallel.both_complete(
        () => advance_all<halvings - 1>(edit early_dealers, early, most_pages, edit early_done),
        () => advance_all<halvings - 1>(edit late_dealers, late, most_pages, edit late_done),
      )
    })
  })
}

// Every piece has ended, and all but the last have finished their jobs.
fn join(take dealers: List<Dealer>, pieces: [Piece], done: [Size]) -> Share {
  proved require are_consecutive(pieces) and are_dealing(dealers, pieces, done)
  decreases pieces.size
  claim result.is_of(joint_scope(pieces), done)

  if pieces.size < 2 { return dealers.remove(0).into_share(pieces[0], done) }

  half = pieces.size / 2
  (early, late) = (pieces[..half], pieces[half..])
  proof halves_are_consecutive(pieces, half)
  steps = count_steps(early)
  late_share = join(dealers.split_off(half), late, done[steps..])
  early_share = join(dealers, early, done[..steps])
  spec shares = (early_share, late_share)
  joined = early_share.followed_by(late_share)
  proof shares_join(joint_scope(early), joint_scope(late), shares.0, shares.1, joined, done)
  joined
}

fn count_steps(pieces: [Piece]) -> Size {
  proved require are_consecutive(pieces)
  claim result == steps_in(pieces)

  proof steps_add_up(pieces, pieces.size)
  pieces.sum(piece => piece.steps.briefs.size)
}
