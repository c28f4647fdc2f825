// Shares out a long run's slots on several cores. A game that keeps up has finished its work by the
// time that it waits for the next frame, and then what came before makes no difference. So the run
// is cut at some of those waits, and each piece is dealt by itself. If a piece turns out not to
// have finished, the guess was wrong, and the run is dealt whole.
part proofs/pieces

import parallel
import ./page { Page }
import ./reservations { Reservations }
import ./rules { Run }
import ./script { Script }
import ./setup { Setup }
import ./sharing { Cut, Dealer, Jobs, Piece, Scope, Share }

// Each cut is a chance to guess wrong, so there are only enough to keep the cores busy.
const most_pieces = 16

// Enough for those pieces, and for one more that rounding may leave.
const most_halvings = 5

const fewest_steps = 1 << 13

// Each round raises the limit on a piece's pages by at least this many.
const round_pages = 16

const first_cut = Cut { slot: 0, step: 0, chain: 0 }

// A share, with when each step finished.
pub data Record { share: Share, steps_done: List<Size> }

pub spec fn Record.is_of(self, scope: Scope) -> Bool {
  @share.is_of(scope, @steps_done) and @steps_done.size == @share.steps_finished
}

// The scope of a whole run.
pub spec fn scope_of(setup: Setup) -> Scope {
  Scope {
    jobs: Jobs {
      uses: setup.reserved.uses,
      blits: setup.blits,
      chains: setup.chains,
      steps: setup.script.steps,
      frame_slots: setup.frame_slots,
    },
    start: first_cut,
    end: Cut { slot: setup.reserved.size, step: setup.script.steps.size, chain: setup.chains.size },
  }
}

// Returns all of a run as one piece.
pub fn uncut(setup: Setup) -> Piece {
  claim result.is_sound() and identical(result.scope, scope_of(setup))

  Piece {
    start: 0,
    end: setup.reserved.size,
    frame_slots: setup.frame_slots,
    steps: setup.script.excerpt(0, setup.script.size()),
    first_blit: 0,
    chains: setup.chains,
    scope: proof_only(scope_of(setup)),
  }
}

// A run with flips isn't cut, as a picture's slack depends on when the one before it was done.
pub fn record(setup: Setup) -> Record {
  claim result.is_of(scope_of(setup))

  (reserved, script) = (setup.reserved, setup.script)
  whole = uncut(setup)
  if script.size() > fewest_steps and script.waits.first_flip is none {
    pieces = cut(whole, script, max(script.size() / most_pieces, fewest_steps))
    if record_in_pieces(reserved, pieces) is some(guessed) { return guessed }
  }

  var done = List<Size>.filled(script.size(), 0)
  share = sharing.deal_at_once(reserved, whole, edit done, keeps_record: true)
  Record.new(share, done, whole.scope)
}

// `done` has room for every step, and a record keeps just those that finished.
inline fn Record.new(take share: Share, take done: List<Size>, _scope: ProofOnly<Scope>) -> Record {
  proved require share.is_of(_scope, done)
  claim result.is_of(_scope)

  done.truncate(share.steps_finished)
  Record { share, steps_done: done }
}

// Cuts at the first `:wait_until` after every `piece_steps` steps, for as long as their slots rise
// and are within the run.
fn cut(whole: Piece, script: Script, piece_steps: Size) -> List<Piece> {
  proved require is_whole(whole, script) and rules.has_no_flips(script.steps)
  claim are_consecutive(result) and identical(joint_scope(result), whole.scope)

  var pieces = List<Piece>(), start = first_cut
  while script.next_wait(start.step + piece_steps) is some((step, slot)) {
    invariant lead_up_to(pieces, whole.scope, start)

    if slot <= start.slot or slot >= whole.end { break }
    ready_chains = whole.chains[start.chain..].partition_point(
      chain => chain.not_before < slot and chain.steps_needed <= step
    )
    end = Cut { slot, step, chain: start.chain + ready_chains }
    pieces.push(piece_between(whole, script, start, end))
    start = end
  }

  last_cut = Cut { slot: whole.end, step: script.size(), chain: whole.chains.size }
  pieces.push(piece_between(whole, script, start, last_cut))
  pieces
}

inline fn piece_between(whole: Piece, script: Script, start: Cut, end: Cut) -> Piece {
  Piece {
    start: start.slot,
    end: end.slot,
    frame_slots: whole.frame_slots,
    steps: script.excerpt(start.step, end.step),
    first_blit: whole.chains[..start.chain].last()?.end else 0,
    chains: whole.chains[start.chain..end.chain],
    scope: proof_only(Scope { jobs: whole.scope.jobs, start, end }),
  }
}

// Returns none if a cut was wrong.
fn record_in_pieces(reserved: Reservations, pieces: [Piece]) -> Record? {
  proved require are_consecutive(pieces) and identical(joint_scope(pieces).jobs.uses, reserved.uses)
  claim if result is some(record) { record.is_of(joint_scope(pieces)) }

  proof pieces_are_within(pieces)
  var done = List<Size>.filled(count_steps(pieces), 0)

  // With a `map` here, a program that imports the package couldn't prove the claim.
  var dealers = List<Dealer>()
  for piece in pieces {
    dealers.push(Dealer.new(reserved, piece, keeps_record: true))
  }

  if not deal_in_rounds(edit dealers, pieces, edit done) { return none }
  share = join(dealers, pieces, done)
  Record.new(share, done, proof_only(joint_scope(pieces)))
}

// Deals each piece to its end, or returns false after the first round that shows a wrong cut.
//
// After a wrong cut, a piece may be busy through a stretch of any length that the real run skips.
// In rounds, none gets many more pages than the first that hasn't ended, whose work is real.
fn deal_in_rounds(edit dealers: [Dealer], pieces: [Piece], edit done: [Size]) -> Bool {
  proved require are_consecutive(pieces) and are_dealing(dealers, pieces, done)
  claim are_dealing(dealers, pieces, done)

  var most_pages: Size = 0
  loop {
    // Between rounds, each dealer has followed the rules as far as it has come.
    invariant are_dealing(dealers, pieces, done)

    most_pages = next_page_limit(most_pages)
    advance_all<most_halvings>(edit dealers, pieces, most_pages, edit done)
    if has_wrong_cut(dealers, pieces) { return false }
    if dealers.all(dealer => dealer.has_ended()) { return true }
  }
}

// The limit grows by a quarter as well, so that long pieces need few rounds.
inline fn next_page_limit(most_pages: Size) -> Size { most_pages + most_pages / 4 + round_pages }

// A cut is wrong if the piece before it has ended with jobs left over.
fn has_wrong_cut(dealers: [Dealer], pieces: [Piece]) -> Bool {
  for index, dealer in dealers[..dealers.size - 1] {
    if dealer.has_ended() and dealer.done_at(pieces[index]) is none { return true }
  }

  false
}

// The depth is fixed when this is built, because an importer's proofs can't follow a true recursion
// through `parallel`.
fn advance_all<halvings>(
  edit dealers: [Dealer],
  pieces: [Piece],
  most_pages: Size,
  edit done: [Size],
) {
  proved require are_consecutive(pieces) and are_dealing(dealers, pieces, done)
  claim are_dealing(dealers, pieces, done)

  if pieces.size == 1 { return dealers[0].advance(pieces[0], most_pages, edit done) }

  if halvings == 0 { panic("there are enough halvings for the pieces") }
  half = pieces.size / 2
  (early, late) = (pieces[..half], pieces[half..])
  dealers.edit_split(half, (edit early_dealers, edit late_dealers) => {
    done.edit_split(count_steps(early), (edit early_done, edit late_done) => {
      _ = parallel.both_complete(
        () => advance_all<halvings - 1>(edit early_dealers, early, most_pages, edit early_done),
        () => advance_all<halvings - 1>(edit late_dealers, late, most_pages, edit late_done),
      )
    })
  })
}

// Every piece has ended, and all but the last have finished their jobs.
fn join(take dealers: List<Dealer>, pieces: [Piece], done: [Size]) -> Share {
  proved require are_consecutive(pieces) and are_dealing(dealers, pieces, done)
  decreases pieces.size
  claim result.is_of(joint_scope(pieces), done)

  if pieces.size < 2 { return dealers.remove(0).into_share(pieces[0], done) }

  half = pieces.size / 2
  (early, late) = (pieces[..half], pieces[half..])
  proof halves_are_consecutive(pieces, half)
  steps = count_steps(early)
  late_share = join(dealers.split_off(half), late, done[steps..])
  early_share = join(dealers, early, done[..steps])
  spec shares = (early_share, late_share)
  joined = early_share.followed_by(late_share)
  proof shares_join(joint_scope(early), joint_scope(late), shares.0, shares.1, joined, done)
  joined
}

fn count_steps(pieces: [Piece]) -> Size {
  proved require are_consecutive(pieces)
  claim result == steps_in(pieces)

  proof steps_add_up(pieces, pieces.size)
  pieces.sum(piece => piece.steps.briefs.size)
}
