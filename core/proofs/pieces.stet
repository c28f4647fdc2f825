part of pieces

spec fn is_whole(whole: Piece, script: Script) -> Bool {
  whole.is_sound()
    and identical(whole.steps.steps, script.steps)
    and whole.scope.start == Cut { slot: 0, step: 0, chain: 0 }
    and whole.scope.end.step == script.steps.size
    and whole.scope.end.chain == whole.scope.jobs.chains.size
}

// Whether a scope starts with the jobs that another leaves, and none of those can start before it.
spec fn is_next(early: Scope, late: Scope) -> Bool {
  identical(early.jobs, late.jobs)
    and early.end.slot == late.start.slot
    and early.end.step == late.start.step < late.jobs.steps.size
    and early.end.chain == late.start.chain
    and late.jobs.wait_for(late.start)
    and late.jobs.are_ready_by(late.start)
    and rules.has_no_flips(late.jobs.steps)
}

spec fn are_consecutive(pieces: [Piece]) -> Bool {
  pieces.size > 0 and every index, piece in pieces {
    piece.is_sound() and (index == 0 or is_next(pieces[index - 1].scope, piece.scope))
  }
}

spec fn joint_scope(pieces: [Piece]) -> Scope {
  require pieces.size > 0

  Scope { ..pieces[0].scope, end: pieces[pieces.size - 1].scope.end }
}

spec fn steps_in(pieces: [Piece]) -> Int {
  require pieces.size > 0

  joint_scope(pieces).end.step - joint_scope(pieces).start.step
}

// Whether each piece has a dealer, whose record is that piece's part of `done`.
spec fn are_dealing(dealers: [Dealer], pieces: [Piece], done: [Size]) -> Bool {
  dealers.size == pieces.size > 0
    and done.size == steps_in(pieces)
    and every index, piece in pieces {
      first = pieces[0].scope.start.step
      (start, end) = (piece.scope.start.step - first, piece.scope.end.step - first)
      0 <= start <= end <= done.size
        and dealers[index].keeps_record()
        and dealers[index].is_of(piece, done[start..end])
    }
}

// Whether these are the pieces of a whole run that come before a cut.
spec fn lead_up_to(pieces: [Piece], whole: Scope, next: Cut) -> Bool {
  if pieces.is_empty() { return next == whole.start }
  are_consecutive(pieces)
    and identical(pieces[0].scope.jobs, whole.jobs)
    and pieces[0].scope.start == whole.start
    and is_next(pieces[pieces.size - 1].scope, Scope { ..whole, start: next })
}

proof fn steps_add_up(pieces: [Piece], count: Int) {
  require are_consecutive(pieces), 1 <= count <= pieces.size
  decreases count
  claim pieces[..count].sum(piece => piece.steps.briefs.size) == steps_in(pieces[..count])
  claim joint_scope(pieces[..count]).is_sound()
    and identical(pieces[count - 1].scope.jobs, pieces[0].scope.jobs)

  if count > 1 { steps_add_up(pieces, count - 1) }
}

proof fn pieces_are_within(pieces: [Piece]) {
  require are_consecutive(pieces)

  spec all = joint_scope(pieces)
  claim every index in 0..pieces.size {
    scope = pieces[index].scope
    identical(scope.jobs, all.jobs)
      and all.start.step <= scope.start.step <= scope.end.step <= all.end.step
  } by {
    if index + 1 < pieces.size { halves_are_consecutive(pieces, index + 1) }
  }
}

proof fn halves_are_consecutive(pieces: [Piece], half: Int) {
  require are_consecutive(pieces), 0 < half < pieces.size

  spec (early, late) = (pieces[..half], pieces[half..])
  claim are_consecutive(early)
    and are_consecutive(late)
    and is_next(joint_scope(early), joint_scope(late))
  claim joint_scope(early).is_sound() and joint_scope(late).is_sound()

  steps_add_up(pieces, half)
  steps_add_up(late, late.size)
}

// A piece that has finished its jobs leaves nothing for the next: the rules then have the state
// that the next one starts with.
proof fn leaves_nothing(early: Scope, late: Scope, turns: [sharing.Turn]) {
  spec (run, end) = (early.run(), early.end.slot)

  require early.is_sound(), is_next(early, late), run.has_finished(early.end.step, end)
  require sharing.are_turns(turns, early, end),
    sharing.have_ended(turns),
    early.start.chain + turns.size == early.end.chain

  claim identical(run.state_at(end), late.run().state_at(end))

  // The piece's turns are over, so the copier is at rest where it ends.
  sharing.rests_between_turns(turns, early, end, end)
}

// Whether one run is the rest of another.
spec fn is_rest_of(rest: Run, run: Run) -> Bool {
  run.start <= rest.start
    and identical(rest.uses, run.uses)
    and identical(rest.blits, run.blits)
    and identical(rest.steps, run.steps)
    and rest.frame_slots == run.frame_slots
    and identical(rest.state_at(rest.start), run.state_at(rest.start))
}

spec fn agree(rest: Run, run: Run, end: Int) -> Bool {
  is_rest_of(rest, run) and every slot in rest.start..end + 1 {
    identical(rest.state_at(slot), run.state_at(slot)) and rest.serves(slot) == run.serves(slot)
  }
}

proof fn marks_join(run: Run, rest: Run, pages: [Page], later: [Page], end: Int) {
  require agree(rest, run, end), rest.start <= end
  require run.has_marks(pages, rest.start), rest.has_marks(later, end)
  claim run.has_marks(pages + later, end)
}

proof fn ends_join(
  run: Run,
  rest: Run,
  done: [Size],
  first: Int,
  middle: Int,
  count: Int,
  early_end: Int,
  end: Int,
) {
  require agree(rest, run, end), 0 <= middle <= done.size, count >= 0, early_end <= end
  require run.has_ends(done[..middle], first, middle, early_end),
    rest.has_ends(done[middle..], first + middle, count, end)
  claim run.has_ends(done, first, middle + count, end)
}

proof fn turns_join(early: Scope, late: Scope, turns: [sharing.Turn], later: [sharing.Turn]) {
  spec (run, next, end) = (early.run(), late.start.slot, late.end.slot)
  spec both = Scope { ..early, end: late.end }

  require agree(late.run(), run, end), identical(early.jobs, late.jobs), next <= end
  require sharing.are_turns(turns, early, next),
    sharing.have_ended(turns),
    early.start.chain + turns.size == late.start.chain
  require sharing.are_turns(later, late, end)

  claim sharing.are_turns(turns + later, both, end)

  prove every index, turn in later {
    turn.is_of(late.jobs.chains[late.start.chain + index], run, end) and turn.start >= next
  }
}

proof fn shares_join(
  early: Scope,
  late: Scope,
  first: Share,
  second: Share,
  joined: Share,
  done: [Size],
) {
  spec steps = early.end.step - early.start.step

  require early.is_sound(), late.is_sound(), is_next(early, late), joined.joins(first, second)
  require steps <= done.size
  require first.is_of(early, done[..steps]), second.is_of(late, done[steps..])

  claim joined.is_of(Scope { ..early, end: late.end }, done)

  (run, rest, end) = (early.run(), late.run(), late.end.slot)

  // The prover can find this step, but it's why a run may be cut at all.
  leaves_nothing(early, late, first.turns)

  marks_join(run, rest, first.pages, second.pages, end)
  ends_join(run, rest, done, early.start.step, steps, second.steps_finished, early.end.slot, end)
  turns_join(early, late, first.turns, second.turns)
}
