// Shares out a long run's slots on several cores. A game that keeps up has finished its work by the
// time that it waits for the next frame, and then what came before makes no difference. So the run
// is cut at some of those waits, and each piece is dealt by itself. If a piece turns out not to
// have finished, the guess was wrong, and the run is dealt whole.
import parallel
import ./bits { word_size }
import ./chains { Chain }
import ./marks { Marks }
import ./reservations { Reservations }
import ./script { Script }
import ./sharing { Piece, Share }

// Each cut is a chance to guess wrong, so there are only enough to keep the cores busy.
const most_pieces = 16
const fewest_steps = 1 << 13

// A share, with when each step finished and which slots the processor had.
pub data Record { share: Share, steps_done: List<Size>, processor: Marks }

pub fn whole(reserved: Reservations, script: Script, chains: [Chain]) -> Piece {
  from script, chains

  Piece { start: 0, end: reserved.size, steps: script.excerpt(0, script.size()), chains }
}

pub fn record(reserved: Reservations, script: Script, chains: [Chain]) -> Record {
  if script.size() > fewest_steps {
    pieces = cut(script, chains, reserved.size, max(script.size() / most_pieces, fewest_steps))
    if record_in(reserved, pieces) is some(guessed) { return guessed }
  }

  record_in(reserved, [whole(reserved, script, chains)]) else panic("a whole run has no cut")
}

// Each piece gets whole words of the processor's slots, and ends early enough to leave their
// margin.
fn cut(script: Script, chains: [Chain], run_end: Size, piece_steps: Size) -> List<Piece> {
  var pieces = List<Piece>(), start: Size = 0, first_step: Size = 0, rest = chains
  while script.next_wait(first_step + piece_steps) is some((step, until)) {
    next = until - until % word_size
    end = next - marks.margin * word_size
    if end <= start or next >= run_end { break }
    count = rest.partition_point(chain => chain.not_before < next)
    pieces.push(Piece {
      start,
      end,
      steps: script.excerpt(first_step, step),
      chains: rest[..count],
    })

    (start, first_step, rest) = (next, step, rest[count..])
  }

  steps = script.excerpt(first_step, script.size())
  pieces.push(Piece { start, end: run_end, steps, chains: rest })
  pieces
}

// Returns none if a cut was wrong.
fn record_in(reserved: Reservations, pieces: [Piece]) -> Record? {
  steps = count_steps(pieces)
  var done = List<Size>.filled(steps, 0)
  var words = if steps == 0 { List<u64>() } else { marks.room_for(reserved.size) }
  share = try share_pieces(reserved, pieces, edit done, edit words)
  done.truncate(share.steps_finished)
  Record { share, steps_done: done, processor: Marks.of(words) }
}

// allow(may-not-terminate): each call has half of the pieces.
fn share_pieces(
  reserved: Reservations,
  pieces: [Piece],
  edit done: [Size],
  edit words: [u64],
) -> Share? {
  if pieces.size == 1 {
    return sharing.share(reserved, pieces[0], edit done, edit words)
  }

  (early, late) = (pieces[..pieces.size / 2], pieces[pieces.size / 2..])
  (first, second) = done.edit_split(count_steps(early), (edit early_done, edit late_done) => {
    words.edit_split(
      (late[0].start - early[0].start) / word_size,
      (edit early_words, edit late_words) => {
        parallel.both_complete(
          () => share_pieces(reserved, early, edit early_done, edit early_words),
          () => share_pieces(reserved, late, edit late_done, edit late_words),
        )
      },
    )
  })

  (try first).followed_by(try second)
}

fn count_steps(pieces: [Piece]) -> Size { pieces.sum(piece => piece.steps.briefs.size) }
