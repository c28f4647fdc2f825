// Works out which slots video and sound hold on each line, and refuses two holds on one slot.
part proofs/holds

import ./bits { word_size }
import ./chart { Unit }
import ./fetch { Fetch }
import ./plan { Clash, Job, Problem }
import ./slots { Slots }

// The reserved slots among 64.
pub data Masks { video: u64 = 0, sound: u64 = 0 }

// A job's hold on the first `count` of `slots`, from `first_line` up to but not including
// `end_line`.
pub data Hold { job: Job, first_line: Size, end_line: Size, slots: read Slots, count: Size }

// The hold at `index` starts or ends at the top of a line.
type Change { line: Size, starts: Bool, index: Size }

// Goes down the lines, taking and releasing slots. It has made the changes before `next`, which
// leaves `held` as the slots of the lines that it last passed, and has come to the top of `line`.
pub type Sweep {
  pub readonly holds: [Hold],
  pub readonly lines: Size,
  changes: List<Change>,
  next: Size = 0,
  pub readonly line: Size = 0,
  pub readonly held: List<Masks>,
}

// Whether a line's masks give a unit the slot at `position`.
pub spec fn gives(line: [Masks], unit: Unit, position: Int) -> Bool {
  0 <= position < line.size * word_size and match unit {
    :video => has_bit(line[position / word_size].video, position % word_size)
    :sound => has_bit(line[position / word_size].sound, position % word_size)
    :copier | :processor => false
  }
}

pub spec fn Hold.has(self, line: Int, position: Int) -> Bool {
  @first_line <= line < @end_line and @takes(position)
}

// Whether the masks have just the slots that are held on a line, and none of those is held twice.
pub spec fn are_held(masks: [Masks], holds: [Hold], line: Int) -> Bool {
  opaque

  (every unit: Unit {
    every position: Int {
      gives(masks, unit, position)
        == any hold in holds { hold.job.unit == unit and hold.has(line, position) }
    }
  })
    and every position: Int {
      every a, hold in holds {
        every b, other in holds {
          a == b or not (hold.has(line, position) and other.has(line, position))
        }
      }
    }
}

// Whether the holds have just the slots of the run that the fetches reserve.
pub spec fn are_holds_of(holds: [Hold], fetches: [Fetch], lines: Int) -> Bool {
  (every hold in holds {
    hold.fits(lines) and any fetch in fetches { hold.is_part_of(fetch) }
  }) and every fetch in fetches { is_held(fetch, holds, lines) }
}

// A sample that ends partway through a line has a second hold, for just that line.
internal fn holds_of(fetches: [Fetch], lines: Size) -> List<Hold> {
  proved require every fetch in fetches {
    fetch.width == fetch.slots.width() and fetch.job.unit is :video | :sound
  }

  claim are_holds_of(result, fetches, lines)

  var holds = List<Hold>()
  holds.reserve_exact(fetches.size)
  for fetch in fetches { add_holds(edit holds, fetch, lines) }

  holds
}

inline fn add_holds(edit holds: List<Hold>, fetch: Fetch, lines: Size) {
  from fetch
  proved require fetch.width == fetch.slots.width() and fetch.job.unit is :video | :sound
  claim (old holds).is_prefix_of(holds) and is_held(fetch, holds, lines)
  claim every hold in holds[old holds.size..] { hold.fits(lines) and hold.is_part_of(fetch) }

  proof reserved_lines(fetch)
  if fetch.size == 0 or fetch.first_line >= lines { return }
  end_line = min(fetch.first_line + fetch.size / fetch.width, lines)
  whole = Hold {
    job: fetch.job,
    first_line: fetch.first_line,
    end_line,
    slots: fetch.slots,
    count: fetch.width,
  }

  rest = fetch.size % fetch.width
  if end_line > fetch.first_line { holds.push(whole) }
  if end_line < lines and rest > 0 {
    holds.push(Hold { ..whole, first_line: end_line, end_line: end_line + 1, count: rest })
  }
}

internal fn Sweep.new(holds: [Hold], lines: Size) -> Sweep {
  proved require every hold in holds { hold.fits(lines) }
  claim result.is_sound() and result.line == 0 and result.lines == lines
  claim identical(result.holds, holds)

  var changes = List<Change>(), words = 0
  changes.reserve_exact(2 * holds.size)
  for index, hold in holds {
    invariant are_changes_of(changes, holds[..index])

    changes.push(Change { line: hold.first_line, starts: true, index })
    changes.push(Change { line: hold.end_line, starts: false, index })
    words = max(words, hold.slots.words.size)
  }

  changes.sort_by_int(change => change.order())
  held = List.filled(words, Masks {})
  Sweep { holds, lines, changes, held }
}

// Goes on to the next line on which a hold starts or ends. Returns false if two holds clash.
internal inline fn Sweep.advance(edit self) -> Bool {
  proved require @is_sound() and @line < @lines
  claim identical(@holds, old @holds) and @lines == old @lines
  claim if result { @is_sound() and old @line < @line <= @lines }
  claim if result {
    every line in old @line..@line { are_held(@held, @holds, line) }
  }

  while @changes.get(@next) is some(change) and change.line == @line {
    // The masks hold just the slots of the holds that have started and not yet ended.
    invariant is_swept(@held, @holds, @changes, @next) and @next <= @changes.size

    spec before = @held
    if not make_change(edit @held, @holds[change.index], change.starts) { return false }
    proof change_keeps_swept(before, @held, @holds, @changes, @next)
    @next += 1
  }

  end = @changes.get(@next)?.line else @lines
  prove every line in @line..end { are_held(@held, @holds, line) } by {
    swept_is_held(@held, @holds, @changes, @next, line)
  }

  @line = end
  true
}

// Takes or releases a hold's slots. Returns false if one that it takes is already held.
inline fn make_change(edit held: [Masks], hold: Hold, starts: Bool) -> Bool {
  proved require hold.job.unit is :video | :sound
  claim held.size == old held.size
  claim if result { is_changed(old held, held, hold, starts) }

  for index in 0..hold.slots.words.size {
    invariant every position in 0..index * word_size {
      is_changed_at(old held, held, hold, starts, position)
    }

    edit masks = held[index]
    slots = hold.mask(index)
    if starts and slots & (masks.video | masks.sound) != 0 { return false }
    added = if starts { slots } else { 0 }
    if hold.job.unit is :video {
      masks.video = (masks.video & ~slots) | added
    } else {
      masks.sound = (masks.sound & ~slots) | added
    }
  }

  true
}

internal fn check_apart(holds: [Hold], lines: Size) fails Problem {
  proved require every hold in holds { hold.fits(lines) }

  if not are_apart(holds, lines) { fail :clash(first_clash(holds, lines)) }
}

// A sweep finds the clash that's first in time, but a refusal names the first job that has one.
internal fn first_clash(holds: [Hold], lines: Size) -> Clash {
  proved require every hold in holds { hold.fits(lines) }

  counts = List.filled_by(holds.size, index => index + 1)
  first = counts.partition_point(count => are_apart(holds[..count], lines))
  clashes = holds[..first].filter_map(earlier => clash(holds[first], earlier))
  clashes.min_by(found => (found.line, found.slot)) else panic("the sweep found a clash")
}

fn are_apart(holds: [Hold], lines: Size) -> Bool {
  proved require every hold in holds { hold.fits(lines) }

  var sweep = Sweep.new(holds, lines)
  while sweep.line < lines {
    if not sweep.advance() { return false }
  }

  true
}

// Returns the first slot that both hold.
fn clash(hold: Hold, earlier: Hold) -> Clash? {
  line = max(hold.first_line, earlier.first_line)
  if line >= min(hold.end_line, earlier.end_line) { return none }
  for index in 0..earlier.slots.words.size {
    both = hold.mask(index) & earlier.mask(index)
    if both != 0 {
      slot = index * word_size + both.trailing_zeros()
      return Clash { job: hold.job, holder: earlier.job.unit, line, slot }
    }
  }

  none
}

inline fn Hold.mask(self, index: Size) -> u64 { @slots.mask_of_first(@count, index) }

// On each line, the holds that end do so before any starts.
inline fn Change.order(self) -> Int { 2 * @line + Int(@starts) }
