// Works out which slots video and sound hold on each line, and refuses two holds on one slot.
import ./bits { word_size }
import ./fetch { Fetch }
import ./plan { Clash, Job, Problem }
import ./slots { Slots }

// The reserved slots among 64.
pub data Masks { video: u64 = 0, sound: u64 = 0 }

// A job's hold on the first `count` of `slots`, from `first_line` up to but not including
// `end_line`.
type Hold { job: Job, first_line: Size, end_line: Size, slots: read Slots, count: Size }

// The hold at `index` starts or ends at the top of a line.
type Change { line: Size, starts: Bool, index: Size }

// Calls `visit` with line 0 and each later line on which a hold starts or ends, and with the masks
// of the slots that are held from there on.
pub fn each_change(fetches: [Fetch], lines: Size, visit: fn(Size, [Masks])) fails Problem {
  holds = holds_of(fetches, lines)
  if not sweep(holds, lines, visit) { fail :clash(first_clash(holds, lines)) }
}

// A sample that ends partway through a line has a second hold, for just that line.
fn holds_of(fetches: [Fetch], lines: Size) -> List<Hold> {
  var holds = List<Hold>()
  holds.reserve_exact(fetches.size)
  for fetch in fetches {
    if fetch.size == 0 or fetch.first_line >= lines { continue }
    end_line = min(fetch.first_line + fetch.size / fetch.width, lines)
    whole = Hold {
      job: fetch.job,
      first_line: fetch.first_line,
      end_line,
      slots: fetch.slots,
      count: fetch.width,
    }

    rest = fetch.size % fetch.width
    if end_line > fetch.first_line { holds.push(whole) }
    if end_line < lines and rest > 0 {
      holds.push(Hold { ..whole, first_line: end_line, end_line: end_line + 1, count: rest })
    }
  }

  holds
}

// Goes down the lines, taking and releasing slots. Returns false as soon as two holds clash.
fn sweep(holds: [Hold], lines: Size, visit: fn(Size, [Masks])) -> Bool {
  var changes = List<Change>(), words = 0
  changes.reserve_exact(2 * holds.size)
  for index, hold in holds {
    changes.push(Change { line: hold.first_line, starts: true, index })
    changes.push(Change { line: hold.end_line, starts: false, index })
    words = max(words, hold.slots.words.size)
  }

  changes.sort_by_int(change => 2 * change.line + Int(change.starts))
  var held = List.filled(words, Masks {}), line: Size = 0
  for change in changes {
    if change.line > line { visit(line, held) }
    line = change.line
    hold = holds[change.index]
    for index in 0..hold.slots.words.size {
      edit masks = held[index]
      slots = hold.mask(index)
      if change.starts and slots & (masks.video | masks.sound) != 0 { return false }
      if hold.job.unit is :video { masks.video ^= slots } else { masks.sound ^= slots }
    }
  }

  if line < lines { visit(line, held) }
  true
}

// A sweep finds the clash that's first in time, but a refusal names the first job that has one.
fn first_clash(holds: [Hold], lines: Size) -> Clash {
  counts = List.filled_by(holds.size, index => index + 1)
  first = counts.partition_point(count => sweep(holds[..count], lines, (_, _) => {}))
  clashes = holds[..first].filter_map(earlier => clash(holds[first], earlier))
  clashes.min_by(found => (found.line, found.slot)) else panic("the sweep found a clash")
}

// Returns the first slot that both hold.
fn clash(hold: Hold, earlier: Hold) -> Clash? {
  line = max(hold.first_line, earlier.first_line)
  if line >= min(hold.end_line, earlier.end_line) { return none }
  for index in 0..earlier.slots.words.size {
    both = hold.mask(index) & earlier.mask(index)
    if both != 0 {
      slot = index * word_size + both.trailing_zeros()
      return Clash { job: hold.job, holder: earlier.job.unit, line, slot }
    }
  }

  none
}

inline fn Hold.mask(self, index: Size) -> u64 { @slots.mask_of_first(@count, index) }
