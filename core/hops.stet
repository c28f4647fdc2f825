// Remembers which slots the processor gets. While a line's pattern repeats, those depend only on
// where in the line a step starts, on how many accesses it has, and on their spacing, which is the
// number of slots that pass before each can be made. So a short step can be dealt by one lookup.
import ./bits { word_size }
import ./marks
import ./plan { LineSlots }
import ./reservations { Cursor }
import ./script { Brief }

// These limits keep a table in the cache. Other steps are dealt a mask at a time.
const most_accesses = 16
const spacings = 32
const longest_line = 2048

// How many slots a table's masks cover.
const mask_slots = 2 * word_size

// A step lasts for `slots`, and ends at `position` in a line.
data Hop { slots: u16, position: u16 }

// `hops` has a line of positions for each number of accesses from 1 up. A step with n accesses has
// the first n slots of its position's `masks`.
pub type Table { hops: List<Hop>, masks: List<[u64; 2]> }

// Steps may hop from the one at `step`, which starts in the slot `start` at `position` in a line,
// for as long as they have this pause and finish by `end`. `words` counts from `origin`.
pub data Course { step: Size, start: Size, position: Size, end: Size, pause: Size, origin: Size }

// The hops stopped at `step`, in the slot `now`.
pub data Progress { step: Size, now: Size, accesses: Size, waits: Size }

pub type Hops {
  line_slots: LineSlots,

  // This has an entry for each spacing of each pattern, unless no table could pay for itself.
  entries: List<Entry>,
  tables: List<Table> = [],
}

// The number of a table, or how many steps have been dealt without one.
type Entry = missed(u32) | table(u32)

pub fn Hops.new(line_slots: LineSlots, patterns: Size, steps: Size) -> Hops {
  may_pay = line_slots <= longest_line and steps > misses_worth_a_table(line_slots)
  entries = List.filled(if may_pay { patterns * spacings } else { 0 }, Entry.missed(0))
  Hops { line_slots, entries }
}

pub inline fn Hops.table(self, pattern: Size, spacing: Int) -> read Table? {
  :table(number) = @entries[try @index_of(pattern, spacing)] else return none
  @tables[number]
}

// Notes that a step was dealt without a table, and had its last slot in the cursor's stretch.
pub inline fn Hops.note_miss(edit self, cursor: Cursor, spacing: Int) {
  index = @index_of(cursor.pattern, spacing) else return
  :missed(misses) = @entries[index] else return
  if misses < misses_worth_a_table(@line_slots) {
    @entries[index] = :missed(misses + 1)
  } else {
    @entries[index] = :table(u32(@tables.size))
    @tables.push(make_table(cursor, @line_slots, spacing))
  }
}

// This is the hottest loop. A `simd fn` isn't inlined, which leaves it enough registers.
pub simd fn Table.hop(self, briefs: [Brief], course: Course) -> Progress {
  var done = List<Size>(), words = List<u64>()
  @hop_through(briefs, course, edit done, edit words, keeps_record: false)
}

// Also notes when each step finished in `done`, and adds its slots to `words`.
pub simd fn Table.hop_and_record(
  self,
  briefs: [Brief],
  course: Course,
  edit done: [Size],
  edit words: [u64],
) -> Progress {
  @hop_through(briefs, course, edit done, edit words, keeps_record: true)
}

inline fn Table.hop_through(
  self,
  briefs: [Brief],
  course: Course,
  edit done: [Size],
  edit words: [u64],
  keeps_record: Bool,
) -> Progress {
  line_slots = @masks.size
  var step = course.step, now = course.start, position: Int = course.position
  var accesses = 0, worked = 0
  while step < briefs.size {
    (count, pause) = (Int(briefs[step].count), Int(briefs[step].pause))
    if count == 0 {
      if now + pause > course.end { break }
      now += pause
      worked += pause
      position += pause
      if position >= line_slots { position %= line_slots }
    } else {
      if count > most_accesses or pause != course.pause { break }
      hop = @hops[(count - 1) * line_slots + position]
      if now + hop.slots > course.end { break }
      if keeps_record {
        if hop.slots > mask_slots { break }
        marks.add_first(edit words, now - course.origin, @masks[position], hop.slots)
      }

      now += hop.slots
      accesses += count
      position = hop.position
    }

    if keeps_record { done[step] = now }
    step += 1
  }

  waits = now - course.start - worked - accesses * (course.pause + 1)
  Progress { step, now, accesses, waits }
}

inline fn Hops.index_of(self, pattern: Size, spacing: Int) -> Size? {
  if @entries.is_empty() or spacing >= spacings { none } else { pattern * spacings + spacing }
}

// A table takes about as long to make as this many steps take without one. Waiting for them limits
// what a plan can lose in time or memory if it never uses the table.
inline fn misses_worth_a_table(line_slots: LineSlots) -> Int { 16 + line_slots }

// The cursor's pattern must have a free slot.
fn make_table(cursor: Cursor, line_slots: LineSlots, spacing: Size) -> Table {
  single = single_hops(cursor, line_slots, spacing)
  var hops = List<Hop>(), masks = List<[u64; 2]>.filled(line_slots, [0, 0])
  hops.reserve_exact(most_accesses * line_slots)
  hops.extend(single)
  for index in 0..(most_accesses - 1) * line_slots {
    shorter = hops[index]
    last = single[shorter.position]
    hops.push(Hop { slots: shorter.slots + last.slots, position: last.position })
  }

  for line in hops.chunks(line_slots) {
    for position, hop in line {
      slot = hop.slots - 1
      if slot < mask_slots {
        masks[position][slot / word_size] |= u64(1) << (slot % word_size)
      }
    }
  }

  Table { hops, masks }
}

// Returns the hop of one access from each position.
fn single_hops(cursor: Cursor, line_slots: LineSlots, spacing: Size) -> List<Hop> {
  // The second pass is for the positions whose next free slot is on the next line.
  var stalls = List.filled(line_slots, 0), stall = 0
  for _ in 0..2 {
    for position in reverse 0..line_slots {
      stall = if cursor.mask_at(:free, position) & 1 == 1 { 0 } else { stall + 1 }
      stalls[position] = stall
    }
  }

  List.filled_by(line_slots, position => {
    slots = spacing + stalls[(position + spacing) % line_slots] + 1
    Hop { slots: u16(slots), position: u16((position + slots) % line_slots) }
  })
}
