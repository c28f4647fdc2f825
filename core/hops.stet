// Remembers which slots the processor gets. While a line's pattern repeats, those depend only on
// where in the line a step starts, on how many accesses it has, and on their spacing, which is the
// number of slots that pass before each can be made. So a short step can be dealt by one lookup.
part proofs/hops

import ./bits { word_size }
import ./page { Page, in_pair }
import ./plan { LineSlots }
import ./reservations { Cursor, Reservations }
import ./rules { Run }
import ./script { Brief }
import ./uses { Use }

// These limits keep a table in the cache. Other steps are dealt a mask at a time.
const most_accesses = 16
const spacings = 32
const longest_table_line = 2048

// How many slots a table's masks cover.
const mask_slots = 2 * word_size

// A step lasts for `slots`, and ends at `position` in a line.
data Hop { slots: u16, position: u16 }

// `hops` has a line of positions for each number of accesses from 1 up. A step with n accesses has
// the first n slots of its position's `masks`.
pub type Table {
  hops: List<Hop>,
  masks: List<[u64; 2]>,
  pub readonly line: ProofOnly<List<Use>>,
  pub readonly spacing: ProofOnly<Size>,
  pub readonly line_slots: ProofOnly<Size>,
}
  claim @masks.size == @line_slots and is_table(@hops, @masks, @line, @spacing)

// Steps may hop from the one at `step`, which starts in the slot `start` at `position` in a line,
// for as long as they have this pause and finish by `end`.
pub data Course {
  step: Size,
  start: Size,
  position: Size,
  end: Size,
  pause: Size,

  // The briefs are of this run's steps from the one at `first`.
  run: ProofOnly<Run>,
  first: ProofOnly<Size>,
  delay: ProofOnly<Size>,
  flipped: ProofOnly<Size>,
}

// The hops stopped at `step`, in the slot `now`.
pub data Progress { step: Size, now: Size, accesses: Size, waits: Size }

pub type Hops {
  line_slots: LineSlots,

  // This has an entry for each spacing of each pattern, unless no table could pay for itself.
  entries: List<Entry>,
  tables: List<Table> = [],
}

// The number of a table, or how many steps have been dealt without one.
type Entry = missed(u32) | table(u32)

// Whether each table is for the pattern and the spacing of its entry.
pub spec fn Hops.are_for(self, reserved: Reservations) -> Bool {
  opaque

  @line_slots == reserved.line_slots and every index, entry in @entries {
    if entry is :table(number) {
      @tables.get(number) is some(table)
        and table.is_for(reserved, index / spacings, index % spacings)
    }
  }
}

pub spec fn Table.is_for(self, reserved: Reservations, pattern: Int, spacing: Int) -> Bool {
  @line == reserved.line_of(pattern) and @line_slots == reserved.line_slots and @spacing == spacing
}

// Whether the table is for the course's pattern and spacing, and the processor is at its start.
pub spec fn Table.suits(self, briefs: [Brief], course: Course) -> Bool {
  run = course.run
  script.are_briefs(briefs, run.steps, course.first)
    and course.step <= briefs.size
    and run.start <= course.start <= course.end
    and run.rests(course.first + course.step, course.start, course.flipped)
    and run.has_delay(course.start, course.end, course.delay, course.first + briefs.size)
    and @spacing == course.pause + course.delay
    and reservations.follow(run.uses, @line, @line_slots, course.start, course.end)
    and course.position == course.start % @line_slots
}

// Whether the rules bring the processor this far along a course, by steps with a brief form.
pub spec fn Progress.is_along(self, briefs: [Brief], course: Course) -> Bool {
  is_along(briefs, course, @step, @now, @accesses)
}

pub spec fn is_along(briefs: [Brief], course: Course, step: Int, now: Int, accesses: Int) -> Bool {
  (run, first) = (course.run, course.first)
  course.step <= step <= briefs.size
    and course.start <= now <= course.end
    and (step > course.step or now == course.start)
    and (every index in course.step..step { briefs[index].count != script.long_count })
    and run.rests(first + step, now, course.flipped)
    and accesses
      == rules.served_before(run.steps, first + step)
        - rules.served_before(run.steps, first + course.step)
}

pub spec fn Course.is_recorded(self, done: [Size], page: Page, step: Int, now: Int) -> Bool {
  @end <= page.end and @run.has_page(page, now) and @run.has_ends(done, @first, step, now)
}

pub fn Hops.new(line_slots: LineSlots, patterns: Size, steps: Size) -> Hops {
  claim every reserved: Reservations {
    if reserved.line_slots == line_slots { result.are_for(reserved) }
  }

  may_pay = line_slots <= longest_table_line and steps > misses_worth_a_table(line_slots)
  entries = List.filled(if may_pay { patterns * spacings } else { 0 }, Entry.missed(0))
  Hops { line_slots, entries }
}

pub inline fn Hops.table(self, pattern: Size, spacing: Int) -> read Table? {
  claim every reserved: Reservations {
    if result is some(table) and @are_for(reserved) and spacing >= 0 {
      table.is_for(reserved, pattern, spacing)
    }
  }

  :table(number) = @entries[try @index_of(pattern, spacing)] else return none
  @tables[number]
}

// Notes that a step was dealt without a table, and had its last slot in the cursor's stretch.
internal inline fn Hops.note_miss(edit self, cursor: Cursor, spacing: Int) {
  proved require @are_for(cursor.reserved) and has_free_slot(cursor)
  claim @are_for(cursor.reserved)

  index = @index_of(cursor.pattern, spacing) else return
  :missed(misses) = @entries[index] else return
  if misses < misses_worth_a_table(@line_slots) {
    @entries[index] = :missed(misses + 1)
  } else {
    @entries[index] = :table(u32(@tables.size))
    @tables.push(make_table(cursor, @line_slots, spacing))
  }
}

// This is the hottest loop. A `simd fn` isn't inlined, which leaves it enough registers.
pub simd fn Table.hop(self, briefs: [Brief], course: Course) -> Progress {
  claim if @suits(briefs, course) { result.is_along(briefs, course) }

  var done = List<Size>(), page = Page.new(0, 0)
  @hop_through(briefs, course, edit done, edit page, keeps_record: false)
}

// Also notes when each step finished in `done`, and adds its slots to `page`.
pub simd fn Table.hop_and_record(
  self,
  briefs: [Brief],
  course: Course,
  edit done: [Size],
  edit page: Page,
) -> Progress {
  claim done.size == old done.size and page.is_like(old page)
  claim if @suits(briefs, course) { result.is_along(briefs, course) }
  claim if @suits(briefs, course)
      and course.is_recorded(old done, old page, course.step, course.start) {
    course.is_recorded(done, page, result.step, result.now)
  }

  @hop_through(briefs, course, edit done, edit page, keeps_record: true)
}

inline fn Table.hop_through(
  self,
  briefs: [Brief],
  course: Course,
  edit done: [Size],
  edit page: Page,
  keeps_record: Bool,
) -> Progress {
  spec is_suited = @suits(briefs, course)
  spec records =
    is_suited and keeps_record and course.is_recorded(old done, old page, course.step, course.start)
  claim done.size == old done.size and page.is_like(old page)
  claim if is_suited { result.is_along(briefs, course) }
  claim if records { course.is_recorded(done, page, result.step, result.now) }

  line_slots = @masks.size
  var step = course.step, now = course.start, position: Int = course.position
  var accesses = 0, worked = 0
  while step < briefs.size {
    invariant if is_suited {
      is_along(briefs, course, step, now, accesses) and position == now % line_slots
    }

    // What's recorded so far is just what the rules give the steps that were passed.
    invariant if records { course.is_recorded(done, page, step, now) }

    spec (start, earlier_page) = (now, page)
    (count, pause) = (Int(briefs[step].count), Int(briefs[step].pause))
    if count == 0 {
      if now + pause > course.end { break }
      proof if is_suited {
        work_follows_rules(briefs, course, page, step, now, line_slots)
      }

      now += pause
      worked += pause
      position += pause
      if position >= line_slots { position %= line_slots }
    } else {
      if count > most_accesses or pause != course.pause { break }
      hop = @hops[(count - 1) * line_slots + position]
      if now + hop.slots > course.end { break }
      if keeps_record {
        if hop.slots > mask_slots { break }
        page.add_first(now, @masks[position], hop.slots)
      }

      proof if is_suited { hop_follows_rules(self, briefs, course, step, now, accesses) }
      proof if records {
        hop_is_marked(course.run, earlier_page, page, now, @masks[position], hop.slots)
      }

      now += hop.slots
      accesses += count
      position = hop.position
    }

    proof if records and step < done.size {
      rules.one_more_end(course.run, done, course.first, step, start, now, course.flipped)
    }

    if keeps_record { done[step] = now }
    step += 1
  }

  waits = now - course.start - worked - accesses * (course.pause + 1)
  Progress { step, now, accesses, waits }
}

inline fn Hops.index_of(self, pattern: Size, spacing: Int) -> Size? {
  if @entries.is_empty() or spacing >= spacings { none } else { pattern * spacings + spacing }
}

// A table takes about as long to make as this many steps take without one. Waiting for them limits
// what a plan can lose in time or memory if it never uses the table.
inline fn misses_worth_a_table(line_slots: LineSlots) -> Int { 16 + line_slots }

fn make_table(cursor: Cursor, line_slots: LineSlots, spacing: Size) -> Table {
  proved require line_slots == cursor.reserved.line_slots and has_free_slot(cursor)
  claim result.is_for(cursor.reserved, cursor.pattern, spacing)

  spec line = cursor.reserved.line_of(cursor.pattern)
  single = single_hops(cursor, line_slots, spacing)
  var hops = List<Hop>()
  hops.reserve_exact(most_accesses * line_slots)
  hops.extend(single)
  for index in 0..(most_accesses - 1) * line_slots {
    // Each hop is one that's already right, followed by a single access.
    invariant hops.size == line_slots + index and are_hops(hops, line, line_slots, spacing)

    shorter = hops[index]
    last = single[shorter.position]
    longer = Hop { slots: shorter.slots + last.slots, position: last.position }
    proof one_more_hop(hops, single, line, line_slots, spacing, longer)
    hops.push(longer)
  }

  masks = masks_of(hops, line_slots)
  Table {
    hops,
    masks,
    line: proof_only(line),
    spacing: proof_only(spacing),
    line_slots: proof_only(line_slots),
  }
}

// Returns the slots of each position's accesses, as far as a pair of masks goes.
inline fn masks_of(hops: [Hop], line_slots: LineSlots) -> List<[u64; 2]> {
  claim result.size == line_slots
  claim every position, masks in result {
    are_masks(masks, hops, line_slots, position, most_accesses)
  }

  var masks = List<[u64; 2]>.filled(line_slots, [0, 0])
  for count in 0..most_accesses {
    for position in 0..line_slots {
      invariant every at, pair in masks {
        are_masks(pair, hops, line_slots, at, count + Int(at < position))
      }

      slot = hops[count * line_slots + position].slots - 1
      if slot < mask_slots {
        masks[position][slot / word_size] |= u64(1) << (slot % word_size)
      }
    }
  }

  masks
}

// Returns the hop of one access from each position.
fn single_hops(cursor: Cursor, line_slots: LineSlots, spacing: Size) -> List<Hop> {
  spec line = cursor.reserved.line_of(cursor.pattern)
  proved require line_slots == cursor.reserved.line_slots and has_free_slot(cursor)
  claim result.size == line_slots and are_hops(result, line, line_slots, spacing)

  stalls = stalls_of(cursor, line_slots)
  var hops = List<Hop>()
  hops.reserve_exact(line_slots)
  for position in 0..line_slots {
    stall = stalls[(position + spacing) % line_slots]
    proof stall_repeats(line, line_slots, position + spacing, 0, stall)
    slots = spacing + stall + 1
    hops.push(Hop { slots: u16(slots), position: u16((position + slots) % line_slots) })
  }

  hops
}

// Returns how far it is from each position to a free slot.
inline fn stalls_of(cursor: Cursor, line_slots: LineSlots) -> List<Int> {
  spec line = cursor.reserved.line_of(cursor.pattern)
  proved require line_slots == cursor.reserved.line_slots and has_free_slot(cursor)
  claim result.size == line_slots
  claim every position, stall in result { is_stall(line, line_slots, position, position + stall) }

  // The second pass is for the positions whose next free slot is on the next line.
  var stalls = List.filled(line_slots, 0), stall = 0
  for pass in 0..2 {
    invariant stalls.size == line_slots and if pass > 0 { is_stall(line, line_slots, 0, stall) }
    invariant if pass == 2 {
      every at, found in stalls { is_stall(line, line_slots, at, at + found) }
    }

    proof stall_repeats(line, line_slots, line_slots, 0, stall)
    for position in reverse 0..line_slots {
      invariant is_stall(line, line_slots, position, position + stall)
        or (pass == 0 and every at in position..line_slots { not is_free(line, line_slots, at) })
      invariant if pass == 1 {
        every at in position..line_slots { is_stall(line, line_slots, at, at + stalls[at]) }
      }

      stall = if cursor.mask_at(:free, position) & 1 == 1 { 0 } else { stall + 1 }
      stalls[position] = stall
    }
  }

  stalls
}
