// Remembers which slots the processor gets. While a line's pattern repeats, those depend only on
// where in the line a step starts, on how many accesses it has, and on their spacing, which is the
// number of slots that pass before each can be made. So a short step can be dealt by one lookup.
import ./bits { word_size }
import ./plan { LineSlots }
import ./reservations { Cursor }

// These limits keep a table in the cache. Other steps are dealt a mask at a time.
pub const most_accesses = 16
pub const spacings = 32
const longest_line = 2048

// How many slots a table's masks cover.
pub const mask_slots = 2 * word_size

// A step lasts for `slots`, and ends at `position` in a line.
pub data Hop { slots: u16, position: u16 }

// The table for one pattern and spacing, or how many steps have been dealt without one.
pub type Entry = missed(u32) | table(u32)

pub type Hops {
  line_slots: LineSlots,

  // This has an entry for each spacing of each pattern, unless no table could pay for itself.
  entries: List<Entry>,

  // A table has a line of hops for each number of accesses, and a line of masks for the longest.
  pub readonly hops: List<Hop> = [],
  pub readonly masks: List<[u64; 2]> = [],
}

pub fn Hops.new(line_slots: LineSlots, patterns: Size, steps: Size) -> Hops {
  may_pay = line_slots <= longest_line and steps > misses_worth_a_table(line_slots)
  Hops {
    line_slots,
    entries: List.filled(if may_pay { patterns * spacings } else { 0 }, :missed(0)),
  }
}

// Returns a pattern's entries, in which each spacing has the one at its index.
pub inline fn Hops.entries_of(self, pattern: Size) -> [Entry] {
  if @entries.is_empty() { @entries } else { @entries.chunk(pattern, spacings) }
}

// Notes that a step was dealt without a table, and ended in the cursor's stretch.
pub inline fn Hops.note_miss(edit self, cursor: Cursor, spacing: Int) {
  if @entries.is_empty() or spacing >= spacings { return }
  index = cursor.pattern * spacings + spacing
  :missed(misses) = @entries[index] else return
  @entries[index] = if misses < misses_worth_a_table(@line_slots) {
    :missed(misses + 1)
  } else {
    :table(@add_table(cursor, spacing))
  }
}

// A table takes about as long to make as this many steps take without one. Waiting for them limits
// what a plan can lose in time or memory if it never uses the table.
inline fn misses_worth_a_table(line_slots: LineSlots) -> Int { 16 + line_slots }

// Returns the new table's number. The cursor's pattern must have a free slot.
fn Hops.add_table(edit self, cursor: Cursor, spacing: Size) -> u32 {
  table = @masks.size / @line_slots
  single = single_hops(cursor, @line_slots, spacing)
  @hops.grow_by(most_accesses * @line_slots, Hop { slots: 0, position: 0 })
  @masks.grow_by(@line_slots, [0, 0])

  edit hops = @hops.chunk(table, most_accesses * @line_slots)
  hops[..@line_slots].copy_from(single)
  for index in @line_slots..hops.size {
    shorter = hops[index - @line_slots]
    last = single[shorter.position]
    hops[index] = Hop { slots: shorter.slots + last.slots, position: last.position }
  }

  for position, edit mask in @masks.chunk(table, @line_slots) {
    for count in 0..most_accesses {
      slot = hops[count * @line_slots + position].slots - 1
      if slot < mask_slots { mask[slot / word_size] |= u64(1) << (slot % word_size) }
    }
  }

  u32(table)
}

// Returns the hop of one access from each position.
fn single_hops(cursor: Cursor, line_slots: LineSlots, spacing: Size) -> List<Hop> {
  // The second pass is for the positions whose next free slot is on the next line.
  var stalls = List.filled(line_slots, 0), stall = 0
  for _ in 0..2 {
    for position in reverse 0..line_slots {
      stall = if cursor.free_at(position) & 1 == 1 { 0 } else { stall + 1 }
      stalls[position] = stall
    }
  }

  List.filled_by(line_slots, position => {
    slots = spacing + stalls[(position + spacing) % line_slots] + 1
    Hop { slots: u16(slots), position: u16((position + slots) % line_slots) }
  })
}
