// What a machine designer supplies, and the reasons that it may be refused.
import ./chart { Unit }
import ./rules
import ./slots { Slots }

// The bytes to skip between the end of one row and the start of the next. It may be negative.
pub type Gap = Int where -(1 << 56) <= it <= 1 << 56

pub type LineSlots = Size where it >= 1

// The most slots that a line may have.
pub const longest_line = 65_536

// The most bytes that the jobs of a `run` may ask to fetch.
pub const most_stream_bytes = 1 << 32

// A long plan is far larger than the cache, so a pass over its steps asks for them this far ahead.
pub const prefetch_distance = 80

// A run of `lines` lines, each of which has `line_slots` slots. A slot can move one byte. A frame
// ends after every `frame_lines` lines, and if that's 0 there are no frames.
pub data Plan {
  line_slots: LineSlots,
  lines: Size,
  frame_lines: Size = 0,
  video: List<Band> = [],
  sound: List<Sample> = [],
  copier: List<Blit> = [],
  processor: List<Step> = [],
}

// Some lines of the screen that share a mode. Each line reads one row of bytes, a byte in each of
// `slots`. The mode changes where one band ends and another starts. Bands may also share lines, as
// layers do, if their slots differ.
pub data Band { first_line: Size, lines: Size, slots: Slots, address: Size, gap: Gap = 0 }

// Reads a byte in each of `slots` on every line from `first_line`, until it has `size` bytes.
// If it `loops`, it then goes back to its first byte in its very next slot, and plays until the run
// ends. Several samples can play at once if their slots differ.
pub data Sample {
  first_line: Size = 0,
  slots: Slots,
  address: Size,
  size: Size,
  loops: Bool = false,
}

// Copies or fills `rows` rows of `width` bytes, each from its lowest address up. A copied byte
// takes a slot to read and another to write, and a filled byte takes one. The copier does its blits
// in order, and starts each as soon as it can from the slot `not_before`, once the processor's step
// with the number `after_step` is done.
pub data Blit {
  from: Source,
  to: Place,
  width: Size,
  rows: Size = 1,
  not_before: Size = 0,
  after_step: Size? = none,
  manner: Manner = :greedy,
}

pub data Place { address: Size, gap: Gap = 0 }
pub type Source = memory(Place) | fill(u8)

// A greedy copier takes every slot that isn't reserved. A polite one leaves the next such slot to
// the processor once that has waited for this many.
pub type Manner = greedy | polite(Size)

// The processor takes its steps in order, and stalls until it gets each slot that it asks for.
pub type Step =
  | read(Read)
  | write(Write)
  | work(Size)        // Spends this many slots without using memory.
  | wait_until(Size)  // Rests until this slot of the run, unless that has passed.
  | wait_blit(Size)   // Rests until the blit with this number is done, unless it already is.
  | flip              // Rests until a frame ends, later than the previous flip was done.

// Accesses to consecutive addresses. The processor works for `pause` slots before each one.
pub data Read { address: Size, size: Size = 1, pause: Size = 0 }
pub data Write { address: Size, bytes: List<u8>, pause: Size = 0 }

// Names an item of a plan by its list and its position there.
pub data Job { unit: Unit, index: Size }

// `job` reserves a slot that an earlier job of the unit `holder` already has.
pub data Clash { job: Job, holder: Unit, line: Size, slot: Size }

pub type Problem =
  | run_too_long
  | below_last_line(Job)
  | outside_line(Job)
  | no_slots(Job)
  | clash(Clash)
  | blit_too_large(Job)
  | outside_memory(Job)
  | too_many_colors
  | line_too_long
  | streams_too_large
  | no_such_job(Job)
  | no_frames(Job)
  | deadlock(Job)

// Whether it asks for the slot at `position` in a line.
pub spec fn Band.reserves(self, line: Int, position: Int) -> Bool {
  @first_line <= line < @first_line + @lines and @slots.contains(position)
}

pub spec fn Sample.reserves(self, line: Int, position: Int) -> Bool {
  played = (line - @first_line) * @slots.width() + @slots.rank_of(position)
  has_more = if @loops { @size > 0 } else { played < @size }
  line >= @first_line and @slots.contains(position) and has_more
}

pub spec fn Plan.reserves(self, job: Job, line: Int, position: Int) -> Bool {
  match job.unit {
    :video => @video.get(job.index) is some(band) and band.reserves(line, position)
    :sound => @sound.get(job.index) is some(sample) and sample.reserves(line, position)
    :copier | :processor => false
  }
}

// Whether no two jobs ask for the same slot of a line.
pub spec fn Plan.reserves_once(self, line: Int) -> Bool {
  every position: Int {
    every job: Job {
      every other: Job {
        if @reserves(job, line, position) and @reserves(other, line, position) { job == other }
      }
    }
  }
}

internal fn Plan.frame_slots(self) -> i128 { i128(@frame_lines) * @line_slots }

// Returns the number of slots that it takes to move one byte.
pub inline fn Blit.slots_per_byte(self) -> Size {
  if @from is :fill(_) { 1 } else { 2 }
}

// Returns the number of slots that the whole blit takes, or none if no run is that long.
internal fn Blit.accesses(self) -> Size? {
  claim if result is some(accesses) { accesses == rules.slots_of(self) }

  bytes = try Size.of(try @width.checked_mul(@rows))
  Size.of(bytes * @slots_per_byte())
}

Job is Shown {
  fn text(self) -> Text { "{@unit.name} job {@index}" }
}

Problem is Shown {
  fn text(self) -> Text {
    match self {
      :run_too_long => "the run has more than 2^56 slots"
      :line_too_long => "a line can't have more than {longest_line} slots"
      :below_last_line(job) => "{job} goes past the run's last line"
      :outside_line(job) => "{job} reserves a slot past the end of the line"
      :no_slots(job) => "{job} has bytes to fetch, but reserves no slots"
      :blit_too_large(job) => "{job} needs more than 2^56 slots"
      :outside_memory(job) => "{job} reaches outside the memory"
      :too_many_colors => "the mode has more planes than a cell has slots"
      :streams_too_large => "the streams ask for more than 2^32 bytes"
      :no_such_job(job) => "{job} waits for a job that isn't in the plan"
      :no_frames(job) => "{job} flips, but the plan has no frames"
      :deadlock(job) => "{job} and the copier wait for each other"
      :clash(clash) =>
        "{clash.job} reserves slot {clash.slot} of line {clash.line}, which {clash.holder.name} has"
    }
  }
}
