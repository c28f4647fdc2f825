// Works out when the processor's flips are done, and how much time each picture had to spare.
import ./rules { ends_frame }

pub type Flips {
  // The slots in a frame, or none if that's more than any run has.
  frame: Size?,
  pub readonly frame_slots: ProofOnly<i128>,

  // When the last flip was done. The start of the run counts as one.
  pub readonly last: Size = 0,
  pub readonly slack: List<Int> = [],
}
  claim @frame == Size.of(@frame_slots)

// The first flip that isn't done within a run, if it was due by the run's end. Its slack is none if
// it wasn't reached.
pub data Overdue { run_end: Size, slack: Int? }

// Whether `done` is the first end of a frame that a flip can have, or is none as no run has one.
pub spec fn Flips.is_next(self, reached: Int, done: Int?) -> Bool {
  earliest = max(reached, @last + 1)
  (if done is some(slot) { slot >= earliest and ends_frame(@frame_slots, slot) })
    and every slot in earliest..(done else (Size.largest() + 1)) {
      not ends_frame(@frame_slots, slot)
    }
}

pub fn Flips.new(frame_slots: i128) -> Flips {
  Flips { frame: Size.of(frame_slots), frame_slots: proof_only(frame_slots) }
}

// Returns when a flip that's reached in this slot would be done, or none if no run is that long.
pub fn Flips.next(self, reached: Size) -> Int? {
  claim @is_next(reached, result)

  max(reached, @last + 1).round_up(try @frame)
}

// Notes a picture, which was due a frame after the last.
pub fn Flips.add(edit self, reached: Size, done: Size) {
  @slack.push(@last + @frame_that_ended() - reached)
  @last = done
}

// Returns the next flip if it's overdue. The run ended without it, and may not have reached it.
pub fn Flips.overdue(self, reached: Size?, run_end: Size) -> Overdue? {
  due = @last + try @frame
  if due > run_end { return none }
  Overdue { run_end, slack: reached.map(slot => due - slot) }
}

// Returns the pictures for every 100 frames that had ended by the last one, or by the run's end if
// a flip is overdue.
pub fn Flips.speed(self, overdue: Overdue?) -> Size? {
  if @slack.is_empty() and overdue is none { return none }
  frames = (overdue?.run_end else @last) / @frame_that_ended()
  100 * @slack.size / frames
}

inline fn Flips.frame_that_ended(self) -> Size {
  @frame else panic("a flip was due, so a frame ended")
}
