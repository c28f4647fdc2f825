// Works out when the processor's flips are done, and how much time each picture had to spare.
import ./rules { ends_frame }

pub type Flips {
  // The slots in a frame, or none if that's more than any run has.
  pub readonly frame: Size?,
  pub readonly frame_slots: ProofOnly<i128>,

  // When the last flip was done. The start of the run counts as one.
  pub readonly last: Size = 0,
  pub readonly slack: List<Int> = [],
}
  claim @frame == Size.of(@frame_slots)

// Whether `done` is the first end of a frame that a flip can have, or is none as no run has one.
pub spec fn Flips.is_next(self, reached: Int, done: Int?) -> Bool {
  earliest = max(reached, @last + 1)
  (if done is some(slot) { slot >= earliest and ends_frame(@frame_slots, slot) })
    and every slot in earliest..(done else (Size.largest() + 1)) {
      not ends_frame(@frame_slots, slot)
    }
}

pub fn Flips.new(frame_slots: i128) -> Flips {
  Flips { frame: Size.of(frame_slots), frame_slots: proof_only(frame_slots) }
}

// Returns when a flip that's reached in this slot would be done, or none if no run is that long.
pub fn Flips.next(self, reached: Size) -> Int? {
  claim @is_next(reached, result)

  max(reached, @last + 1).round_up(try @frame)
}

// Notes a picture, which was due a frame after the last.
pub fn Flips.add(edit self, reached: Size, done: Size) {
  frame = @frame else panic("a flip was done, so a frame ended")
  @slack.push(@last + frame - reached)
  @last = done
}
