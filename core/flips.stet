// Works out when the processor's flips are done, and how much time each picture had to spare.

pub type Flips {
  // A frame may have more slots than any run.
  pub readonly frame_slots: i128,

  // When the last flip was done. The start of the run counts as one.
  pub readonly last: Size = 0,
  pub readonly slack: List<Int> = [],
}

pub fn Flips.new(frame_slots: i128) -> Flips { Flips { frame_slots } }

// Does a flip that was reached in the slot `reached` and returns when, unless that's after `end`.
pub fn Flips.flip(edit self, reached: Size, end: Size) -> Size? {
  if @frame_slots > end - @last { return none }
  frame = Size(@frame_slots)
  due = @last + frame
  done = max(due, reached.round_up(frame))
  if done > end { return none }
  @slack.push(due - reached)
  @last = done
  @last
}

// Returns the pictures for every 100 frames that had ended by the last one, if there was one.
pub fn Flips.speed(self) -> Size? {
  if @slack.is_empty() { return none }
  frames = @last / Size(@frame_slots)
  100 * @slack.size / frames
}
