import ./plan { Problem, longest_line }
import ./slots { Slots }

pub type Colors = Int where it >= 1

// A screen mode that's stored as bit planes. Each cell of 8 pixels lasts for `cell_slots` slots, in
// which video fetches a byte for each plane. `width` is in pixels.
pub data Mode { colors: Colors, width: Size, first_slot: Size = 0, cell_slots: Size = 8 }

// Returns the number of bits in a pixel.
pub fn Mode.planes(self) -> Size { (@colors - 1).bit_width() }

// Returns how many bytes video fetches on each line. That may not fit a Size if `slots` refuses the
// mode.
pub fn Mode.line_bytes(self) -> Int {
  claim never panics

  @width.ceil_div(8) * @planes()
}

// Returns the slots that the mode reserves. They're spread evenly over each cell, which leaves the
// other units short waits.
pub fn Mode.slots(self) -> Slots fails Problem {
  planes = @planes()
  if planes > @cell_slots { fail :too_many_colors }
  if i128(@width.ceil_div(8)) * @cell_slots + @first_slot > Size.largest() { fail :run_too_long }

  // Each byte has a slot of its own, so this many can't fit, and may be too many even to list.
  if @line_bytes() > longest_line { fail :line_too_long }

  Slots.of(List.filled_by(@line_bytes(), byte => {
    @first_slot + byte / planes * @cell_slots + byte % planes * @cell_slots / planes
  }))
}
