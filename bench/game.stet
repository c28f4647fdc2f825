// A game, written as a caller of the package would write it.
import arbiter { Band, Blit, Colors, Mode, Place, Plan, Read, Sample, Slots, Step, Write }
import random

const line_slots = 228
const frame_lines = 262
const frame_slots = line_slots * frame_lines
const width = 192
const bar_line = 40
const bar_lines = 24
const field_lines = 168
const voices = 4
const sprites = 40
const sprite_side = 16
const frame_steps = 1500

// The memory map.
const bar_address = 0x0_0000
const field_addresses = [0x0_8000, 0x1_0000]
const sprite_address = 0x1_8000
const music_address = 0x2_0000
const voice_size = 0x1_0000
const variable_address = 0x6_0000
const variable_size = 0x1_0000
const memory_size = 512 * 1024

// The game draws into a hidden playfield or the one being shown. A title screen draws nothing.
pub type Scene = hidden | shown | title

pub fn memory() -> List<u8> { List.filled_by(memory_size, address => u8(address % 251)) }

pub fn plan(scene: Scene, colors: Colors, frames: Size) -> Plan {
  bar = Mode { colors: 4, width, first_slot: 24 }
  field = Mode { ..bar, colors }
  (bar_slots, field_slots) = (bar.slots(), field.slots())
  var game = Plan { line_slots, lines: frames * frame_lines }, rng = random.new(1)
  for frame in 0..frames {
    top = frame * frame_lines + bar_line
    shown = field_addresses[if scene is :hidden { frame % 2 } else { 0 }]
    drawn = field_addresses[if scene is :hidden { 1 - frame % 2 } else { 0 }]
    game.video.push(Band {
      first_line: top,
      lines: bar_lines,
      slots: bar_slots,
      address: bar_address,
    })

    game.video.push(Band {
      first_line: top + bar_lines,
      lines: field_lines,
      slots: field_slots,
      address: shown,
    })

    for voice in 0..voices { game.sound.push(sample(voice, frame)) }
    if scene is not :title {
      add_blits(edit game.copier, field, drawn, frame, edit rng)
      add_steps(edit game.processor, frame, edit rng)
    }
  }

  game
}

// Each voice plays a tune that loops after 250 frames.
fn sample(voice: Size, frame: Size) -> Sample {
  Sample {
    first_line: frame * frame_lines,
    slots: Slots.of([2 + 4 * voice]),
    address: music_address + voice * voice_size + frame % 250 * frame_lines,
    size: frame_lines,
  }
}

fn add_blits(
  edit blits: List<Blit>,
  field: Mode,
  address: Size,
  frame: Size,
  edit rng: random.Rng,
) {
  blits.push(Blit {
    from: :fill(0),
    to: Place { address },
    width: field.line_bytes(),
    rows: field_lines,
    not_before: frame * frame_slots,
  })

  row_bytes = sprite_side / 8 * field.planes()
  for sprite in 0..sprites {
    column = rng.below((width - sprite_side) / 8 + 1) * field.planes()
    corner = rng.below(field_lines - sprite_side + 1) * field.line_bytes() + column
    blits.push(Blit {
      from: :memory(Place { address: sprite_address + sprite * sprite_side * row_bytes }),
      to: Place { address: address + corner, gap: field.line_bytes() - row_bytes },
      width: row_bytes,
      rows: sprite_side,
      manner: :polite(3),
    })
  }
}

fn add_steps(edit steps: List<Step>, frame: Size, edit rng: random.Rng) {
  steps.push(:wait_until(frame * frame_slots))
  for _ in 0..frame_steps / 3 {
    steps.push(:read(Read { address: variable(edit rng), size: 1 + rng.below(12), pause: 1 }))
    steps.push(:work(2 + rng.below(7)))
    bytes = List.filled(1 + rng.below(2), u8(rng.below(256)))
    steps.push(:write(Write { address: variable(edit rng), bytes, pause: 1 }))
  }
}

fn variable(edit rng: random.Rng) -> Size { variable_address + rng.below(variable_size) }
