// One frame of a small game, in every number of colors that its console could offer.
import arbiter { Band, Blit, Colors, Mode, Place, Plan, Read, Sample, Slots, Write }

const line_slots = 228
const bar_line = 30
const field_line = 54
const field_lines = 160

// The memory map.
const bar_address = 0x0000
const music_address = 0x0400
const sprite_address = 0x0800
const code_address = 0x1000
const field_address = 0x4000
const memory_size = 0x1_0000

// A status bar in two colors sits above the playfield. Two voices play, the copier draws sprites
// from the bottom up, and the processor runs the game and then updates the score.
fn frame(colors: Colors) -> Plan {
  bar = Mode { colors: 2, width: 192, first_slot: 16 }
  field = Mode { ..bar, colors }
  Plan {
    line_slots,
    lines: 262,
    video: [
      Band { first_line: bar_line, lines: 24, slots: bar.slots(), address: bar_address },
      Band {
        first_line: field_line,
        lines: field_lines,
        slots: field.slots(),
        address: field_address,
      },
    ],
    sound: [
      Sample { slots: Slots.of([2]), address: music_address, size: 262 },
      Sample { slots: Slots.of([6]), address: music_address + 262, size: 262 },
    ],
    copier: List.filled_by(12, index => sprite(field, 11 - index)),
    processor: [
      :read(Read { address: code_address, size: 8000, pause: 1 }),
      :write(Write { address: bar_address, bytes: [42] }),
    ],
  }
}

// A sprite is 32 pixels square, so more colors also give the copier more bytes to move.
fn sprite(field: Mode, number: Size) -> Blit {
  width = 4 * field.planes()
  corner = number / 4 * 48 * field.line_bytes() + number % 4 * 6 * field.planes()
  Blit {
    from: :memory(Place { address: sprite_address }),
    to: Place { address: field_address + corner, gap: field.line_bytes() - width },
    width,
    rows: 32,
    manner: :polite(3),
  }
}

fn main() {
  Console.print("What color costs, in a frame of {262 * line_slots} slots:\n")
  Console.print(arbiter.cost_table(arbiter.color_costs([2, 4, 8, 16, 32, 64, 128, 256], frame)))

  var memory = List.filled(memory_size, u8(0))
  memory[sprite_address..code_address].fill(0xff)
  outcome = arbiter.run(frame(16), memory)

  Console.print("In 16 colors, where the bar ends (Video, Sound, copier, processor):\n")
  for line in field_line - 2..field_line + 2 {
    Console.print("{line}  {outcome.schedule.chart.line_text(line).first_bytes(72)}")
  }

  // The beam doesn't wait for the game, so the screen isn't what ends up in memory.
  shown = outcome.video[1]
  drawn = outcome.memory[field_address..field_address + shown.size]
  Console.print(
    "\nThe copier drew {sprite_bytes(drawn)} bytes, and video saw {sprite_bytes(shown)} of them."
  )
  Console.print(
    "The score is {outcome.memory[bar_address]} in memory, and video saw {outcome.video[0][0]}."
  )
}

fn sprite_bytes(picture: [u8]) -> Int { picture.count(byte => byte != 0) }
