// A small game, in every number of colors that its console could offer.
import arbiter { Band, Blit, Colors, Mode, Place, Plan, Read, Sample, Slots, Step, Write }

const line_slots = 228
const frame_lines = 262
const bar_line = 30
const field_line = 54
const field_lines = 160
const sprites = 12

// The loop has time for all of its pictures even at half speed.
const loop_pictures = 4
const loop_frames = 2 * loop_pictures

// The memory map.
const bar_address = 0x0000
const music_address = 0x0400
const sprite_address = 0x0800
const code_address = 0x1000
const field_address = 0x4000
const memory_size = 0x1_0000

const bar = Mode { colors: 2, width: 192, first_slot: 16 }
const color_counts: List<Colors> = [2, 4, 8, 16, 32, 64, 128, 256]

const move_sprites = Step.read(Read { address: code_address, size: 8000, pause: 1 })
const update_score = Step.write(Write { address: bar_address, bytes: [42] })

// A status bar in two colors sits above the playfield, and two voices play.
fn screen(field: Mode, frames: Size) -> Plan {
  var plan = Plan { line_slots, lines: frames * frame_lines, frame_lines }
  for number in 0..frames {
    top = number * frame_lines
    plan.video.append([
      Band { first_line: top + bar_line, lines: 24, slots: bar.slots(), address: bar_address },
      Band {
        first_line: top + field_line,
        lines: field_lines,
        slots: field.slots(),
        address: field_address,
      },
    ])

    for voice in 0..2 {
      plan.sound.push(Sample {
        first_line: top,
        slots: Slots.of([2 + 4 * voice]),
        address: music_address + voice * frame_lines,
        size: frame_lines,
      })
    }
  }

  plan
}

// The copier draws sprites from the bottom up, while the processor runs the game and then updates
// the score. Neither waits for the other.
fn frame(colors: Colors) -> Plan {
  field = Mode { ..bar, colors }
  Plan {
    ..screen(field, 1),
    copier: List.filled_by(sprites, index => sprite(field, sprites - 1 - index)),
    processor: [move_sprites, update_score],
  }
}

// The same work, in a real game's order. The copier can't draw the sprites until the processor has
// moved them, and the processor can't flip until they're drawn.
fn game_loop(colors: Colors) -> Plan {
  field = Mode { ..bar, colors }
  var plan = screen(field, loop_frames)
  for _ in 0..loop_pictures {
    moved = plan.processor.size
    for number in reverse 0..sprites {
      plan.copier.push(Blit { ..sprite(field, number), after_step: moved })
    }

    plan.processor.append([move_sprites, update_score, :wait_blit(plan.copier.size - 1), :flip])
  }

  plan
}

// A sprite is 32 pixels square, so more colors also give the copier more bytes to move.
fn sprite(field: Mode, number: Size) -> Blit {
  width = 4 * field.planes()
  corner = number / 4 * 48 * field.line_bytes() + number % 4 * 6 * field.planes()
  Blit {
    from: :memory(Place { address: sprite_address }),
    to: Place { address: field_address + corner, gap: field.line_bytes() - width },
    width,
    rows: 32,
    manner: :polite(3),
  }
}

fn main() {
  Console.print("What color costs, in a frame of {frame_lines * line_slots} slots:\n")
  Console.print(arbiter.cost_table(arbiter.color_costs(color_counts, frame)))
  show_game_loop()

  var memory = List.filled(memory_size, u8(0))
  memory[sprite_address..code_address].fill(0xff)
  outcome = arbiter.run(frame(16), memory)

  Console.print("In 16 colors, where the bar ends (Video, Sound, copier, processor):\n")
  for line in field_line - 2..field_line + 2 {
    Console.print("{line}  {outcome.schedule.chart.line_text(line).first_bytes(72)}")
  }

  // The beam doesn't wait for the game, so the screen isn't what ends up in memory.
  shown = outcome.video[1]
  drawn = outcome.memory[field_address..field_address + shown.size]
  Console.print(
    "\nThe copier drew {sprite_bytes(drawn)} bytes, and video saw {sprite_bytes(shown)} of them."
  )
  Console.print(
    "The score is {outcome.memory[bar_address]} in memory, and video saw {outcome.video[0][0]}."
  )
}

fn show_game_loop() {
  Console.print("""
    That's too hopeful, as the copier drew while the processor was still moving the sprites. A real
    game moves them, waits for them to be drawn, and flips to the new picture when the frame ends.
    Here it makes {loop_pictures} pictures that way, in a run of {loop_frames} frames:

    """)
  Console.print(arbiter.cost_table(arbiter.color_costs(color_counts, game_loop)))
  Console.print("""
    Each picture is due a frame after the one before, and its slack is the slots that it had to
    spare. If that's negative the picture is late, and the old one stays up for another whole frame.
    Speed is the new pictures in 100 frames, so at 50% the game runs half as fast as it should.

    """)
}

fn sprite_bytes(picture: [u8]) -> Int { picture.count(byte => byte != 0) }
