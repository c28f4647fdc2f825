// Times ten seconds of a console, which is 600 frames of 262 lines of 228 slots, under several
// loads.
import arbiter { Band, Blit, Place, Plan, Read, Sample, Slots, Step, Write }

const line_slots = 228
const frame_lines = 262
const frames = 600
const memory_size = 1 << 20
const idle = Plan { line_slots, lines: frames * frame_lines }

fn main() {
  screen = Plan { ..idle, video: bands(), sound: samples() }
  time("idle", idle)
  time("video and sound", screen)
  time("copier alone", Plan { ..idle, copier: blits(to: 0x1_0000) })
  time("processor alone", Plan { ..idle, processor: steps(0x8_0000) })
  time("all four", Plan { ..screen, copier: blits(to: 0x1_0000), processor: steps(0x8_0000) })
  time("all four, on the same bytes", Plan { ..screen, copier: blits(to: 0), processor: steps(0) })
}

// Prints the best of five runs.
fn time(name: Str, plan: Plan) {
  var best = 1h
  for _ in 0..5 {
    memory = List.filled(memory_size, u8(1))
    start = Clock.monotonic()
    _ = arbiter.run(plan, memory)
    best = min(best, Clock.monotonic() - start)
  }

  nanoseconds = 1000.0 * F64(best.micros()) / F64(plan.lines * plan.line_slots)
  Console.print(
    "{name.pad_end(28)}{"{best.ms()}".pad_start(5)} ms  {nanoseconds.to_fixed(2)} ns a slot"
  )
}

// Every line shows the 128 bytes at address 0, so a write there always races the beam.
fn bands() -> List<Band> {
  slots = Slots.of(List.filled_by(128, byte => 20 + byte / 4 * 6 + byte % 4))
  List.filled_by(frames, frame => {
    Band { first_line: frame * frame_lines + 40, lines: 192, slots, address: 0, gap: -128 }
  })
}

fn samples() -> List<Sample> {
  List.filled_by(2, voice => Sample {
    slots: Slots.of([2 * voice]),
    address: 0xc_0000,
    size: idle.lines,
  })
}

// These are sprites of 8 bytes by 16 rows, and there are more than the run has time for.
fn blits(to: Size) -> List<Blit> {
  sprite = Blit {
    from: :memory(Place { address: 0x4_0000 }),
    to: Place { address: to, gap: -4 },
    width: 8,
    rows: 16,
    manner: :polite(3),
  }

  List.filled(idle.lines, sprite)
}

fn steps(address: Size) -> List<Step> {
  List.filled_by(3 * idle.lines, index => match index % 3 {
    0 => :read(Read { address, size: 60, pause: 2 })
    1 => :write(Write { address, bytes: List.filled(12, u8(2)), pause: 2 })
    else => :work(12)
  })
}
