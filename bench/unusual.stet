// Times loads that are unlike the game's, so that tuning for it doesn't slow them unnoticed.
import arbiter { Band, Blit, Place, Plan, Read, Sample, Slots, Step, Write }
import ./game

const slots = 1 << 22

fn main() {
  memory = game.memory()
  tiny = tiny_plan()
  time("a tiny plan, 1000 times", () => {
    List.filled_by(1000, _ => arbiter.run(tiny, copy memory[..64]).memory.size).sum()
  })

  frame = game.plan(:shown, 16, 1)
  time("one frame, 100 times", () => {
    var state = memory
    for _ in 0..100 { state = arbiter.run(frame, state).memory }
    state.size
  })

  plans = [
    ("the longest lines", longest_lines()),
    ("lines of one slot", lines_of_one_slot()),
    ("a new mode on every line", new_mode_on_every_line()),
    ("a starved copier", starved_copier()),
    ("rewritten waveforms", rewritten_waveforms()),
    ("blits of one byte", blits_of_one_byte()),
    ("steps all over the screen", steps_all_over_the_screen()),
  ]
  for (name, plan) in plans { time(name, () => arbiter.run(plan, memory).processor.size) }

  chart = arbiter.deal(game.plan(:hidden, 16, 60)).chart
  time("the owner of every slot", () => {
    List.filled_by(chart.size(), slot => chart.owner(slot)).count(unit => unit == :copier)
  })

  time(
    "the text of every line",
    () => List.filled_by(chart.lines, line => chart.line_text(line)).size,
  )
  time("a count for every line", () => {
    List.filled_by(chart.lines, line => chart.count(:copier, line * 228, (line + 1) * 228)).sum()
  })
}

// Prints the best of five runs. The answer is printed so that the work can't be dropped.
fn time<E>(name: Str, work: fn() -> Int fails E) {
  var best = 1h, answer = 0
  for _ in 0..5 {
    start = Clock.monotonic()
    answer = work()
    best = min(best, Clock.monotonic() - start)
  }

  Console.print("{name.pad_end(28)}{"{best.micros()}".pad_start(8)} us  ({answer})")
}

fn fill(address: Size, width: Size, waits: Size) -> Blit {
  Blit { from: :fill(7), to: Place { address }, width, manner: :polite(waits) }
}

fn reads(count: Size, size: Size, pause: Size) -> List<Step> {
  List.filled(count, :read(Read { address: 0, size, pause }))
}

fn tiny_plan() -> Plan {
  Plan {
    line_slots: 24,
    lines: 2,
    video: [Band { first_line: 1, lines: 1, slots: Slots.of([4, 6, 8, 10]), address: 17 }],
    sound: [Sample { slots: Slots.of([0]), address: 40, size: 2 }],
    copier: [fill(0, 28, 3)],
    processor: [:read(Read { address: 48, size: 8, pause: 1 })],
  }
}

fn longest_lines() -> Plan {
  line_slots = 65_536
  lines = slots / line_slots
  every_ninth = Slots.of(List.filled_by(line_slots / 9, byte => 9 * byte))
  Plan {
    line_slots,
    lines,
    video: [Band { first_line: 0, lines, slots: every_ninth, address: 0 }],
    copier: List.filled(8, fill(0, 400_000, 2)),
    processor: reads(100_000, 5, 1),
  }
}

fn lines_of_one_slot() -> Plan {
  Plan {
    line_slots: 1,
    lines: slots,
    video: List.filled_by(slots / 100, index => {
      Band { first_line: 100 * index, lines: 30, slots: Slots.of([0]), address: 0 }
    }),
    copier: List.filled(2000, fill(100, 1000, 2)),
    processor: reads(100_000, 5, 1),
  }
}

fn new_mode_on_every_line() -> Plan {
  Plan {
    line_slots: 256,
    lines: slots / 256,
    video: List.filled_by(slots / 256, line => {
      pattern = Slots.of([line % 64, 64 + line / 64 % 64, 128 + line / 4096])
      Band { first_line: line, lines: 1, slots: pattern, address: line }
    }),
    processor: reads(300_000, 5, 1),
  }
}

fn starved_copier() -> Plan {
  Plan {
    line_slots: 256,
    lines: slots / 256,
    copier: [fill(0, 1, 0)],
    processor: reads(64, 65_536, 0),
  }
}

fn rewritten_waveforms() -> Plan {
  Plan {
    line_slots: 228,
    lines: slots / 228,
    sound: List.filled_by(32, voice => {
      Sample { slots: Slots.of([7 * voice]), address: 0, size: 32, loops: true }
    }),
    copier: [Blit { from: :fill(7), to: Place { address: 0, gap: -32 }, width: 32, rows: 1 << 30 }],
  }
}

fn blits_of_one_byte() -> Plan {
  Plan {
    line_slots: 256,
    lines: slots / 256,
    copier: List.filled_by(500_000, index => fill(1000 + index, 1, index % 3)),
    processor: reads(100_000, 5, 1),
  }
}

// The game's processor has its variables in the playfield that's being shown and drawn.
fn steps_all_over_the_screen() -> Plan {
  plan = game.plan(:shown, 16, 60)
  field = plan.video[1].address
  processor = plan.processor.map(step => match step {
    :read(reading) => Step.read(Read { ..reading, address: field + reading.address % 16_000 })
    :write(writing) => Step.write(Write { ..writing, address: field + writing.address % 16_000 })
    else => step
  })

  Plan { ..plan, processor }
}
