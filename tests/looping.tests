import arbiter { Blit, Job, Place, Plan, Sample, Slots, Write }
import ./helpers { band, cost_of, drawn, expect_refusal, numbered_memory, refusal }

const memory: List<u8> = [1, 2, 3, 4, 5, 6, 7, 8]
const first_sample = Job { unit: :sound, index: 0 }

fn looping(size: Size, slots: [Size], address: Size = 0) -> Sample {
  Sample { slots: Slots.of(slots), address, size, loops: true }
}

fn playing(sample: Sample) -> Plan { Plan { line_slots: 4, lines: 4, sound: [sample] } }

fn stream_of(plan: Plan) -> List<u8> { arbiter.run(plan, memory).sound[0] }

test "a looping sample goes back to its first byte, even in the middle of a line" {
  plan = playing(looping(3, [0, 2]))
  expect drawn(plan) == ["S.S.", "S.S.", "S.S.", "S.S."]
  expect stream_of(plan) == [1, 2, 3, 1, 2, 3, 1, 2]
  expect cost_of(plan).slots_left == 8 and cost_of(plan).done_at == 0
}

test "a sample doesn't loop unless it's told to" {
  plan = playing(Sample { slots: Slots.of([0, 2]), address: 0, size: 3 })
  expect drawn(plan) == ["S.S.", "S...", "....", "...."]
  expect stream_of(plan) == [1, 2, 3]
}

test "a looping sample starts on its first line" {
  plan = playing(Sample { ..looping(3, [0, 2]), first_line: 2 })
  expect drawn(plan) == ["....", "....", "S.S.", "S.S."]
  expect stream_of(plan) == [1, 2, 3, 1]
}

test "a looping sample that's empty, or that starts after the run, has no slots" {
  late = Sample { ..looping(3, [0, 2]), first_line: each(4, 5, 1 << 56) }
  plan = playing(each(late, looping(0, [0, 2]), looping(0, [], address: 99)))
  expect drawn(plan) == ["....", "....", "....", "...."]
  expect stream_of(plan).is_empty()
}

test "just one pass has to lie within the memory" {
  expect stream_of(playing(looping(1, [0, 1, 2], address: 7))) == List.filled(12, u8(8))

  too_long = Sample { ..looping(2, [0, 1, 2], address: 7), first_line: each(0, 4) }
  expect refusal(playing(too_long), memory) == :outside_memory(first_sample)
}

test "a looping sample that has bytes needs slots" {
  silent = Sample { ..looping(1, [], address: 7), first_line: each(0, 4) }
  expect_refusal(playing(silent), :no_slots(first_sample))
}

test "a game can change a waveform while it plays" {
  plan = Plan {
    ..playing(looping(2, [0, 2])),
    processor: [:wait_until(4), :write(Write { address: 0, bytes: [8, 9] })],
  }

  outcome = arbiter.run(plan, memory)
  expect drawn(plan) == ["S.S.", "SpSp", "S.S.", "S.S."]
  expect outcome.sound == [[1, 2, 1, 2, 8, 9, 8, 9]]
  expect outcome.schedule.steps_done == [4, 8] and outcome.schedule.processor_waits == 2
}

test "a looping sample shares a run with a band, a plain sample and a blit" {
  plan = Plan {
    line_slots: 4,
    lines: 4,
    video: [band(0, 4, [3])],
    sound: [looping(3, [0]), Sample { slots: Slots.of([1]), address: 3, size: 2 }],
    copier: [Blit { from: :fill(0), to: Place { address: 0 }, width: 5 }],
  }

  outcome = arbiter.run(plan, memory)
  expect drawn(plan) == ["SScV", "SScV", "SccV", "Sc.V"]
  expect outcome.sound == [[1, 2, 3, 0], [4, 5]] and outcome.schedule.blits_done == [14]

  cost = cost_of(plan)
  expect cost.video_slots == 4 and cost.slots_left == 6 and cost.done_at == 14
}

test "four samples hold four notes for a minute" {
  waveforms = numbered_memory(128)
  sound = List.filled_by(4, voice => looping(32, [2 + 2 * voice], address: 32 * voice))
  plan = Plan { line_slots: 228, lines: 943_200, sound }
  streams = arbiter.run(plan, waveforms).sound
  expect streams.map(stream => stream.size) == [943_200, 943_200, 943_200, 943_200]
  for voice, stream in streams {
    expect stream.chunks(32).all(pass => pass == waveforms.chunk(voice, 32))
  }

  expect cost_of(plan).slots_left == 211_276_800
}
