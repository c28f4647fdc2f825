// `run` refuses a plan whose jobs ask to fetch more than 2^32 bytes.
import arbiter { Band, Blit, Job, Place, Plan, Problem, Read, Sample, Slots }
import ./generator
import ./helpers { band, cost_of, expect_agreement, reads, refusal }
import ./model

const small_memory = [u8(0); 64]
const large_memory_size = 1 << 22

// One band shows the same 64 bytes on every line.
fn repeated_row(lines: Size) -> Plan {
  slots = Slots.of(List.filled_by(64, slot => slot))
  row = Band { first_line: 0, lines, slots, address: 0, gap: -64 }
  Plan { line_slots: 228, lines, video: [row] }
}

test "a stream that's too large to return is refused, but can be dealt and priced" {
  plan = repeated_row(1 << 40)
  expect refusal(plan, small_memory) == :streams_too_large
  expect "{Problem.streams_too_large}" == "the streams ask for more than 2^32 bytes"
  expect arbiter.deal(plan).chart.total(:video) == 1 << 46
  expect cost_of(plan).video_slots == 1 << 46
}

test "one byte too many is refused, even if the run would end first" {
  (address, problem) = each<(Size, Problem)>(
    (0, :streams_too_large),
    (64, :outside_memory(Job { unit: :processor, index: 1 })),
  )

  plan = Plan {
    ..repeated_row(1 << 26),
    processor: [:wait_until(1 << 56), :read(Read { address })],
  }

  expect refusal(plan, small_memory) == problem
}

// Makes a plan ask for `total` bytes, by adding samples and reads that the run ends before.
fn padded(take plan: Plan, total: Size, samples: Size) -> Plan {
  plan.processor.push(:wait_until(1 << 56))
  missing = total - model.bytes_asked(plan)
  for index in 0..missing.ceil_div(large_memory_size) {
    size = min(missing - index * large_memory_size, large_memory_size)
    if index < samples {
      plan.sound.push(Sample { first_line: plan.lines, slots: Slots.of([0]), address: 0, size })
    } else {
      plan.processor.push(reads(size))
    }
  }

  plan
}

test "any plan may ask for 2^32 bytes in all, and no more" (seed: u64, samples: u8) {
  var (plan, memory) = generator.plan_and_memory(seed)
  if each(false, true) { plan = generator.with_loops(plan, seed) }
  memory.grow_to(large_memory_size, 0)
  (full, over) = (padded(plan, 1 << 32, samples), padded(plan, (1 << 32) + 1, samples))
  if model.first_clash(plan) is some(clash) {
    expect refusal(over, memory) == :clash(clash)
  } else {
    expect_agreement(full, memory)
    expect refusal(over, memory) == :streams_too_large
  }
}

test "a band is refused however far over the limit it is" (lines: Size) {
  plan = repeated_row(min((1 << 26) + 1 + lines, (1 << 56) / 228))
  expect refusal(plan, small_memory) == :streams_too_large
}

fn held_note(lines: Size, line_slots: Size = 2) -> Plan {
  note = Sample { slots: Slots.of([0, 1]), address: 0, size: 3, loops: true }
  Plan { line_slots, lines, sound: [note] }
}

test "a looping sample that fetches too much is refused, but can be dealt and priced" {
  lines = each((1 << 31) + 1, 1 << 40, 1 << 54)
  plan = held_note(lines, line_slots: 4)
  expect refusal(plan, small_memory) == :streams_too_large
  expect arbiter.deal(plan).chart.total(:sound) == 2 * lines
  expect cost_of(plan).slots_left == 2 * lines
}

test "a looping sample asks only for the bytes that it has slots for" {
  var plan = held_note(1 << 55)
  plan.sound[0].first_line = (1 << 55) - 2
  expect arbiter.run(plan, [1, 2, 3]).sound == [[1, 2, 3, 1]]

  plan.sound[0] = Sample { ..plan.sound[0], first_line: 0, size: 0 }
  expect arbiter.run(plan, [1, 2, 3]).sound[0].is_empty()
}

test "a looping sample in a run that's too long is refused for that" {
  expect refusal(held_note(1 << 56), small_memory) == :run_too_long
}

test "samples or reads of 2^38 bytes are refused in a run that has time for them all" {
  (jobs, size) = (1 << 16, large_memory_size)
  empty = Plan { line_slots: 1, lines: 1 << 56 }
  sound = List.filled_by(jobs, index => {
    Sample { first_line: index * size, slots: Slots.of([0]), address: 0, size }
  })

  // Even the chart of these reads would be too large to make.
  processor = List.filled(jobs, reads(size, pause: 99))
  plan = each(Plan { ..empty, sound }, Plan { ..empty, processor })
  expect refusal(plan, List.filled(size, 0)) == :streams_too_large
}

test "a plan is refused without making its lines' masks, which here would take 32 GB" {
  video = List.filled_by(1 << 20, index => {
    slots = List<Size>.filled_by(4, digit => 32 * digit + (index >> (5 * digit)) % 32)
    Band { ..band(index * 2000, 2000, slots), gap: -4 }
  })

  expect refusal(Plan { line_slots: 65_536, lines: 1 << 40, video }, small_memory)
    == :streams_too_large
}

test "every other reason comes first, in the order that it has for a smaller plan" {
  var plan = Plan {
    ..repeated_row(1),
    lines: each(1 << 30, 1 << 56),
    line_slots: each(228, 65_537),
  }

  if each(false, true) { plan.video.push(band(0, 1, [300])) }
  if each(false, true) { plan.video.push(band(1 << 56, 1, [100])) }
  if each(false, true) { plan.video.push(band(0, 1, [5])) }
  if each(false, true) {
    plan.sound.push(Sample { slots: Slots.of([]), address: 0, size: 1 })
  }

  if each(false, true) { plan.processor.push(reads(65)) }
  if each(false, true) { plan.processor.push(:wait_blit(1)) }
  if each(false, true) {
    plan.copier.push(Blit {
      from: :fill(0),
      to: Place { address: 0, gap: -2 },
      width: 2,
      rows: 1 << 56,
    })
  }

  expected = refusal(plan, small_memory) else Problem.streams_too_large
  plan.video[0].lines = 1 << 30
  expect refusal(plan, small_memory) == expected
}
