import arbiter { Band, Blit, Gap, Place, Plan, Read, Sample, Slots, Step, Write }
import ./generator
import ./helpers { refusal }
import ./model

fn compare(seed: u64) {
  (plan, memory) = generator.plan_and_memory(seed)
  match model.run(plan, memory) {
    some(expected) => expect model.record_of(arbiter.run(plan, memory)) == expected
    none => expect refusal(plan, memory) is some(:clash(_))
  }
}

test "it agrees with stepping through every slot" (seed: u64) { compare(seed) }

test "it agrees on the same 600 plans in every run" {
  batch = each(0..20)
  for seed in 30 * batch..30 * (batch + 1) { compare(u64(seed)) }
}

// Random plans seldom have a race on just one byte at the edge of what a line touches.
test "one access races with two blits, at every address and in every slot" {
  line_slots = each(1..10)
  gap = each(1, -7)
  memory = List.filled_by(24, address => u8(address))
  blit = Blit {
    from: :memory(Place { address: 4, gap }),
    to: Place { address: 16, gap },
    width: 3,
    rows: 2,
    manner: :polite(0),
  }

  empty = Plan { line_slots, lines: 27.ceil_div(line_slots) }
  for slot in 0..25 {
    for address in 0..memory.size {
      accesses: [Step; 2] = [:read(Read { address }), :write(Write { address, bytes: [99] })]
      for access in accesses {
        plan = Plan { ..empty, copier: [blit, blit], processor: [:wait_until(slot), access] }
        expect model.run(plan, memory) == model.record_of(arbiter.run(plan, memory))
      }
    }
  }
}

// Generated numbers reach the ends of their ranges. The jobs that fit the memory are run together.
test "a job with any numbers is either refused or run exactly" (
  blits: List<Blit>,
  steps: List<Step>,
) {
  empty = Plan { line_slots: 50, lines: 4 }
  memory = List.filled_by(300, address => u8(address % 251))
  plan = Plan {
    ..empty,
    copier: blits.filter(blit => refusal(Plan { ..empty, copier: [blit] }, memory) is none),
    processor: steps.filter(step => refusal(Plan { ..empty, processor: [step] }, memory) is none),
  }

  expect model.run(plan, memory) == model.record_of(arbiter.run(plan, memory))
}

test "a band or a sample with any numbers is either refused or run exactly" (
  first_line: Size,
  size: Size,
  address: Size,
  gap: Gap,
) {
  empty = Plan { line_slots: 5, lines: 20 }
  memory = List.filled_by(300, at => u8(at % 251))
  slots = Slots.of([1, 4])
  with_band = Plan { ..empty, video: [Band { first_line, lines: size, slots, address, gap }] }
  with_sample = Plan { ..empty, sound: [Sample { first_line, slots, address, size }] }
  for plan in [with_band, with_sample] {
    if refusal(plan, memory) is none {
      expect model.run(plan, memory) == model.record_of(arbiter.run(plan, memory))
    }
  }
}
