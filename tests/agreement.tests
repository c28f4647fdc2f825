// The package gives the same answers as the model, which steps through every slot.
import arbiter { Band, Blit, Colors, Gap, Place, Plan, Problem, Read, Sample, Slots, Step, Write }
import ../bench/game { Scene }
import ./generator
import ./helpers { expect_agreement, expect_refusal, numbered_memory, refusal }
import ./model

fn compare(seed: u64) {
  (plan, memory) = generator.plan_and_memory(seed)
  if refusal(plan, memory) is some(problem) {
    expect problem is :clash(_) and model.run(plan, memory) is none
  } else {
    expect_agreement(plan, memory)
  }
}

test "it agrees with stepping through every slot" (seed: u64) { compare(seed) }

test "it agrees on the same 600 plans in every run" {
  batch = each(0..20)
  for seed in 30 * batch..30 * (batch + 1) { compare(u64(seed)) }
}

test "it agrees on a longer plan that's like a game's" (seed: u64) {
  (plan, memory) = generator.game_and_memory(seed)
  expect_agreement(plan, memory)
}

test "it agrees on the same 120 games in every run" {
  (plan, memory) = generator.game_and_memory(u64(each(0..120)))
  expect_agreement(plan, memory)
}

test "it agrees on a game that's long enough to be shared among threads" {
  (plan, memory) = generator.long_game_and_memory(u64(each(0..3)), each(generator.Twist.all))
  expect_agreement(plan, memory)
}

fn compare_waits(seed: u64) {
  (plan, memory) = generator.plan_and_memory(seed)
  if model.first_clash(plan) is none { expect_agreement(generator.with_waits(plan, seed), memory) }
}

test "it agrees on a plan whose jobs wait" (seed: u64) { compare_waits(seed) }

test "it agrees on the same 2000 plans whose jobs wait in every run" {
  batch = each(0..40)
  for seed in 50 * batch..50 * (batch + 1) { compare_waits(u64(seed)) }
}

test "it agrees on 120 games whose jobs wait" {
  seed = u64(each(0..120))
  (plan, memory) = generator.game_and_memory(seed)
  expect_agreement(generator.with_waits(plan, seed), memory)
}

test "it agrees on a long game whose jobs wait" {
  seed = u64(each(0..4))
  (plan, memory) = generator.long_game_and_memory(seed, each(generator.Twist.all))
  expect_agreement(generator.with_waits(plan, seed), memory)
}

fn compare_loops(seed: u64) {
  (plain, memory) = generator.plan_and_memory(seed)
  plan = generator.with_loops(plain, seed)
  match model.first_clash(plan) {
    some(clash) => expect refusal(plan, memory) == :clash(clash)
    none => expect_agreement(generator.with_waits(plan, seed), memory)
  }
}

test "it agrees on a plan whose samples loop" (seed: u64) { compare_loops(seed) }

test "it agrees on the same 2000 plans whose samples loop in every run" {
  batch = each(0..40)
  for seed in 50 * batch..50 * (batch + 1) { compare_loops(u64(seed)) }
}

test "it agrees on 120 games whose samples loop" {
  seed = u64(each(0..120))
  (plan, memory) = generator.game_and_memory(seed)
  expect_agreement(generator.with_loops(plan, seed), memory)
}

// The copier writes below address 300, and the processor from there on.
test "it agrees on a long game that changes its waveforms" {
  var (plan, memory) = generator.long_game_and_memory(0, each(generator.Twist.all))
  plan.sound = [
    Sample { slots: Slots.of([0, 20]), address: 100, size: 7, loops: true },
    Sample { slots: Slots.of([1]), address: 290, size: each(10, 33), loops: true },
  ]
  expect_agreement(plan, memory)
}

test "a write races with a looping sample, at every address and in every slot" {
  (size, line_slots) = (each(1..6), each(3, 40))
  memory = numbered_memory(8)
  sample = Sample { slots: Slots.of([0, 2]), address: 1, size, loops: true }
  playing = Plan { line_slots, lines: 5, sound: [sample] }
  for slot in 0..5 * line_slots {
    for address in 0..memory.size {
      plan = Plan {
        ..playing,
        processor: [:wait_until(slot), :write(Write { address, bytes: [99] })],
      }

      expect_agreement(plan, memory)
    }
  }
}

test "a plan is refused just if a job would wait forever, and the first such job is named" {
  batch = each(0..20)
  for seed in 200 * batch..200 * (batch + 1) {
    plan = generator.tangled_plan(u64(seed))
    problem = model.endless_wait(plan)
    expect_refusal(plan, problem)
    if problem is none { expect_agreement(plan, [1, 2, 3, 4]) }
  }
}

test "it agrees on three frames of the benchmark's game" {
  (scene, colors) =
    each<(Scene, Colors)>((:hidden, 16), (:shown, 16), (:title, 16), (:shown, 2), (:shown, 256))
  expect_agreement(game.plan(scene, colors, 3), game.memory())
}

test "a refusal names the first job that clashes, and its first slot that was taken" (seed: u64) {
  crowded = generator.crowded_plan(seed)
  plan = each(crowded, generator.with_loops(crowded, seed))
  expect refusal(plan, List.filled(64, 0))
    == model.first_clash(plan).map(clash => Problem.clash(clash))
}

// Random plans seldom have a race on just one byte at the edge of what a line touches.
test "one access races with two blits, at every address and in every slot" {
  line_slots = each(1..10)
  gap = each(1, -7)
  memory = numbered_memory(24)
  blit = Blit {
    from: :memory(Place { address: 4, gap }),
    to: Place { address: 16, gap },
    width: 3,
    rows: 2,
    manner: :polite(0),
  }

  empty = Plan { line_slots, lines: 27.ceil_div(line_slots) }
  for slot in 0..25 {
    for address in 0..memory.size {
      accesses: [Step; 2] = [:read(Read { address }), :write(Write { address, bytes: [99] })]
      for access in accesses {
        plan = Plan { ..empty, copier: [blit, blit], processor: [:wait_until(slot), access] }
        expect_agreement(plan, memory)
      }
    }
  }
}

// Generated numbers reach the ends of their ranges. The jobs that fit the memory are run together.
test "a job with any numbers is either refused or run exactly" (
  blits: List<Blit>,
  steps: List<Step>,
  seed: u64,
) {
  empty = Plan { line_slots: 50, lines: 4 }
  memory = numbered_memory(300)
  plan = Plan {
    ..empty,
    copier: blits
      .map(blit => Blit { ..blit, after_step: none })
      .filter(blit => refusal(Plan { ..empty, copier: [blit] }, memory) is none),
    processor: steps.filter(step => refusal(Plan { ..empty, processor: [step] }, memory) is none),
  }

  expect_agreement(plan, memory)
  expect_agreement(generator.with_waits(plan, seed), memory)
}

test "a band or a sample with any numbers is either refused or run exactly" (
  first_line: Size,
  size: Size,
  address: Size,
  gap: Gap,
) {
  empty = Plan { line_slots: 5, lines: 20 }
  memory = numbered_memory(300)
  slots = Slots.of([1, 4])
  with_band = Plan { ..empty, video: [Band { first_line, lines: size, slots, address, gap }] }
  with_sample = Plan { ..empty, sound: [Sample { first_line, slots, address, size }] }
  with_loop = Plan { ..empty, sound: [Sample { first_line, slots, address, size, loops: true }] }
  for plan in [with_band, with_sample, with_loop] {
    if refusal(plan, memory) is none { expect_agreement(plan, memory) }
  }
}
