import arbiter
import ./generator
import ./helpers { refusal }
import ./model

fn compare(seed: u64) {
  (plan, memory) = generator.plan_and_memory(seed)
  match model.run(plan, memory) {
    some(expected) => expect model.record_of(arbiter.run(plan, memory)) == expected
    none => expect refusal(plan, memory) is some(:clash(_))
  }
}

test "it agrees with stepping through every slot" (seed: u64) { compare(seed) }

test "it agrees on the same 600 plans in every run" {
  batch = each(0..20)
  for seed in 30 * batch..30 * (batch + 1) { compare(u64(seed)) }
}
