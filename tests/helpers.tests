// The helpers that several files of tests share.
import arbiter { Band, Blit, Cost, Outcome, Place, Plan, Problem, Read, Schedule, Slots, Step }
import tasks
import ./generator
import ./model

// A test measures CPU time in steps, so these limits are the same on every machine.
const small_cost = tasks.Limits { cpu: :total(100ms), memory: 8 << 20 }

// Returns the plan's chart, with a text for each line.
pub fn drawn(plan: Plan) -> List<Text> {
  chart = arbiter.deal(plan).chart
  List.filled_by(chart.lines, line => chart.line_text(line))
}

pub fn cost_of(plan: Plan) -> Cost { arbiter.color_costs([2], _ => plan)[0] }

pub fn band(first_line: Size, lines: Size, slots: [Size], address: Size = 0) -> Band {
  Band { first_line, lines, slots: Slots.of(slots), address }
}

pub fn reads(size: Size, pause: Size = 0) -> Step { :read(Read { address: 0, size, pause }) }

pub fn fill(width: Size, after_step: Size? = none) -> Blit {
  Blit { from: :fill(7), to: Place { address: 0 }, width, after_step }
}

// Each byte holds its own address, as far as 250. The period is a prime, so rows seldom look alike.
pub fn numbered_memory(size: Size) -> List<u8> {
  List.filled_by(size, address => u8(address % 251))
}

// Returns a random plan, without its samples and bands if they clash, and a memory that it fits.
pub fn any_plan(seed: u64) -> (Plan, List<u8>) {
  (plan, memory) = generator.plan_and_memory(seed)
  (if refusal(plan, memory) is none { plan } else { Plan { ..plan, video: [], sound: [] } }, memory)
}

// Expects the plan's outcome and its cost to be the model's.
pub fn expect_agreement(plan: Plan, memory: [u8]) {
  expected = model.run(plan, copy memory) else panic("the plan has no clash")
  expect model.record_of(arbiter.run(plan, copy memory)) == expected
  expect arbiter.color_costs([2], _ => plan) == [model.cost_of(2, plan, expected)]
}

// These two stop the test if the call takes much time or memory.
pub fn deal_cheaply(plan: Plan) -> Schedule {
  tasks.isolated(limits: small_cost, () => arbiter.deal(plan))
}

pub fn run_cheaply(plan: Plan, memory: [u8]) -> Outcome {
  tasks.isolated(limits: small_cost, () => arbiter.run(plan, copy memory))
}

pub fn problem_of<T>(call: fn() -> T fails Problem) -> Problem? {
  _ = call() catch problem { return problem }
  none
}

// Returns why `run` refuses the plan, if it does.
pub fn refusal(plan: Plan, memory: [u8]) -> Problem? {
  problem_of(() => arbiter.run(plan, copy memory))
}

// Expects all three calls to refuse the plan for this reason, or to accept it if that's none.
pub fn expect_refusal(plan: Plan, problem: Problem?, memory_size: Size = 64) {
  expect problem_of(() => arbiter.deal(plan)) == problem
  expect refusal(plan, numbered_memory(memory_size)) == problem
  expect problem_of(() => cost_of(plan)) == problem
}
