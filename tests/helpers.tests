import arbiter { Band, Blit, Outcome, Place, Plan, Problem, Read, Schedule, Slots, Step }
import tasks

// A test measures CPU time in steps, so these limits are the same on every machine.
const small_cost = tasks.Limits { cpu: :total(100ms), memory: 8 << 20 }

// Returns the plan's chart, with a text for each line.
pub fn drawn(plan: Plan) -> List<Text> {
  chart = arbiter.deal(plan).chart
  List.filled_by(chart.lines, line => chart.line_text(line))
}

pub fn band(first_line: Size, lines: Size, slots: [Size], address: Size = 0) -> Band {
  Band { first_line, lines, slots: Slots.of(slots), address }
}

pub fn reads(size: Size, pause: Size = 0) -> Step { :read(Read { address: 0, size, pause }) }

pub fn fill(width: Size, after_step: Size? = none) -> Blit {
  Blit { from: :fill(7), to: Place { address: 0 }, width, after_step }
}

// These two stop the test if the call takes much time or memory.
pub fn deal_cheaply(plan: Plan) -> Schedule {
  tasks.isolated(limits: small_cost, () => arbiter.deal(plan))
}

pub fn run_cheaply(plan: Plan, memory: [u8]) -> Outcome {
  tasks.isolated(limits: small_cost, () => arbiter.run(plan, copy memory))
}

pub fn refusal(plan: Plan, memory: [u8]) -> Problem? {
  _ = arbiter.run(plan, copy memory) catch problem { return problem }
  none
}

// Returns why a plan can't be dealt, run in 64 bytes, and priced.
pub fn refusals(plan: Plan) -> [Problem?; 3] {
  var problems = [none, refusal(plan, [0; 64]), none]
  _ = arbiter.deal(plan) catch problem { problems[0] = problem }
  _ = arbiter.color_costs([2], _ => plan) catch problem { problems[2] = problem }
  problems
}
