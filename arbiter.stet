// A cycle-exact arbiter that divides one memory among video, sound, a copier and a processor.

pub module

import ./access/machine
import ./core/chart
import ./core/cost
import ./core/mode
import ./core/plan
import ./core/promises
import ./core/rules
import ./core/schedule
import ./core/slots

pub type Gap = plan.Gap

pub type LineSlots = plan.LineSlots

// What goes in.
pub type Plan = plan.Plan
pub type Band = plan.Band
pub type Mode = mode.Mode
pub type Colors = mode.Colors
pub type Sample = plan.Sample
pub type Blit = plan.Blit
pub type Source = plan.Source
pub type Place = plan.Place
pub type Manner = plan.Manner
pub type Step = plan.Step
pub type Read = plan.Read
pub type Write = plan.Write
pub type Slots = slots.Slots

// What comes out.
pub type Outcome = machine.Outcome
pub type Schedule = schedule.Schedule
pub type Chart = chart.Chart
pub type Unit = chart.Unit
pub type Cost = cost.Cost

// Why a plan is refused.
pub type Problem = plan.Problem
pub type Job = plan.Job
pub type Clash = plan.Clash

// Decides which unit gets each slot, without touching any memory.
pub fn deal(plan: Plan) -> Schedule fails Problem {
  claim if succeeds { promises.serves_each_slot_once(result.chart, plan) }
  claim if succeeds { promises.keeps_reservations(result.chart, plan) }
  claim if succeeds { promises.shares_by_the_rules(result.chart, plan) }
  claim if succeeds {
    rules.has_no_deadlock(plan.copier, plan.processor, plan.frame_lines)
  }

  claim if plan.line_slots > 65_536 { fails :line_too_long | :run_too_long }

  dealt = schedule.deal(plan)
  proof promises.are_kept(dealt.chart, plan)
  dealt
}

// Deals out the slots, and makes each read and write of `memory` in its slot.
pub fn run(plan: Plan, take memory: List<u8>) -> Outcome fails Problem {
  claim if succeeds { promises.serves_each_slot_once(result.schedule.chart, plan) }
  claim if succeeds { promises.keeps_reservations(result.schedule.chart, plan) }
  claim if succeeds { promises.shares_by_the_rules(result.schedule.chart, plan) }
  claim if succeeds { machine.reads_in_order(result, plan, memory) }
  claim if succeeds {
    rules.has_no_deadlock(plan.copier, plan.processor, plan.frame_lines)
  }

  claim if plan.line_slots > 65_536 { fails :line_too_long | :run_too_long }

  outcome = machine.run(plan, memory)
  proof promises.are_kept(outcome.schedule.chart, plan)
  outcome
}

// Deals the plan that `plan_for` makes for each number of colors, and measures what the game gets.
pub fn color_costs(color_counts: [Colors], plan_for: fn(Colors) -> Plan fails Problem) -> List<Cost>
    fails Problem {
  var costs = List<Cost>()
  for colors in color_counts { costs.push(cost.measure(colors, plan_for(colors))) }
  costs
}

// Lays costs out as a table. A row's delay is how many slots later it's done than the row above.
pub fn cost_table(costs: [Cost]) -> Text { cost.as_table(costs) }
