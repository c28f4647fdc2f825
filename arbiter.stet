// A cycle-exact arbiter that divides one memory among video, sound, a copier and a processor.

pub module

import ./access/machine
import ./core/chart
import ./core/plan
import ./core/schedule
import ./core/slots

pub type Gap = plan.Gap

pub type LineSlots = plan.LineSlots

// What goes in.
pub type Plan = plan.Plan
pub type Band = plan.Band
pub type Sample = plan.Sample
pub type Blit = plan.Blit
pub type Source = plan.Source
pub type Place = plan.Place
pub type Manner = plan.Manner
pub type Step = plan.Step
pub type Read = plan.Read
pub type Write = plan.Write
pub type Slots = slots.Slots

// What comes out.
pub type Outcome = machine.Outcome
pub type Schedule = schedule.Schedule
pub type Chart = chart.Chart
pub type Unit = chart.Unit

// Why a plan is refused.
pub type Problem = plan.Problem
pub type Job = plan.Job
pub type Clash = plan.Clash

// Decides which unit gets each slot, without touching any memory.
pub fn deal(plan: Plan) -> Schedule fails Problem { schedule.deal(plan) }

// Deals out the slots, and makes each read and write of `memory` in its slot.
pub fn run(plan: Plan, take memory: List<u8>) -> Outcome fails Problem { machine.run(plan, memory) }
