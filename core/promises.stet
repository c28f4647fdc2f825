// What a caller is promised about a plan's chart. `Chart.owner` and `Chart.count` are proved to
// agree with `Chart.gives`.
import ./chart { Chart, Unit }
import ./plan { Job, Plan }
import ./rules { Run }

// No two units have the same slot, and nor do two bands or samples.
pub spec fn serves_each_slot_once(dealt: Chart, plan: Plan) -> Bool {
  (every slot in 0..dealt.slots() {
    every unit: Unit {
      every other: Unit {
        unit == other or not (dealt.gives(unit, slot) and dealt.gives(other, slot))
      }
    }
  }) and every line in 0..plan.lines { plan.reserves_once(line) }
}

// Video and sound have every slot of the run that they asked for, and no other.
pub spec fn keeps_reservations(dealt: Chart, plan: Plan) -> Bool {
  dealt.slots() == plan.lines * plan.line_slots and every slot in 0..dealt.slots() {
    (line, position) = (slot / plan.line_slots, slot % plan.line_slots)
    dealt.gives(:video, slot) == (any band in plan.video { band.reserves(line, position) })
      and dealt.gives(:sound, slot)
        == (any sample in plan.sound { sample.reserves(line, position) })
  }
}

// Each slot goes where it would if the run were stepped through a slot at a time.
pub spec fn shares_by_the_rules(dealt: Chart, plan: Plan) -> Bool {
  every slot in 0..plan.lines * plan.line_slots {
    every unit: Unit {
      dealt.gives(unit, slot) == (Run.of(plan).owner(slot) == unit)
    }
  }
}

pub proof fn are_kept(dealt: Chart, plan: Plan) {
  require chart.shows(dealt, Run.of(plan)), every line in 0..plan.lines { plan.reserves_once(line) }
  claim serves_each_slot_once(dealt, plan)
    and keeps_reservations(dealt, plan)
    and shares_by_the_rules(dealt, plan)

  prove every slot in 0..dealt.slots() {
    (line, position) = (slot / plan.line_slots, slot % plan.line_slots)
    every band in plan.video {
      every sample in plan.sound {
        not (band.reserves(line, position) and sample.reserves(line, position))
      }
    }
  } by {
    reserves_apart(plan, slot / plan.line_slots, slot % plan.line_slots)
  }
}

proof fn reserves_apart(plan: Plan, line: Int, position: Size) {
  require plan.reserves_once(line)
  claim every index, band in plan.video {
    every other, sample in plan.sound {
      not (band.reserves(line, position) and sample.reserves(line, position))
    }
  } by {
    prove plan.reserves(Job { unit: :video, index }, line, position)
      == band.reserves(line, position)
    prove plan.reserves(Job { unit: :sound, index: other }, line, position)
      == sample.reserves(line, position)
  }
}
