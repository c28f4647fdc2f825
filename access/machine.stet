// Carries out the accesses of a dealt chart, in the order of their slots.
import ../core/chart { Chart }
import ../core/fetch
import ../core/plan { Plan }
import ../core/schedule { Schedule }
import ./bounds
import ./copier { Copier }
import ./footprint { Footprint }
import ./program { Program }
import ./streams { Streams }

// Comparing this many pairs of spans takes about as long as stepping through one slot.
const pairs_per_slot = 8

pub data Outcome {
  memory: List<u8>,

  // The bytes that each band and each sample fetched, and all those that the processor read.
  video: List<List<u8>>,
  sound: List<List<u8>>,
  processor: List<u8>,

  schedule: Schedule,
}

type Machine { memory: List<u8>, streams: Streams, copier: Copier, program: Program }

pub fn run(plan: Plan, take memory: List<u8>) -> Outcome {
  bounds.check(plan, memory.size)
  dealt = schedule.deal(plan)
  fetches = fetch.fetches_of(plan)
  var machine = Machine {
    memory,
    streams: Streams.new(fetches),
    copier: Copier.new(plan.copier),
    program: Program.new(plan.processor),
  }

  machine.perform(dealt.chart)
  Outcome {
    video: machine.streams.take_bytes(:video),
    sound: machine.streams.take_bytes(:sound),
    processor: machine.program.take_bytes(),
    memory: take machine.memory,
    schedule: dealt,
  }
}

// Idle lines are skipped. If no unit writes what another touches in a line, their order can't
// matter, so each makes all of its accesses there at once.
fn Machine.perform(edit self, chart: Chart) {
  var footprint = Footprint.new(), end: Size = 0
  while chart.next_busy(end) is some(busy) {
    line = busy / chart.line_slots
    end = (line + 1) * chart.line_slots
    copier_slots = chart.count(:copier, busy, end)
    processor_slots = chart.count(:processor, busy, end)
    @streams.start_line(line)

    footprint.clear()
    @streams.add_footprint(edit footprint)
    @copier.add_footprint(edit footprint, copier_slots)
    @program.add_footprint(edit footprint, processor_slots)
    if footprint.pairs() > pairs_per_slot * chart.line_slots or footprint.has_race() {
      @step_through(chart, line)
    } else {
      @streams.read_line(@memory)
      @copier.advance(edit @memory, copier_slots)
      @program.advance(edit @memory, processor_slots)
    }
  }
}

fn Machine.step_through(edit self, chart: Chart, line: Size) {
  for slot in 0..chart.line_slots {
    unit = chart.owner(line * chart.line_slots + slot) else continue
    match unit {
      :video | :sound => @streams.read_slot(@memory, slot)
      :copier => @copier.advance(edit @memory, 1)
      :processor => @program.advance(edit @memory, 1)
    }
  }
}
