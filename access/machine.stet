// Carries out the accesses of a dealt chart, in the order of their slots.
import ../core/chart { Chart }
import ../core/fetch
import ../core/plan { Plan }
import ../core/schedule { Schedule }
import ./bounds
import ./copier { Copier }
import ./program { Program }
import ./streams { Streams }

pub data Outcome {
  memory: List<u8>,

  // The bytes that each band and each sample fetched, and all those that the processor read.
  video: List<List<u8>>,
  sound: List<List<u8>>,
  processor: List<u8>,

  schedule: Schedule,
}

type Machine { memory: List<u8>, streams: Streams, copier: Copier, program: Program }

pub fn run(plan: Plan, take memory: List<u8>) -> Outcome {
  bounds.check(plan, memory.size)
  dealt = schedule.deal(plan)
  fetches = fetch.fetches_of(plan)
  var machine = Machine {
    memory,
    streams: Streams.new(fetches),
    copier: Copier.new(plan.copier),
    program: Program.new(plan.processor),
  }

  for line in 0..plan.lines {
    machine.streams.start_line(line)
    machine.step_through(dealt.chart, line)
  }

  Outcome {
    video: machine.streams.take_bytes(:video),
    sound: machine.streams.take_bytes(:sound),
    processor: machine.program.take_bytes(),
    memory: take machine.memory,
    schedule: dealt,
  }
}

fn Machine.step_through(edit self, chart: Chart, line: Size) {
  for slot in 0..chart.line_slots {
    unit = chart.owner(line * chart.line_slots + slot) else continue
    match unit {
      :video | :sound => @streams.read_slot(@memory, slot)
      :copier => @copier.advance(edit @memory, 1)
      :processor => @program.advance(edit @memory, 1)
    }
  }
}
