import arbiter { Band, Plan, Problem, Read, Slots, Step }

// Returns the plan's chart, with a text for each line.
pub fn drawn(plan: Plan) -> List<Text> {
  chart = arbiter.deal(plan).chart
  List.filled_by(chart.lines, line => chart.line_text(line))
}

pub fn band(first_line: Size, lines: Size, slots: [Size], address: Size = 0) -> Band {
  Band { first_line, lines, slots: Slots.of(slots), address }
}

pub fn reads(size: Size, pause: Size = 0) -> Step { :read(Read { address: 0, size, pause }) }

pub fn refusal(plan: Plan, memory: [u8]) -> Problem? {
  _ = arbiter.run(plan, copy memory) catch problem { return problem }
  none
}
