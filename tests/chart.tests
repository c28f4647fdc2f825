import arbiter { Unit }
import ./generator
import ./helpers { drawn }

test "the chart's counts and searches agree with its drawing" (seed: u64) {
  (plan, _) = generator.plan_and_memory(seed)
  chart = arbiter.deal(plan).chart catch _ { return }
  drawing = drawn(plan).join("")
  for start in 0..=chart.size() by 37 {
    end = min(start + start * 7 % 300, chart.size())
    for unit in Unit.all {
      expect chart.count(unit, start, end) == drawing[start..end].count(unit.symbol)
    }

    busy = drawing.bytes[start..].find_where(letter => letter != '.')
    expect chart.next_busy(start) == busy.map(offset => start + offset)
  }

  for unit in Unit.all { expect chart.total(unit) == drawing.count(unit.symbol) }
  for slot, letter in drawing.bytes { expect (chart.owner(slot)?.symbol else ".")[0] == letter }
}
