// Shows what each extra color costs a game.
import unicode
import ./mode { Colors }
import ./plan { Plan, Problem }
import ./schedule

pub data Cost {
  colors: Colors,
  video_slots: Size,

  // The slots that video and sound leave for the copier and the processor.
  slots_left: Size,
  processor_waits: Size,

  // When the last blit and the last step were both done, or none if the run ended first.
  done_at: Size?,
}

pub fn measure(colors: Colors, plan: Plan) -> Cost fails Problem {
  dealt = schedule.deal(plan)
  video_slots = dealt.chart.total(:video)
  is_done =
    dealt.blits_done.size == plan.copier.size and dealt.steps_done.size == plan.processor.size
  last_done = max(dealt.blits_done.last() else 0, dealt.steps_done.last() else 0)
  Cost {
    colors,
    video_slots,
    slots_left: dealt.chart.size() - video_slots - dealt.chart.total(:sound),
    processor_waits: dealt.processor_waits,
    done_at: if is_done { last_done } else { none },
  }
}

pub fn as_table(costs: [Cost]) -> Text {
  var rows: List<List<Text>> = [
    ["colors", "video slots", "slots left", "waits", "done at", "delay"],
  ]
  for index, cost in costs {
    rows.push([
      "{cost.colors}",
      "{cost.video_slots}",
      "{cost.slots_left}",
      "{cost.processor_waits}",
      if cost.done_at is some(slot) { "{slot}" } else { "too late" },
      if index > 0 { delay_text(costs[index - 1], cost) } else { "-" },
    ])
  }

  unicode.format_table(rows, [unicode.Align.right; 6])
}

fn delay_text(before: Cost, after: Cost) -> Text {
  (some(earlier), some(later)) = (before.done_at, after.done_at) else return "-"
  if later > earlier { "+{later - earlier}" } else { "{later - earlier}" }
}
