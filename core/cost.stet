// Shows what each extra color costs a game.
import unicode
import ./flips { Overdue }
import ./mode { Colors }
import ./plan { Plan, Problem, Step, prefetch_distance }
import ./schedule
import ./script { Script }
import ./setup { with_lengths_checked }
import ./threads

pub data Cost {
  colors: Colors,
  video_slots: Size,

  // The slots that video and sound leave for the copier and the processor.
  slots_left: Size,
  processor_waits: Size,

  // When the last blit and the last step were both done, or none if the run ended first.
  done_at: Size?,

  // How many flips were done. The first that wasn't is overdue if it was due by the run's end.
  pictures: Size = 0,

  // These two are of the pictures and any overdue flip. If that flip wasn't reached, the least
  // slack can't be known, and is none.
  late: Size = 0,
  least_slack: Int? = none,

  // The pictures for every 100 frames that had ended by the last one, or by the run's end if a flip
  // is overdue. It's rounded down.
  speed: Size? = none,
}

pub fn measure(colors: Colors, take plan: Plan) -> Cost fails Problem {
  // Freeing the steps takes as long as dealing them, so the two are done side by side.
  script = with_lengths_checked(plan, () => Script.of(plan.processor))
  var steps = plan.processor.take()
  (_, totals) =
    threads.both(steps.size, () => discard(edit steps), () => schedule.totals(plan, script))
  (slack, overdue) = (totals.flips.slack[..], totals.overdue)
  Cost {
    colors,
    video_slots: totals.video_slots,
    slots_left: totals.free_slots,
    processor_waits: totals.processor_waits,
    done_at: totals.done_at,
    pictures: slack.size,
    late: slack.count(slots => slots < 0) + Int(overdue is not none),
    least_slack: least_slack(slack, overdue),
    speed: totals.flips.speed(overdue),
  }
}

fn least_slack(slack: [Int], overdue: Overdue?) -> Int? {
  flip = overdue else return slack.min()
  slots = try flip.slack
  min(slots, slack.min() else slots)
}

// Frees the steps. Dropping the list would do that too, but would wait for memory at each one.
fn discard(edit steps: List<Step>) {
  while not steps.is_empty() {
    steps.prefetch(steps.size - prefetch_distance)
    steps.pop()
  }
}

pub fn as_table(costs: [Cost]) -> Text {
  var rows: List<List<Text>> = [
    ["colors", "video slots", "slots left", "waits", "done at", "delay"],
  ]
  for index, cost in costs {
    rows.push([
      "{cost.colors}",
      "{cost.video_slots}",
      "{cost.slots_left}",
      "{cost.processor_waits}",
      if cost.done_at is some(slot) { "{slot}" } else { "too late" },
      if index > 0 { delay_text(costs[index - 1], cost) } else { "-" },
    ])
  }

  if costs.any(cost => cost.pictures > 0 or cost.late > 0) {
    rows[0].append(["pictures", "late", "least slack", "speed"])
    for index, cost in costs { rows[index + 1].append(picture_cells(cost)) }
  }

  unicode.format_table(rows, List.filled(rows[0].size, unicode.Align.right))
}

fn picture_cells(cost: Cost) -> List<Text> {
  [
    "{cost.pictures}",
    "{cost.late}",
    if cost.least_slack is some(slots) { "{slots}" } else { "-" },
    if cost.speed is some(percent) { "{percent}%" } else { "-" },
  ]
}

fn delay_text(before: Cost, after: Cost) -> Text {
  (some(earlier), some(later)) = (before.done_at, after.done_at) else return "-"
  if later > earlier { "+{later - earlier}" } else { "{later - earlier}" }
}
