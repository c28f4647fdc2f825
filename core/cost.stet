// Shows what each extra color costs a game.
import unicode
import ./mode { Colors }
import ./pieces
import ./plan { Plan, Problem, Step, prefetch_distance }
import ./script { Script }
import ./setup { Setup, with_lengths_checked }
import ./sharing { Share }
import ./threads

pub data Cost {
  colors: Colors,
  video_slots: Size,

  // The slots that video and sound leave for the copier and the processor.
  slots_left: Size,
  processor_waits: Size,

  // When the last blit and the last step were both done, or none if the run ended first.
  done_at: Size?,

  // How many flips were done. The first that wasn't is overdue if it was due by the run's end.
  pictures: Size = 0,

  // These two are of the pictures and any overdue flip. If that flip wasn't reached, the least
  // slack can't be known, and is none.
  late: Size = 0,
  least_slack: Int? = none,

  // The pictures for every 100 frames that had ended by the last one, or by the run's end if a flip
  // is overdue. It's rounded down.
  speed: Size? = none,
}

pub fn measure(colors: Colors, take plan: Plan) -> Cost fails Problem {
  // Freeing the steps takes as long as dealing them, so the two are done side by side.
  script = with_lengths_checked(plan, () => Script.of(plan.processor))
  var steps = plan.processor.take()
  (_, cost) = threads.both(
    steps.size,
    () => discard(edit steps),
    () => cost_of(colors, Setup.new(plan, script)),
  )

  cost
}

// A cost needs only totals, so no record is kept of the slots or of when each step was done.
fn cost_of(colors: Colors, setup: Setup) -> Cost {
  reserved = setup.reserved
  var done = List<Size>()
  share = sharing.deal_at_once(reserved, pieces.uncut(setup), edit done, keeps_record: false)
  var cost = Cost {
    colors,
    video_slots: reserved.count_before(:video, reserved.size),
    slots_left: reserved.count_before(:free, reserved.size),
    processor_waits: share.processor_waits,
    done_at: share.done_at,
  }

  cost.count_pictures(share, setup.script, reserved.size)
  cost
}

// Fills in `pictures`, `late`, `least_slack` and `speed`.
fn Cost.count_pictures(edit self, share: Share, script: Script, run_end: Size) {
  flips = share.flips
  frame = flips.frame else return
  @pictures = flips.slack.size
  @late = flips.slack.count(slack => slack < 0)
  @least_slack = flips.slack.min()

  next_due = flips.last + frame
  if next_due <= run_end and script.next_flip(share.steps_finished) is some(overdue_step) {
    // An overdue flip is no picture, but a frozen game would look fast if it didn't count.
    @late += 1
    @speed = 100 * @pictures / (run_end / frame)
    was_reached = overdue_step == share.steps_finished
    @least_slack = if was_reached {
      slack = next_due - share.steps_finished_at
      min(slack, @least_slack else slack)
    } else {
      none
    }
  } else if @pictures > 0 {
    @speed = 100 * @pictures / (flips.last / frame)
  }
}

// Returns true if it has a picture or an overdue flip. Nothing else can be late, so a cost that has
// no picture has an overdue flip just if `late` isn't 0.
fn Cost.has_flip_to_show(self) -> Bool { @pictures > 0 or @late > 0 }

// Frees the steps. Dropping the list would do that too, but would wait for memory at each one.
fn discard(edit steps: List<Step>) {
  while not steps.is_empty() {
    steps.prefetch(steps.size - prefetch_distance)
    steps.pop()
  }
}

pub fn as_table(costs: [Cost]) -> Text {
  var rows: List<List<Text>> = [
    ["colors", "video slots", "slots left", "waits", "done at", "delay"],
  ]
  for index, cost in costs {
    rows.push([
      "{cost.colors}",
      "{cost.video_slots}",
      "{cost.slots_left}",
      "{cost.processor_waits}",
      if cost.done_at is some(slot) { "{slot}" } else { "too late" },
      if index > 0 { delay_text(costs[index - 1], cost) } else { "-" },
    ])
  }

  if costs.any(cost => cost.has_flip_to_show()) {
    rows[0].append(["pictures", "late", "least slack", "speed"])
    for index, cost in costs { rows[index + 1].append(picture_cells(cost)) }
  }

  unicode.format_table(rows, List.filled(rows[0].size, unicode.Align.right))
}

fn picture_cells(cost: Cost) -> List<Text> {
  [
    "{cost.pictures}",
    "{cost.late}",
    if cost.least_slack is some(slots) { "{slots}" } else { "-" },
    if cost.speed is some(percent) { "{percent}%" } else { "-" },
  ]
}

fn delay_text(before: Cost, after: Cost) -> Text {
  (some(earlier), some(later)) = (before.done_at, after.done_at) else return "-"
  if later > earlier { "+{later - earlier}" } else { "{later - earlier}" }
}
