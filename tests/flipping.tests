import arbiter { Band, Colors, Job, Mode, Place, Plan, Problem, Step }
import ./helpers { band, cost_of, drawn, expect_refusal, fill, reads, refusal }

// A frame has 8 slots. The pictures are early, just in time, late, and ready at once.
const four_pictures = Plan {
  line_slots: 4,
  lines: 10,
  frame_lines: 2,
  processor: [:work(5), :flip, :work(8), :flip, :work(9), :flip, :flip],
}

test "a flip rests until a frame ends, and each picture has its slack" {
  schedule = arbiter.deal(four_pictures)
  expect schedule.steps_done == [5, 8, 16, 16, 25, 32, 40]
  expect schedule.slack == [3, 0, -1, 8] and schedule.processor_waits == 0
  expect arbiter.deal(Plan { ..four_pictures, lines: 9 }).slack == [3, 0, -1]
}

fn picture_costs(plan: Plan) -> (Size, Size, Int?, Size?) {
  cost = cost_of(plan)
  (cost.pictures, cost.late, cost.least_slack, cost.speed)
}

test "a cost counts the pictures and the late ones, and has the least slack and the speed" {
  expect picture_costs(four_pictures) == (4, 1, -1, 80)
  expect picture_costs(Plan { ..four_pictures, lines: 9 }) == (3, 1, -1, 75)
  expect picture_costs(Plan { ..four_pictures, lines: 99 }) == (4, 1, -1, 80)
  expect picture_costs(Plan { ..four_pictures, frame_lines: 1 << 56 }) == (0, 0, none, none)
}

test "more colors make a game drop frames" {
  costs = arbiter.color_costs([2, 8, 16, 256], colors => Plan {
    line_slots: 8,
    lines: 6,
    frame_lines: 1,
    video: [Band { first_line: 0, lines: 6, slots: Mode { colors, width: 8 }.slots(), address: 0 }],
    copier: [fill(4, after_step: 0), fill(5, after_step: 3)],
    processor: [reads(1), :wait_blit(0), :flip, reads(1), :wait_blit(1), :flip],
  })

  expect arbiter.cost_table(costs).lines() == [
    "colors  video slots  slots left  waits   done at  delay  pictures  late  least slack  speed",
    "     2            6          42      2        16      -         2     0            1   100%",
    "     8           18          30      2        24     +8         2     1           -2    66%",
    "    16           24          24      2        32     +8         2     2           -4    50%",
    "   256           48           0     48  too late      -         0     1            -     0%",
  ]
}

fn freezing_game(colors: Colors) -> Plan {
  Plan {
    line_slots: 8,
    lines: 3,
    frame_lines: 1,
    video: [Band { first_line: 0, lines: 3, slots: Mode { colors, width: 8 }.slots(), address: 0 }],
    processor: [reads(1), :flip, reads(7), :flip],
  }
}

test "a game that freezes is priced below one that drops a frame" {
  expect arbiter.cost_table(arbiter.color_costs([2, 16, 32, 256], freezing_game)).lines() == [
    "colors  video slots  slots left  waits   done at  delay  pictures  late  least slack  speed",
    "     2            3          21      2        16      -         2     0            0   100%",
    "    16           12          12      8        24     +8         2     1           -6    66%",
    "    32           15           9     12  too late      -         1     1            -    33%",
    "   256           24           0     24  too late      -         0     1            -     0%",
  ]
  expect arbiter.deal(freezing_game(32)).slack == [5]
}

test "an overdue flip is enough for the table to have all ten columns" {
  expect arbiter.cost_table(arbiter.color_costs([256], freezing_game)).lines() == [
    "colors  video slots  slots left  waits   done at  delay  pictures  late  least slack  speed",
    "   256           24           0     24  too late      -         0     1            -     0%",
  ]
}

fn slow_second_picture(lines: Size, work: Size) -> (Size, Size, Int?, Size?) {
  processor: List<Step> = [:work(5), :flip, :work(work), :flip, :flip]
  picture_costs(Plan { ..four_pictures, lines, processor })
}

test slow_second_picture {
  1, 10 => (0, 0, none, none)
  3, 10 => (1, 0, 3, 100)
  4, 10 => (1, 1, none, 50)
  5, 10 => (1, 1, -2, 50)
  6, 10 => (2, 1, -2, 66)
  5, 12 => (1, 1, -4, 50)
  5, 13 => (1, 1, none, 50)
}

test "work that outlasts the run is late only if a flip is left, and then just once" {
  var plan = Plan { ..four_pictures, processor: [:work(5), :flip, :work(100)] }
  expect picture_costs(plan) == (1, 0, 3, 100)
  plan.processor.append([:flip, :flip])
  expect picture_costs(plan) == (1, 1, none, 20)
}

test "a run of no lines finishes the jobs that need no slots, and has no flip due" {
  has_flip = each(false, true)
  var plan = Plan {
    line_slots: 4,
    lines: 0,
    frame_lines: 1,
    copier: [fill(0, after_step: 0)],
    processor: [:work(0), :wait_blit(0)],
  }

  if has_flip { plan.processor.push(:flip) }
  (schedule, cost) = (arbiter.deal(plan), cost_of(plan))
  expect schedule.blits_done == [0] and schedule.steps_done == [0, 0]
  expect schedule.chart.next_busy(0) is none
  expect cost.done_at == if has_flip { none } else { some(0) }
  expect arbiter.cost_table([cost]).lines()[0].ends_with("delay")
}

test "an overdue flip has a slack if it's reached at the run's very end" {
  var plan = Plan {
    line_slots: 4,
    lines: 3,
    frame_lines: 2,
    copier: [fill(12)],
    processor: [:wait_blit(0), :work(0), :flip],
  }

  expect arbiter.deal(plan).blits_done == [12] and arbiter.deal(plan).steps_done == [12, 12]
  expect picture_costs(plan) == (0, 1, -4, 0)
  plan.copier = [fill(13)]
  expect arbiter.deal(plan).blits_done == [] and arbiter.deal(plan).steps_done == []
  expect picture_costs(plan) == (0, 1, none, 0)
}

// Whether the run came to a time when a flip was due, and that flip wasn't done.
fn misses_a_due_time(plan: Plan) -> Bool {
  steps_done = arbiter.deal(plan).steps_done
  var due = 0
  for index, step in plan.processor {
    if step is not :flip { continue }
    due += plan.frame_lines * plan.line_slots
    if due <= plan.lines * plan.line_slots and steps_done.get(index) != due { return true }
  }

  false
}

test "wherever a run ends, a game looks on time just if it missed no due time" (
  work: List<u8>,
  uses_memory: Bool,
) {
  var plan = Plan { line_slots: 4, lines: 0, frame_lines: each(1, 3) }
  for slots in work {
    step: Step = if uses_memory { reads(slots % 20) } else { :work(slots % 20) }
    plan.processor.append([step, :flip])
  }

  for lines in 0..20 {
    plan.lines = lines
    cost = cost_of(plan)
    has_missed = misses_a_due_time(plan)
    expect (cost.late > 0) == has_missed
    expect (cost.speed is some(percent) and percent < 100) == has_missed
    if cost.least_slack is some(slots) { expect (slots < 0) == has_missed }
  }
}

test "a frame may outlast the run" {
  schedule =
    arbiter.deal(Plan { ..four_pictures, line_slots: each(4, 65_536), frame_lines: 1 << 56 })
  expect schedule.steps_done == [5] and schedule.slack == []
}

test "a frame may be as long as the longest run" {
  plan = Plan { line_slots: 1, lines: 1 << 56, frame_lines: 1 << 56, processor: [:flip, :flip] }
  expect arbiter.deal(plan).steps_done == [1 << 56] and arbiter.deal(plan).slack == [1 << 56]
}

test "a flip waits for neither the copier nor video, and its rest is no wait" {
  var plan = Plan {
    line_slots: 4,
    lines: 3,
    frame_lines: 1,
    video: [band(0, 3, [3])],
    copier: [fill(7)],
    processor: [:flip, reads(1)],
  }

  plan.copier[0].manner = :polite(2)
  expect drawn(plan) == ["cccV", "ccpV", "cc.V"]
  expect arbiter.deal(plan).steps_done == [4, 7] and arbiter.deal(plan).processor_waits == 2
}

test "a missing job comes before a lack of frames, and that before a deadlock" {
  var plan = Plan { line_slots: 8, lines: 2, processor: [:flip, :wait_blit(0)] }
  expect_refusal(plan, :no_such_job(Job { unit: :processor, index: 1 }))

  plan.copier = [fill(1, after_step: 1)]
  no_frames = Problem.no_frames(Job { unit: :processor, index: 0 })
  expect_refusal(plan, no_frames)
  expect "{no_frames}" == "processor job 0 flips, but the plan has no frames"

  plan.copier[0].to = Place { address: 64 }
  expect refusal(plan, [0; 64]) == :outside_memory(Job { unit: :copier, index: 0 })
}
