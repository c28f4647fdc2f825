import arbiter { Job, Place, Plan, Problem, Step }
import ./helpers { band, drawn, fill, reads, refusal, refusals }

// A frame has 8 slots. The pictures are early, just in time, late, and ready at once.
const four_pictures = Plan {
  line_slots: 4,
  lines: 10,
  frame_lines: 2,
  processor: [:work(5), :flip, :work(8), :flip, :work(9), :flip, :flip],
}

test "a flip rests until a frame ends, and each picture has its slack" {
  schedule = arbiter.deal(four_pictures)
  expect schedule.steps_done == [5, 8, 16, 16, 25, 32, 40]
  expect schedule.slack == [3, 0, -1, 8] and schedule.processor_waits == 0
  expect arbiter.deal(Plan { ..four_pictures, lines: 9 }).slack == [3, 0, -1]
}

test "a frame may outlast the run" {
  schedule =
    arbiter.deal(Plan { ..four_pictures, line_slots: each(4, 65_536), frame_lines: 1 << 56 })
  expect schedule.steps_done == [5] and schedule.slack == []
}

test "a frame may be as long as the longest run" {
  plan = Plan { line_slots: 1, lines: 1 << 56, frame_lines: 1 << 56, processor: [:flip, :flip] }
  expect arbiter.deal(plan).steps_done == [1 << 56] and arbiter.deal(plan).slack == [1 << 56]
}

test "a flip waits for neither the copier nor video, and its rest is no wait" {
  var plan = Plan {
    line_slots: 4,
    lines: 3,
    frame_lines: 1,
    video: [band(0, 3, [3])],
    copier: [fill(7)],
    processor: [:flip, reads(1)],
  }

  plan.copier[0].manner = :polite(2)
  expect drawn(plan) == ["cccV", "ccpV", "cc.V"]
  expect arbiter.deal(plan).steps_done == [4, 7] and arbiter.deal(plan).processor_waits == 2
}

test "a missing job comes before a lack of frames, and that before a deadlock" {
  var plan = Plan { line_slots: 8, lines: 2, processor: [:flip, :wait_blit(0)] }
  expect refusals(plan) == [some(Problem.no_such_job(Job { unit: :processor, index: 1 })); 3]

  plan.copier = [fill(1, after_step: 1)]
  no_frames = Problem.no_frames(Job { unit: :processor, index: 0 })
  expect refusals(plan) == [some(no_frames); 3]
  expect "{no_frames}" == "processor job 0 flips, but the plan has no frames"

  plan.copier[0].to = Place { address: 64 }
  expect refusal(plan, [0; 64]) == :outside_memory(Job { unit: :copier, index: 0 })
}
