import arbiter { Clash, Job, Plan, Problem, Sample, Slots }
import ./helpers { band, drawn, expect_refusal }

const first_band = Job { unit: :video, index: 0 }
const first_sample = Job { unit: :sound, index: 0 }

fn sample(first_line: Size, slots: [Size], size: Size) -> Sample {
  Sample { first_line, slots: Slots.of(slots), address: 0, size }
}

test "the mode changes partway down the screen" {
  plan = Plan { line_slots: 6, lines: 4, video: [band(1, 2, [2]), band(3, 1, [2, 3, 5])] }
  expect drawn(plan) == ["......", "..V...", "..V...", "..VV.V"]
}

test "a sample gives up its slots as soon as it ends, even within a line" {
  plan = Plan { line_slots: 4, lines: 4, video: [band(2, 1, [1])], sound: [sample(1, [0, 1], 3)] }
  expect drawn(plan) == ["....", "SS..", "SV..", "...."]
}

test "a sample is cut off by the end of the run" {
  expect drawn(Plan { line_slots: 2, lines: 2, sound: [sample(0, [1], 99)] }) == [".S", ".S"]
}

test "reservations land in the same place on every line, whatever its length" {
  line_slots = each(63, 64, 65, 128, 227)
  plan = Plan { line_slots, lines: 66, video: [band(0, 66, [0, 40, line_slots - 1])] }
  expected = "V{".".repeat(39)}V{".".repeat(line_slots - 42)}V"
  expect drawn(plan).all(line => line == expected)
}

test "two reservations of one slot are refused" {
  plan = Plan {
    line_slots: 70,
    lines: 9,
    video: [band(5, 2, [3, 66])],
    sound: [sample(0, [66], 6)],
  }

  problem = Problem.clash(Clash { job: first_sample, holder: :video, line: 5, slot: 66 })
  expect arbiter.deal(plan) fails :clash(Clash { line: 5, slot: 66, holder: :video, .. })
  expect "{problem}" == "sound job 0 reserves slot 66 of line 5, which video has"
}

test "a band that ends where another starts isn't named as its clash" {
  video = [band(0, 2, [1]), band(2, 2, [5]), band(2, 1, [1, 5])]
  clash = Clash { job: Job { unit: :video, index: 2 }, holder: :video, line: 2, slot: 5 }
  expect_refusal(Plan { line_slots: 6, lines: 4, video }, :clash(clash))
}

test "a run may have 2^56 slots, and no more" {
  longest = Plan { line_slots: 4, lines: 1 << 54, video: [band(0, 1 << 54, [3])] }
  chart = arbiter.deal(longest).chart
  expect chart.total(:video) == 1 << 54 and chart.owner((1 << 56) - 1) == :video
  expect arbiter.deal(Plan { ..longest, lines: longest.lines + 1 }) fails :run_too_long
}

test "a reservation that doesn't fit the run is refused" {
  empty = Plan { line_slots: 4, lines: 2 }
  expect_refusal(Plan { ..empty, video: [band(0, 1, [4])] }, :outside_line(first_band))
  expect_refusal(Plan { ..empty, video: [band(1, 2, [0])] }, :below_last_line(first_band))
  expect_refusal(Plan { ..empty, sound: [sample(0, [4], 1)] }, :outside_line(first_sample))
  expect_refusal(Plan { ..empty, sound: [sample(0, [], 1)] }, :no_slots(first_sample))
  expect_refusal(Plan { line_slots: 1 << 40, lines: 1 << 40 }, :run_too_long)
}
