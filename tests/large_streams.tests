// `run` refuses a plan whose jobs ask to fetch more than 2^32 bytes.
import arbiter { Band, Job, Plan, Problem, Read, Slots }
import ./helpers { refusal }

const small_memory = [u8(0); 64]

// One band shows the same 64 bytes on every line.
fn repeated_row(lines: Size) -> Plan {
  slots = Slots.of(List.filled_by(64, slot => slot))
  band = Band { first_line: 0, lines, slots, address: 0, gap: -64 }
  Plan { line_slots: 228, lines, video: [band] }
}

test "a stream that's too large to return is refused, but can be dealt and priced" {
  plan = repeated_row(1 << 40)
  expect refusal(plan, small_memory) == :streams_too_large
  expect "{Problem.streams_too_large}" == "the streams ask for more than 2^32 bytes"
  expect arbiter.deal(plan).chart.total(:video) == 1 << 46
  expect arbiter.color_costs([2], _ => plan)[0].video_slots == 1 << 46
}

test "one byte too many is refused, even if the run would end first" {
  (address, problem) = each<(Size, Problem)>(
    (0, :streams_too_large),
    (64, :outside_memory(Job { unit: :processor, index: 1 })),
  )

  plan = Plan {
    ..repeated_row(1 << 26),
    processor: [:wait_until(1 << 56), :read(Read { address })],
  }

  expect refusal(plan, small_memory) == problem
}
