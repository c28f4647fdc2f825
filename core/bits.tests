fn slots_of(mask: u64) -> List<Int> {
  List.filled_by(64, slot => slot).filter(slot => (mask >> slot) & 1 == 1)
}

// Generated numbers lean toward small ones, so this also makes dense masks from them.
fn masks_from(seed: u64) -> [u64; 3] { [seed, ~seed, seed *% 0x9e37_79b9_7f4a_7c15] }

test before {
  0    => 0
  3    => 0b111
  64   => u64.max_value()
  1000 => u64.max_value()
}

test "earliest keeps the first slots of a mask" (seed: u64, count: u8) {
  for mask in masks_from(seed) {
    expect slots_of(earliest(mask, count)) == slots_of(mask).first_items(count)
  }
}

test "position_of finds each slot of a mask" (seed: u64) {
  for mask in masks_from(seed) {
    for rank, slot in slots_of(mask) { expect position_of(mask, rank) == slot }
  }
}

test "a stall delays every later access" {
  expect slots_of(paced(0b1111_1111_1111, 3)) == [0, 3, 6, 9]
  expect slots_of(paced(0b1111_1110_0111, 3)) == [0, 5, 8, 11]
}

test "paced agrees with taking one slot at a time" (seed: u64) {
  for free in masks_from(seed) {
    free_slots = slots_of(free)
    for period in [1, 2, 3, 4, 7, 31, 32, 63, 64, 65, 1000] {
      var expected = List<Int>(), ready = 0
      for slot in free_slots {
        if slot < ready { continue }
        expected.push(slot)
        ready = slot + period
      }

      expect slots_of(paced(free, period)) == expected
    }
  }
}
