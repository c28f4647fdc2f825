test "a set has just the slots that it was given, in any order" (numbers: List<u8>) {
  slots = Slots.of(numbers.map(number => Size(number)))
  for slot in 0..300 {
    expect slots.has(slot) == numbers.any(number => number == slot)
  }

  expect slots.count() == Set.of(numbers).size
  expect slots.end() == (numbers.max().map(last => Int(last) + 1) else 0)
}

test "each slot is found by its rank" (numbers: List<u16>) {
  slots = Slots.of(numbers.map(number => Size(number)))
  for number in numbers {
    expect slots.position_of(slots.count_before(number)) == number
  }
}
