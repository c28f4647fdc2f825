import ./plan { Read }

test "a script gives back every step's timing, on both sides of the brief form's limits" {
  var steps = List<Step>()
  for number in [0, 1, 254, 255, 256, 1 << 56] {
    steps.push(:work(number))
    steps.push(:wait_until(number))
    steps.push(:read(Read { address: 0, size: number, pause: 3 }))
    steps.push(:read(Read { address: 0, size: 3, pause: number }))
  }

  script = Script.of(steps)
  for start in 0..=steps.size {
    var excerpt = script.excerpt(start, steps.size)
    for index, step in steps[start..] {
      expect excerpt.read(index) == timing_of(step)
      excerpt.pass(index)
    }
  }
}
