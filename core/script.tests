import ./plan { Read }

test "a script gives back every step's timing, on both sides of the brief form's limits" {
  var steps = List<Step>()
  for number in [0, 1, 254, 255, 256, 1 << 56] {
    steps.push(:work(number))
    steps.push(:wait_until(number))
    steps.push(:read(Read { address: 0, size: number, pause: 3 }))
    steps.push(:read(Read { address: 0, size: 3, pause: number }))
  }

  script = Script.of(steps)
  var long_steps: Size = 0
  for index, step in steps {
    expect script.read(index, edit long_steps) == timing_of(step)
  }
}
