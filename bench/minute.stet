// Times a minute of game.stet's game. It runs each scene in 16 colors, and then prices one in 2 to
// 256. The answers go to standard output, so that two builds can be compared, and the times go to
// standard error.
import arbiter { Outcome, Unit }
import crc
import ./game { Scene }

const frames = 3600

fn main() {
  for scene in Scene.all {
    start = Clock.monotonic()
    plan = game.plan(scene, 16, frames)
    planned = Clock.monotonic()
    outcome = arbiter.run(plan, game.memory())
    report(scene.name, planned - start, Clock.monotonic() - planned)
    Console.print("{scene.name}: {summary(outcome)}")
  }

  start = Clock.monotonic()
  var planning = 0s
  costs = arbiter.color_costs([2, 4, 8, 16, 32, 64, 128, 256], colors => {
    called = Clock.monotonic()
    plan = game.plan(:hidden, colors, frames)
    planning += Clock.monotonic() - called
    plan
  })

  report("pricing", planning, Clock.monotonic() - start - planning)
  Console.print(arbiter.cost_table(costs))
}

fn report(name: Str, planning: Duration, arbiter_time: Duration) {
  Log.line("{name}: {arbiter_time.ms()} ms in the arbiter, and {planning.ms()} ms to make plans")
}

fn summary(outcome: Outcome) -> Text {
  streams = [outcome.video, outcome.sound].map(unit => unit.sum(bytes => Int(crc.crc32(0, bytes))))
  schedule = outcome.schedule
  "memory {crc.crc32(0, outcome.memory)}, streams {streams} {crc.crc32(0, outcome.processor)}, "
    + "slots {Unit.all.map(unit => schedule.chart.total(unit))}, waits {schedule.processor_waits}, "
    + "done {schedule.blits_done.sum()} {schedule.steps_done.sum()}"
}
