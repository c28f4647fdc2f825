import ../tests/generator
import ../tests/model
import ./pieces
import ./script { Script }
import ./setup { Setup }

// The loop goes on well after the dealer has ended.
test "stopping at every page changes nothing" {
  seed = u64(each(0..300))
  (quick, _) = generator.plan_and_memory(seed)
  if model.first_clash(quick) is not none { return }
  plan = generator.slowed(generator.with_waits(quick, seed), 3000)
  steps = Script.of(plan.processor)
  setup = Setup.new(plan, steps)
  (reserved, piece) = (setup.reserved, pieces.uncut(setup))

  var expected = List<Size>.filled(steps.size(), 0), done = List<Size>.filled(steps.size(), 0)
  var at_once = Dealer.new(reserved, piece, keeps_record: true)
  var stopping = Dealer.new(reserved, piece, keeps_record: true)
  at_once.advance(piece, Size.largest(), edit expected)
  for pages in 0..1000 { stopping.advance(piece, pages, edit done) }

  (stopped, whole) = (stopping.into_share(piece, done), at_once.into_share(piece, expected))
  expect done == expected
    and stopped.turns == whole.turns
    and stopped.flips.slack == whole.flips.slack
  expect stopped.processor_waits == whole.processor_waits and stopped.done_at == whole.done_at
  expect stopped.pages == whole.pages
}
