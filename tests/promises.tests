// These look only at what a user would see, and share no rules with the model.
import arbiter { Blit, Place, Plan }
import ./generator
import ./helpers { any_plan, drawn, reads }

fn chart_of(plan: Plan) -> Text { drawn(plan).join("") }

test "the game never disturbs the picture or the music" (seed: u64) {
  (plan, _) = any_plan(seed)
  without_game = chart_of(Plan { ..plan, copier: [], processor: [] })
  expect chart_of(plan).replace("c", ".").replace("p", ".") == without_game
}

test "a polite copier never keeps the processor waiting beyond its promise" (seed: u64, waits: u8) {
  (plan, _) = any_plan(seed)
  copier = plan.copier.map(blit => Blit { ..blit, manner: :polite(waits % 8) })
  chart = chart_of(Plan { ..plan, copier, processor: [reads(1 << 56)] })
  for wait in chart.split('p') { expect (wait.find_last('c') else -1) < waits % 8 }
  expect not chart.has('.')
}

test "no slot is idle while the copier has work" (seed: u64, waits: u8) {
  endless = Blit {
    from: :fill(0),
    to: Place { address: 0 },
    width: 1 << 56,
    manner: :polite(waits),
  }

  expect not chart_of(Plan { ..any_plan(seed).0, copier: [endless] }).has('.')
}

test "no job is done before what it waits for" (seed: u64) {
  plan = generator.with_waits(any_plan(seed).0, seed)
  schedule = arbiter.deal(plan)
  for index, done in schedule.blits_done {
    blit = plan.copier[index]
    if blit.after_step is some(step) {
      expect schedule.steps_done[step] + blit.width * blit.rows <= done
    }
  }

  var last_flip = 0
  for index, done in schedule.steps_done {
    if plan.processor[index] is :wait_blit(blit) { expect schedule.blits_done[blit] <= done }
    if plan.processor[index] is :flip {
      expect done > last_flip and done % (plan.frame_lines * plan.line_slots) == 0
      last_flip = done
    }
  }
}

test "given time, every job of an accepted plan is done" (seed: u64) {
  var plan = each(generator.tangled_plan(seed), generator.with_waits(any_plan(seed).0, seed))
  plan.lines = 1 << 47
  schedule = arbiter.deal(plan) catch _ { return }
  expect schedule.blits_done.size == plan.copier.size
  expect schedule.steps_done.size == plan.processor.size
}
