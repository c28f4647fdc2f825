// These look only at what a user would see, and share no rules with the model.
import arbiter { Blit, Place, Plan }
import ./generator
import ./helpers { drawn, reads, refusal }

// Returns a random plan, without its samples and bands if they clash.
fn any_plan(seed: u64) -> Plan {
  (plan, memory) = generator.plan_and_memory(seed)
  if refusal(plan, memory) is none { plan } else { Plan { ..plan, video: [], sound: [] } }
}

fn chart_of(plan: Plan) -> Text { drawn(plan).join("") }

test "the game never disturbs the picture or the music" (seed: u64) {
  plan = any_plan(seed)
  without_game = chart_of(Plan { ..plan, copier: [], processor: [] })
  expect chart_of(plan).replace("c", ".").replace("p", ".") == without_game
}

test "a polite copier never keeps the processor waiting beyond its promise" (seed: u64, waits: u8) {
  plan = any_plan(seed)
  copier = plan.copier.map(blit => Blit { ..blit, manner: :polite(waits % 8) })
  chart = chart_of(Plan { ..plan, copier, processor: [reads(1 << 56)] })
  for wait in chart.split('p') { expect (wait.find_last('c') else -1) < waits % 8 }
  expect not chart.has('.')
}

test "no slot is idle while the copier has work" (seed: u64, waits: u8) {
  endless = Blit {
    from: :fill(0),
    to: Place { address: 0 },
    width: 1 << 56,
    manner: :polite(waits),
  }

  expect not chart_of(Plan { ..any_plan(seed), copier: [endless] }).has('.')
}
