import arbiter { Blit, Job, Manner, Place, Plan }
import ./helpers { band, drawn, fill, reads }

fn contest(manner: Manner) -> Plan {
  Plan { line_slots: 14, lines: 1, copier: [Blit { ..fill(8), manner }], processor: [reads(4)] }
}

test "a greedy copier keeps the memory until it's done" {
  expect drawn(contest(:greedy)) == ["ccccccccpppp.."]
  expect arbiter.deal(contest(:greedy)).processor_waits == 8
}

test "a polite copier yields after the promised number of waits" {
  expect drawn(contest(:polite(3))) == ["cccpcccpccpp.."]
  expect drawn(contest(:polite(1))) == ["cpcpcpcpcccc.."]
  expect drawn(contest(:polite(0))) == ["ppppcccccccc.."]
  expect arbiter.deal(contest(:polite(3))).blits_done == [10]
}

test "waits for video count toward the promise, and video still comes first" {
  plan = Plan { ..contest(:polite(3)), video: [band(0, 1, [0, 1, 7, 8])] }
  expect drawn(plan) == ["VVcpcccVVpcccp"]
}

test "waits carry over from one blit to the next, whose own manner applies" {
  plan = Plan { ..contest(:greedy), copier: [fill(2), Blit { ..fill(5), manner: :polite(3) }] }
  expect drawn(plan) == ["cccpcccpcpp..."]
}

test "a copied byte takes two slots" {
  blit = Blit { ..fill(2), from: :memory(Place { address: 0 }), rows: 3 }
  expect drawn(Plan { line_slots: 14, lines: 1, copier: [blit] }) == ["cccccccccccc.."]
}

test "blits go in order, and none starts early" {
  blits = [
    Blit { ..fill(2), not_before: 3 },
    fill(1),
    Blit { ..fill(0), not_before: 9 },
    Blit { ..fill(2), not_before: 12 },
  ]
  plan = Plan { ..contest(:greedy), copier: blits }
  expect drawn(plan) == ["pppcccp.....cc"]
  expect arbiter.deal(plan).blits_done == [5, 6, 9, 14]
}

test "a blit that outlasts the run isn't done, and nor are those after it" {
  long_blit = each(
    fill(14),
    Blit { ..fill(1 << 56), manner: :polite(1 << 56) },
    Blit { ..fill(0), not_before: 15 },
  )
  plan = Plan { ..contest(:greedy), copier: [fill(1), long_blit, fill(0)] }
  expect arbiter.deal(plan).blits_done == [1]
}

test "a blit that's longer than any run is refused" {
  plan = Plan { ..contest(:greedy), copier: [Blit { ..fill(1 << 56), rows: each(2, 1 << 56) }] }
  expect arbiter.deal(plan) fails :blit_too_large(Job { unit: :copier, index: 0 })
}

test "blits that each fit in a run are accepted, even if together they wouldn't" {
  plan = Plan { ..contest(:greedy), copier: [fill(1), fill(1 << 56), fill(1 << 56)] }
  expect drawn(plan) == ["cccccccccccccc"] and arbiter.deal(plan).blits_done == [1]
}
