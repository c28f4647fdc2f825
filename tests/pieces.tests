// A run with enough steps is cut at a `:wait_until`, where its first piece ends. The proofs cover
// the answers, but not that there's room to record them.
import arbiter { Blit, Place, Plan, Read, Step, Write }
import ./generator
import ./helpers { band, expect_agreement, fill, numbered_memory, reads }

// These take no time, and are enough for the next wait to be a cut.
const filler: List<Step> = List.filled(1 << 13, Step.work(0))

fn compare(plan: Plan, memory_size: Size = 300) {
  expect_agreement(plan, numbered_memory(memory_size))
}

fn cut_at(slot: Size, before: [Step]) -> Plan {
  Plan { line_slots: 4, lines: 200, processor: filler + before + [:wait_until(slot), reads(9)] }
}

test "the processor may finish anywhere around the end of a piece" {
  accesses = each(383, 384, 385, 447, 448, 449, 511, 512, 513, 574, 575, 576)
  compare(cut_at(each(512, 575), List.filled(accesses, reads(1))))
}

test "a blit may start or finish anywhere around a cut" {
  not_before = each(375, 376, 377, 384, 385, 511, 512, 513)
  blit = Blit { from: :fill(7), to: Place { address: 0 }, width: each(0, 8), not_before }
  compare(Plan { ..cut_at(512, [reads(9)]), copier: [blit] })
}

test "a blit and a step may wait for each other from either side of a cut" {
  var plan = cut_at(512, [reads(9), :work(each(0, 495, 503)), :work(0)])
  plan.processor.extend([:work(0), reads(1)])
  after_step = filler.size + each(0..5)
  plan.copier = [fill(3), fill(each(0, 8), after_step)]
  waiter = filler.size + each(2, 5)
  plan.processor[waiter] = :wait_blit(if after_step < waiter { 1 } else { 0 })
  compare(plan)
}

test "a wait may be too near the start or the end of the run for a cut" {
  compare(cut_at(each(0, 1, 64, 127, 128, 191, 192, 767, 768, 799, 800, 832, 896, 1024), [
    reads(9),
  ]))
}

// These are too long for the model. A flip that's never done keeps a run from being cut.
test "pieces that take several rounds give what the whole run does" {
  (game, _) = generator.long_game_and_memory(0, each(generator.Twist.all))
  plan = generator.slowed(game, 100)
  cut = arbiter.deal(plan)
  whole = arbiter.deal(Plan { ..plan, frame_lines: 1 << 56, processor: plan.processor + [:flip] })

  expect (cut.steps_done, cut.blits_done) == (whole.steps_done, whole.blits_done)
  expect cut.processor_waits == whole.processor_waits
  for line in 0..plan.lines by 97 {
    expect cut.chart.line_text(line) == whole.chart.line_text(line)
  }
}

test "a plan may have a step fewer than a full batch, or a step more" {
  steps = List.filled(each(16_381, 16_382, 16_383), Step.work(0))
  compare(Plan { line_slots: 4, lines: 9, processor: steps + [reads(3), :work(256)] })
}

test "a processor that runs apart may write the last byte of a memory whose last page is short" {
  last: List<Step> = [
    :write(Write { address: 4095, bytes: [1, 2] }),
    :read(Read { address: 4090, size: 7 }),
  ]

  video = [band(0, 9, [1])]
  compare(Plan { line_slots: 4, lines: 9, video, processor: filler + filler + last }, 4097)
}
