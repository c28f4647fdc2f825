// Joins blits that follow each other with no rest and no change of manner, where no step waits for
// any but the last. The other units can't tell such a chain from one long blit, so its slots are
// dealt as if it were one.
import ./plan { Blit, Job, Manner, Problem, Step }
import ./rules { Run, copied_before, earliest_start }
import ./script { Script }

// The blits from `first` up to but not including `end`. They may start from the slot `not_before`,
// once the processor has done `steps_needed` steps.
pub data Chain {
  first: Size,
  end: Size,
  accesses: Size,
  not_before: Size,
  steps_needed: Int,
  manner: Manner,
}

pub spec fn Chain.is_of(self, blits: [Blit]) -> Bool {
  @first < @end <= blits.size
    and @accesses == copied_before(blits, @end) - copied_before(blits, @first)
    and @not_before == earliest_start(blits, @first + 1) == earliest_start(blits, @end)
    and @steps_needed == rules.steps_needed(blits, @first + 1) == rules.steps_needed(blits, @end)
    and every blit in blits[@first..@end] { blit.manner == @manner }
}

// The number of blits in the chains before `index`.
pub spec fn blits_before(chains: [Chain], index: Int) -> Int {
  if chains.get(index - 1) is some(chain) { chain.end } else { 0 }
}

// Whether the chains are of the first `count` blits, in order.
pub spec fn are_chains_of(chains: [Chain], blits: [Blit], count: Int) -> Bool {
  blits_before(chains, chains.size) == count and every index, chain in chains {
    chain.is_of(blits) and chain.first == blits_before(chains, index)
  }
}

// Whether no step waits for a blit that's before the last of its chain.
pub spec fn are_unbroken(chains: [Chain], steps: [Step]) -> Bool {
  opaque

  every chain in chains { chain.is_unbroken(steps) }
}

pub spec fn Chain.is_unbroken(self, steps: [Step]) -> Bool {
  every step in steps { not (step is :wait_blit(blit) and @first <= blit < @end - 1) }
}

pub fn chains_of(blits: [Blit], script: Script) -> List<Chain> fails Problem {
  claim if succeeds {
    are_chains_of(result, blits, blits.size) and are_unbroken(result, script.steps)
  }

  is_awaited = awaited_blits(blits.size, script)
  var chains = List<Chain>(), not_before: Size = 0, steps_needed: Int = 0
  for index, blit in blits {
    invariant are_chains_of(chains, blits, index) and not_before == earliest_start(blits, index)
    invariant steps_needed == rules.steps_needed(blits, index)

    // A chain never grows past a blit that a step waits for.
    invariant every earlier in chains {
      every inner in earlier.first..earlier.end - 1 { is_awaited.get(inner) == false }
    }

    accesses = blit.accesses() else fail :blit_too_large(Job { unit: :copier, index })
    not_before = max(not_before, blit.not_before)
    if blit.after_step is some(step) { steps_needed = max(steps_needed, step + 1) }
    if edit chains.last() is some(chain)
        and not is_awaited[index - 1]
        and chain.not_before == not_before
        and chain.steps_needed == steps_needed
        and chain.manner == blit.manner
        and chain.accesses + accesses <= Size.largest() {
      chain.end += 1
      chain.accesses += accesses
    } else {
      chains.push(Chain {
        first: index,
        end: index + 1,
        accesses,
        not_before,
        steps_needed,
        manner: blit.manner,
      })
    }
  }

  chains
}

// A wait for a blit that isn't there is refused later, as other reasons come first.
fn awaited_blits(blits: Size, script: Script) -> List<Bool> {
  claim result.size == blits
  claim every step in script.steps {
    if step is :wait_blit(blit) and blit < blits { result[blit] }
  }

  var is_awaited = List.filled(blits, false)
  for wait in script.waits.for_blits {
    if wait.blit < blits { is_awaited[wait.blit] = true }
  }

  is_awaited
}

// While the copier has accesses left in a chain, it has that chain's manner.
pub proof fn has_its_manner(chain: Chain, run: Run, index: Int, slot: Int) {
  spec (blits, copied) = (run.blits, run.copied_by(slot))

  require chain.is_of(blits), chain.first <= index <= chain.end, slot >= run.start
  require slot >= chain.not_before, run.steps_by(slot) >= chain.steps_needed
  require copied_before(blits, index) <= copied < copied_before(blits, chain.end)
  decreases chain.end - index

  claim run.manner_in(slot) == chain.manner

  rules.passes_blits(run, index, slot)
  rules.blits_go_in_order(blits, index + 1, chain.end)
  if copied >= copied_before(blits, index + 1) { has_its_manner(chain, run, index + 1, slot) }
}
