// Joins blits that follow each other with no rest and no change of manner, where no step waits for
// any but the last. The other units can't tell such a chain from one long blit, so its slots are
// dealt as if it were one.
import ./plan { Blit, Job, Manner, Problem }
import ./rules { copied_before, earliest_start }
import ./script { BlitWait }

// The blits from `first` up to but not including `end`. They may start from the slot `not_before`,
// once the processor has done `steps_needed` steps.
pub data Chain {
  first: Size,
  end: Size,
  accesses: Size,
  not_before: Size,
  steps_needed: Int,
  manner: Manner,
}

pub spec fn Chain.is_of(self, blits: [Blit]) -> Bool {
  @first < @end <= blits.size
    and @accesses == copied_before(blits, @end) - copied_before(blits, @first)
    and @not_before == earliest_start(blits, @first + 1) == earliest_start(blits, @end)
    and every blit in blits[@first..@end] { blit.manner == @manner }
}

// The number of blits in the chains before `index`.
pub spec fn blits_before(chains: [Chain], index: Int) -> Int {
  if chains.get(index - 1) is some(chain) { chain.end } else { 0 }
}

// Whether the chains are of the first `count` blits, in order.
pub spec fn are_chains_of(chains: [Chain], blits: [Blit], count: Int) -> Bool {
  blits_before(chains, chains.size) == count and every index, chain in chains {
    chain.is_of(blits) and chain.first == blits_before(chains, index)
  }
}

pub fn chains_of(blits: [Blit], waits: [BlitWait]) -> List<Chain> fails Problem {
  claim if succeeds { are_chains_of(result, blits, blits.size) }

  // A wait for a blit that isn't there is refused later.
  var is_awaited = List.filled(blits.size, false)
  for wait in waits {
    if wait.blit < blits.size { is_awaited[wait.blit] = true }
  }

  var chains = List<Chain>(), not_before: Size = 0, steps_needed: Int = 0
  for index, blit in blits {
    invariant are_chains_of(chains, blits, index) and not_before == earliest_start(blits, index)

    accesses = blit.accesses() else fail :blit_too_large(Job { unit: :copier, index })
    not_before = max(not_before, blit.not_before)
    if blit.after_step is some(step) { steps_needed = max(steps_needed, step + 1) }
    if edit chains.last() is some(chain)
        and not is_awaited[index - 1]
        and chain.not_before == not_before
        and chain.steps_needed == steps_needed
        and chain.manner == blit.manner
        and chain.accesses + accesses <= Size.largest() {
      chain.end += 1
      chain.accesses += accesses
    } else {
      chains.push(Chain {
        first: index,
        end: index + 1,
        accesses,
        not_before,
        steps_needed,
        manner: blit.manner,
      })
    }
  }

  chains
}

// While the copier has accesses left in a chain, it has that chain's manner.
pub proof fn has_its_manner(chain: Chain, blits: [Blit], index: Int, copied: Int, slot: Int) {
  require chain.is_of(blits), slot >= chain.not_before, chain.first <= index <= chain.end
  require copied_before(blits, index) <= copied < copied_before(blits, chain.end)
  decreases chain.end - index
  claim rules.manner_at(blits, 0, copied, slot) == chain.manner

  rules.passes_blits(blits, index, copied, slot)
  rules.blits_go_in_order(blits, index + 1, chain.end)
  if copied >= copied_before(blits, index + 1) {
    has_its_manner(chain, blits, index + 1, copied, slot)
  }
}
