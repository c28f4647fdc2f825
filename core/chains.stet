// Joins blits that follow each other with no rest and no change of manner. The other units can't
// tell such a chain from one long blit, so its slots are dealt as if it were one.
import ./plan { Blit, Job, Manner, Problem }

// The blits from `first` up to but not including `end`.
pub data Chain { first: Size, end: Size, accesses: Size, not_before: Size, manner: Manner }

pub fn chains_of(blits: [Blit]) -> List<Chain> fails Problem {
  var chains = List<Chain>(), not_before: Size = 0
  for index, blit in blits {
    accesses = blit.accesses() else fail :blit_too_large(Job { unit: :copier, index })
    not_before = max(not_before, blit.not_before)
    if edit chains.last() is some(chain)
        and chain.not_before == not_before
        and chain.manner == blit.manner
        and chain.accesses + accesses <= Size.largest() {
      chain.end += 1
      chain.accesses += accesses
    } else {
      chains.push(Chain { first: index, end: index + 1, accesses, not_before, manner: blit.manner })
    }
  }

  chains
}
