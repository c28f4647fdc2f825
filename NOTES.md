# Notes

## Open questions about the spec
- **Should there be a longest line?** The spec gives none, so a plan that's too large for the machine's own memory isn't refused, and stops the program. An empty line of 2^30 slots takes 1 GB and a second. `Slots.of` and `Mode` stop the same way on slots or widths that no real line has. A limit would make that a refusal, but would be a made-up number.

## What must always hold
1. No slot serves two accesses.
2. Video and sound get every slot that they reserved, and no other, whatever the copier and the processor want.
3. Once the processor has waited as long as a polite copier promised, the copier takes no slot until the processor has had one.
4. Every read sees exactly the writes from earlier slots.
5. No slot goes unused while the copier or the processor wants one.
6. Skipping ahead changes nothing: the answer is the one that stepping through each slot gives.
7. A plan that can't be carried out is refused with its reason, and never half run.
8. A stretch that's idle, or that the copier or the reserved slots have all of, adds nothing to the time or the memory that dealing takes.

## Other rules
- A slot moves one byte.
- A plan that reserves a slot twice is refused, and the refusal names the slot.
- Every slot that the processor wants and doesn't get is a wait, whoever has that slot.
- The processor's waits carry over from one blit to the next, and the manner of the blit that wants the slot decides.
- The copier can lose the memory between reading a byte and writing it. It then writes the byte that it read.
- With `:polite(0)` the processor always wins, so one that never pauses starves the copier. Such a stretch needn't be quick.
- A processor that's working alone needn't be skipped, so its slots may cost time and memory.
- Addresses don't wrap. A job that would leave the memory is refused, even if the run would end before it got there. A job with no bytes may have any address.
- A band has to end within the run, but a sample, a blit or a step may outlast it.
- A mode changes only at the start of a line.
- A mode's width is rounded up to whole cells of 8 pixels, and its colors up to a power of two.
