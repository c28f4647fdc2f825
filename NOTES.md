# Notes

## Open questions about the spec
None.

## What must always hold
1. No slot serves two accesses.
2. Video and sound get every slot that they reserved, and no other, whatever the copier and the processor want.
3. Once the processor has waited as long as a polite copier promised, the copier takes no slot until the processor has had one.
4. Every read sees exactly the writes from earlier slots.
5. No slot goes unused while the copier or the processor wants one.
6. Skipping ahead changes nothing: the answer is the one that stepping through each slot gives.
7. A plan that can't be carried out is refused with its reason, and never half run.
8. A stretch that's idle, or that the copier or the reserved slots have all of, adds nothing to the time or the memory that dealing takes.
9. A line has at most 65,536 slots, and the jobs of a `run` ask to fetch at most 2^32 bytes. Whatever is over either limit, by however much, is refused before any access is made, and never stops the caller.

## Other rules
- A slot moves one byte.
- A plan that reserves a slot twice is refused, and the refusal names the slot.
- Every slot that the processor wants and doesn't get is a wait, whoever has that slot.
- The processor's waits carry over from one blit to the next, and the manner of the blit that wants the slot decides.
- The copier can lose the memory between reading a byte and writing it. It then writes the byte that it read.
- With `:polite(0)` the processor always wins, so one that never pauses starves the copier. Such a stretch needn't be quick.
- A processor that's working alone needn't be skipped, so its slots may cost time and memory.
- Addresses don't wrap. A job that would leave the memory is refused, even if the run would end before it got there. A job with no bytes may have any address.
- A band has to end within the run, but a sample, a blit or a step may outlast it.
- A mode changes only at the start of a line.
- A mode's width is rounded up to whole cells of 8 pixels, and its colors up to a power of two.
- `:line_too_long` is given even in a run of no lines, and only `:run_too_long` comes before it. If the line isn't too long, `run` gives `:outside_memory` before `:run_too_long`.
- A mode is refused for `:too_many_colors` or `:run_too_long` before `:line_too_long`, which goes by just the slots that it has. So its last cell may outlast the longest line.
- Every other reason comes before `:streams_too_large`.
