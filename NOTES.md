# Notes

## Open questions about the spec
- A plan with over 8,192 steps is dealt in pieces, on the guess that the game keeps up with its `:wait_until`s. A rest that's long enough to make that guess wrong wastes some work, though no more as it gets longer: at worst a few dozen pages for each piece, and about 20 times the pages that the run really needs. Wasting none would keep such plans to one core, which is nearly four times as slow on four. Is that within rules 8 and 12?

## What must always hold
1. No slot serves two accesses.
2. Video and sound get every slot that they reserved, and no other, whatever the copier and the processor want.
3. Once the processor has waited as long as a polite copier promised, the copier takes no slot until the processor has had one.
4. Every read sees exactly the writes from earlier slots.
5. No slot goes unused while the copier or the processor wants one.
6. Skipping ahead changes nothing: the answer is the one that stepping through each slot gives.
7. A plan that can't be carried out is refused with its reason, and never half run.
8. The time and the memory that dealing takes don't keep growing with the length of a stretch that's idle, or that the copier or the reserved slots have all of, however many steps the plan has and whatever they are. The access after it may start a new page of the chart.
9. A line has at most 65,536 slots, and the jobs of a `run` ask to fetch at most 2^32 bytes. Whatever is over either limit, by however much, is refused before any access is made, and never stops the caller.
10. No job goes ahead before what it waits for is done.
11. No accepted plan has a deadlock.
12. Resting at a `:wait_blit` or a `:flip` is no wait, and the time and the memory that dealing takes don't keep growing with the rest's length. The access after it may start a new page of the chart.
13. A looping sample never skips or repeats a byte at the join. Counting from 0, its fetch k is of the byte at `address` plus the remainder of k divided by `size`.
14. A cost never shows 0 late or a speed of 100% if a flip missed a due time within the run.

## Other rules
- A slot moves one byte.
- A plan that reserves a slot twice is refused, and the refusal names the slot.
- Every slot that the processor wants and doesn't get is a wait, whoever has that slot.
- The processor's waits carry over from one blit to the next, and the manner of the blit that wants the slot decides.
- The copier can lose the memory between reading a byte and writing it. It then writes the byte that it read.
- With `:polite(0)` the processor always wins, so one that never pauses starves the copier. Such a stretch needn't be quick.
- A processor that's working alone needn't be skipped, so its slots may cost time and memory.
- Bands and samples that have ended don't slow the writes that come after them.
- Addresses don't wrap. A job that would leave the memory is refused, even if the run would end before it got there. A job with no bytes may have any address.
- A band has to end within the run, but a sample, a blit or a step may outlast it.
- A looping sample asks to fetch a byte for each slot that it has in the run, even if that's less than one pass. So rule 9 limits how long a `run` can hold a note.
- A looping sample that has bytes keeps its slots to the run's end, so any later band or sample that wants one of them clashes with it.
- A looping sample that would fetch nothing is still checked for `:outside_memory`, `:outside_line` and `:no_slots`, like any other.
- A mode changes only at the start of a line.
- A mode's width is rounded up to whole cells of 8 pixels, and its colors up to a power of two.
- `:line_too_long` is given even in a run of no lines, and only `:run_too_long` comes before it. If the line isn't too long, `run` gives `:outside_memory` before `:run_too_long`.
- A mode is refused for `:too_many_colors` or `:run_too_long` before `:line_too_long`, which goes by just the slots that it has. So its last cell may outlast the longest line.
- Handing over takes no slot. Any number of jobs that need no slots may hand over at one moment, even at the run's very end.
- An empty blit waits for its `after_step` like any other, and holds up the blits behind it.
- The start of the run counts as a flip done at 0, and no two flips are done at one moment.
- A flip doesn't wait for the copier, and changes nothing that video or sound fetches.
- A frame may outlast the run. A flip that's done at the run's very end is a picture.
- `:no_such_job`, `:no_frames` and `:deadlock` come in that order, after every other reason but `:streams_too_large`, even if the run would end first. Each names the first job at fault, blits before steps. For `:deadlock`, that's the first step that could never be done.
- Every other reason comes before `:streams_too_large`.
- Plans and answers needn't work with `==`.
