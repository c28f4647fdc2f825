# Notes

## What must always hold
1. No slot serves two accesses.
2. Video and sound get every slot that they reserved, and no other, whatever the copier and the processor want.
3. Once the processor has waited as long as a polite copier promised, the copier takes no slot until the processor has had one.
4. Every read sees exactly the writes from earlier slots.
5. No slot goes unused while the copier or the processor wants one.
6. Skipping ahead changes nothing: the answer is the one that stepping through each slot gives.
7. A plan that can't be carried out is refused with its reason, and never half run.
8. The time and the memory that dealing takes don't keep growing with the length of a stretch that's idle, or that the copier or the reserved slots have all of, however many steps the plan has and whatever they are. That includes a rest at a `:wait_blit` or a `:flip`, which is never counted as a wait. A cost that stops growing is allowed, such as a new page of the chart, or the work that a wrong guess at a cut wastes.
9. A line has at most 65,536 slots, and the jobs of a `run` ask to fetch at most 2^32 bytes. Whatever is over either limit, by however much, is refused before any access is made, and never stops the caller.
10. No job goes ahead before what it waits for is done.
11. No accepted plan has a deadlock.
12. A looping sample never skips or repeats a byte at the join. Counting from 0, its fetch k is of the byte at `address` plus the remainder of k divided by `size`.
13. A cost never shows 0 late or a speed of 100% if a flip missed a due time within the run.

## Other rules
- The processor's waits carry over from one blit to the next, and the manner of the blit that wants the slot decides.
- The copier can lose the memory between reading a byte and writing it. It then writes the byte that it read.
- With `:polite(0)` the processor always wins, so one that never pauses starves the copier.
- The processor's own slots needn't be skipped, even if it's working alone or starving the copier, so they may cost time and memory.
- Addresses don't wrap. A job that would leave the memory is refused, even if the run would end before it got there. A job with no bytes may have any address.
- A band has to end within the run.
- A looping sample that has bytes clashes with any later band or sample that wants one of its slots. One that would fetch nothing is still checked for `:outside_memory`, `:outside_line` and `:no_slots`, like any other.
- A mode changes only at the start of a line.
- A mode's width is rounded up to whole cells of 8 pixels, and its colors up to a power of two.
- Any number of jobs that need no slots may hand over at one moment, even at the run's very end. But an empty blit waits for its `after_step` like any other, and holds up the blits behind it.
- A frame may outlast the run. A flip that's done at the run's very end is a picture.
- Plans and answers needn't work with `==`.
- A plan with several faults is refused for the first in this list, and the refusal names the first job that has it.
  1. While the plan is being made, `Mode.slots` gives `:too_many_colors`, then `:run_too_long`, and then `:line_too_long`. That goes by just the slots that the mode has, so its last cell may outlast the longest line.
  2. A line that's too long gives `:run_too_long` if the run is too, and otherwise `:line_too_long`, even in a run of no lines.
  3. `run` gives `:outside_memory` for video, sound, the copier and then the processor.
  4. `:run_too_long`.
  5. `:blit_too_large`.
  6. Each band in turn is checked for `:outside_line` and then `:below_last_line`.
  7. Each sample in turn is checked for `:outside_line` and then `:no_slots`.
  8. `:clash`, for bands before samples. It also names the slot.
  9. `:no_such_job`, for blits before steps.
  10. `:no_frames`.
  11. `:deadlock`, which names the first step that could never be done.
  12. `run` gives `:streams_too_large`.
