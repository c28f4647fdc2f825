# Reviews

## 2027-01-07, of 280e87b
**No bug found.**

### What was tried
All of it was from another program that imports the package, built with real threads.
- About 850,000 random plans went through `deal`, `run` and `color_costs`, and were compared with a new slot-by-slot model: memory, streams, done times, waits, slack, costs, chart queries and each refusal's words. None differed or panicked. They had loops, waits, flips, races, empty jobs and jobs at the run's very end. Some 200,000 had numbers up to 2^56, and 1,700 had 8,193 to 40,000 steps. Another 10,000 with huge numbers were too long for the model, and weren't run.
- 3,200 modes with extreme numbers, tables with no rows or repeated and unsorted ones, and 16 large runs at once.
- Loops that fetch exactly 2^32 bytes (4 s, 4 GB), and one line more (refused at once).
- Minutes with waveforms that are rewritten as they play, a mode on every line, a million handovers, and a copier that's starved by `:polite(0)` or `:polite(1)`. None took over 3 s.
- README.md's example and both of its tables come out as printed.

### For the owner to decide
1. **A slower mode can show a better speed, with nothing late.** A picture that the run's end cuts off isn't counted, even if it's already overdue. That's what the ticket asked for, and only "too late" warns of it. Take three lines of 8 slots with `frame_lines` 1, a band on all three whose mode has width 8, and the steps: read 1 byte, `:flip`, read 7 bytes, `:flip`. With 16 colors there's 1 late, the least slack is -6 and the speed is 66%. With 32 colors those are 0, 5 and 100%. Should an overdue picture count as late?
2. **A rest between two accesses can cost 2.5 KB.** Rules 8 and 12 in NOTES.md say that it adds nothing, though README.md does tell of pages of 2 KB. Deal a million pictures, each a read of 1 byte and a `:flip`, on lines of 228 slots. The peak is 190 MB with `frame_lines` 1, and 2.7 GB with 262. It grows no further at 262,000. An hour of such frames takes 600 MB. Is a bounded cost what those rules mean?
3. **Thousands of voices slow every write, even after they've ended.** Take 3,600 lines of 59,736 slots, and 10,000 one-byte samples on line 0, where sample v has slot 5v and address v. The processor makes a million one-byte writes among those addresses, each followed by `:work(200)`. `run` takes 23 s, but 0.09 s if one more sample starts on line 1. With 228 samples it takes 0.5 s, so a plan of a console's size hardly suffers. Do so many voices matter?
4. **A held note limits how long a `run` can be,** as the open question in NOTES.md says. Four voices of a byte a line are refused past 2^30 lines, which is about 19 hours.
