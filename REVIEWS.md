# Reviews

## 2027-01-07, of 280e87b
**No bug found.**

### What was tried
All of it was from another program that imports the package, built with real threads.
- About 850,000 random plans went through `deal`, `run` and `color_costs`, and were compared with a new slot-by-slot model: memory, streams, done times, waits, slack, costs, chart queries and each refusal's words. None differed or panicked. They had loops, waits, flips, races, empty jobs and jobs at the run's very end. Some 200,000 had numbers up to 2^56, and 1,700 had 8,193 to 40,000 steps. Another 10,000 with huge numbers were too long for the model, and weren't run.
- 3,200 modes with extreme numbers, tables with no rows or repeated and unsorted ones, and 16 large runs at once.
- Loops that fetch exactly 2^32 bytes (4 s, 4 GB), and one line more (refused at once).
- Minutes with waveforms that are rewritten as they play, a mode on every line, a million handovers, and a copier that's starved by `:polite(0)` or `:polite(1)`. None took over 3 s.
- README.md's example and both of its tables come out as printed.

### For the owner to decide
1. **A slower mode can show a better speed, with nothing late.** A picture that the run's end cuts off isn't counted, even if it's already overdue. That's what the ticket asked for, and only "too late" warns of it. Take three lines of 8 slots with `frame_lines` 1, a band on all three whose mode has width 8, and the steps: read 1 byte, `:flip`, read 7 bytes, `:flip`. With 16 colors there's 1 late, the least slack is -6 and the speed is 66%. With 32 colors those are 0, 5 and 100%. Should an overdue picture count as late?
2. **A rest between two accesses can cost 2.5 KB.** Rules 8 and 12 in NOTES.md say that it adds nothing, though README.md does tell of pages of 2 KB. Deal a million pictures, each a read of 1 byte and a `:flip`, on lines of 228 slots. The peak is 190 MB with `frame_lines` 1, and 2.7 GB with 262. It grows no further at 262,000. An hour of such frames takes 600 MB. Is a bounded cost what those rules mean?
3. **Thousands of voices slow every write, even after they've ended.** Take 3,600 lines of 59,736 slots, and 10,000 one-byte samples on line 0, where sample v has slot 5v and address v. The processor makes a million one-byte writes among those addresses, each followed by `:work(200)`. `run` takes 23 s, but 0.09 s if one more sample starts on line 1. With 228 samples it takes 0.5 s, so a plan of a console's size hardly suffers. Do so many voices matter?
4. **A held note limits how long a `run` can be,** as the open question in NOTES.md says. Four voices of a byte a line are refused past 2^30 lines, which is about 19 hours.

## 2027-01-07, of 63af7da
**One bug found.** This review looked where the one above didn't.

### Bug: in a plan with many steps, an idle stretch costs time and memory without bound
**Input.** The copier and the processor both rest until the run's last line, and the last step outlasts the run.
```stet
idle = 1 << 34
var plan = Plan {
  line_slots: 256,
  lines: idle / 256 + 1,
  copier: [Blit { from: :fill(0), to: Place { address: 0 }, width: 1, not_before: idle }],
  processor: [:wait_blit(0)],
}
for _ in 0..8191 { plan.processor.push(:work(0)) }
plan.processor.push(:wait_until(256))
plan.processor.push(:read(Read { address: 0, size: 1 << 40 }))
schedule = arbiter.deal(plan)
```
**The right answer** is 1 slot for the copier and 255 for the processor, at once, whatever `idle` is. Rules 8 and 12 in NOTES.md say that an idle stretch and a rest at a `:wait_blit` add nothing to the time or the memory of dealing, and SPEC.md says that such stretches are skipped. The exception for a processor that's working alone covers only those 255 slots.

**What it did.** The counts are right when it finishes, but the cost grows with the rest.

| `idle` | Steps of `:work(0)` | Time | Peak memory |
|-|-|-|-|
| 2^30 | 8,191 | 0.16 s | 169 MB |
| 2^32 | 8,191 | 0.6 s | 671 MB |
| 2^34, or 80 minutes of the demo's console | 8,191 | 2.9 s | 2.7 GB |
| 2^40 | 8,191 | stopped by hand after 13 s | 9.5 GB and growing |
| 2^40 | 8,190 | 0.06 ms | 13 MB at most |

`color_costs` prices the 2^40 plan in 0.15 ms, with all 8,191. Each of these also takes 2.7 GB, and about 0.1 ms with one `:work(0)` fewer:
- There's no blit, and the first step is `:work(idle)`.
- The copier has the whole stretch: the blit has `width: idle` and no `not_before`, and the first step is one more `:work(0)`.
- `run`, on 1 MB of memory, where `idle` is 2^36 and the read has `size: 1 << 20, pause: 59735`. The processor gets no slot at all.

`STET_CORES=1` doesn't help. Every case has a long last step, behind a `:wait_until` whose slot has long passed. It isn't point 2 above, whose cost is bounded for each rest.

### What else was tried
- 12,500 large random plans went through `run` and `color_costs` in an importing program, 500 of them on one core, and were compared with the tests' model. So were `total`, and `next_busy` from every slot. None differed or panicked. They had up to 20,000 blits, 18,000 shuffled bands and 32,769 steps, lines of 6 to 65,536 slots, rows that repeat or run backward, and loops. Their memories were 4 KB to 1 MB, with the accesses crowded at a few spots and at both ends.
- The ticket's "as quickly": the three programs in bench/ take the same time as at 3a1c7a2, before loops, and the minute's answers are the same.
- The demo, as an importing program, passes `stet release` and prints what its plain build does.
- One clash among 943,201 unsorted bands is named rightly, in 2.7 s.

### For the owner to decide
1. **`chart.count` is slow over a long range of the processor's slots.** Deal a minute (943,200 lines of 228 slots) with one read of `pause: 3` that lasts throughout. A running total by `count(:processor, 0, end)` at each line's end takes 400 s, where counting each line by itself takes 0.06 s. A call averages under half a millisecond, and no speed is promised, but README.md recommends `count` with no warning. Should it be quick, or should README.md say so?
2. **Voices whose waveform is always being rewritten are slower than README.md's slowest load,** of 35 ns a slot. In that minute, let a greedy fill (`width: 32`, `gap: -32`, 2^30 rows) keep rewriting the 32 bytes that every voice loops over. `run` takes 2.3 s with 4 voices, and 19 s with 32, which is 90 ns a slot. Does such a load matter?
3. **An importer can't compare answers with `==`.** It doesn't compile for a `Slots` or a `Chart`, or for what holds one, such as a `Plan`, a `Schedule` or an `Outcome`. Should it?
4. **Long lines need twice the memory that README.md gives, at the peak.** Dealing 20,000 different lines of 65,536 slots takes 1.26 GB, or about 64 KB each, where it says 32 KB. Should it give the peak?
