# arbiter
In a cheap console, video, sound, a block copier and the processor all take turns at one memory. Each turn is a *slot*, in which one byte is read or written. More colors take more slots for video, and leave fewer for the game. This Stet package shows a machine's designer what each extra color costs, exactly to the slot.

You describe the screen modes and each unit's jobs in a `Plan`. The package can price that plan in several numbers of colors. It can also run the plan on a memory, and show who had each slot and which bytes they saw. Who gets each slot and what each read sees are proved, while the prices are only tested. [What's proved](#whats-proved) has the details.

## Pricing colors
Your program's folder needs a file named package.stet, which may have just the line `stet 2`. In that folder, add this package with `stet add PATH/TO/THIS/FOLDER console/arbiter`. Then save this as main.stet, and run it with `stet run main.stet`. It gives `color_costs` the numbers of colors to try, and a function that makes the plan for each.

```stet
import console/arbiter { Band, Colors, Mode, Plan, Read }

// Video shows 100 lines of 64 pixels, while the processor reads 3,000 bytes.
fn frame(colors: Colors) -> Plan {
  mode = Mode { colors, width: 64 }
  Plan {
    line_slots: 80,
    lines: 100,
    video: [Band { first_line: 0, lines: 100, slots: mode.slots(), address: 0 }],
    processor: [:read(Read { address: 0x2000, size: 3000 })],
  }
}

fn main() {
  costs = arbiter.color_costs([2, 4, 16, 256], frame)
  Console.print(arbiter.cost_table(costs).trim_end())
}
```
It prints a row for each number of colors. In 256 colors, the processor can't finish its work.
```
colors  video slots  slots left  waits   done at  delay
     2          800        7200    335      3335      -
     4         1600        6400    752      3752   +417
    16         3200        4800   2008      5008  +1256
   256         6400        1600   6400  too late      -
```

| Column | Field of `Cost` | What it means |
|-|-|-|
| colors | `colors` | The number of colors that the row's plan was made for. |
| video slots | `video_slots` | The slots that video takes in the whole run. |
| slots left | `slots_left` | The slots that video and sound leave for the copier and the processor, whether or not those use them. |
| waits | `processor_waits` | The slots that the processor wanted and didn't get, whoever had them. |
| done at | `done_at` | How many slots had passed when the copier and the processor had both finished all their jobs. It's `too late`, or none in a `Cost`, if the run ended first. |
| delay | | How many slots later the row is done than the row above, which is negative if it's sooner. It's `-` in the first row, or if either row is too late. |

A game can also `:flip` to a new picture when a frame ends. If a flip was due within the run, the table has four more columns, as [the demo's](#a-larger-example) does. [Waiting and flipping](#waiting-and-flipping) has their finer points.

| Column | Field of `Cost` | What it means |
|-|-|-|
| pictures | `pictures` | The flips that were done within the run. |
| late | `late` | The flips that missed their time. Each is due one frame after the one before it, and if it's late, the old picture stays up for at least another frame. |
| least slack | `least_slack` | The fewest slots that any flip had to spare, which is negative if one was late. It's `-` if no flip was due, or if it can't be known. |
| speed | `speed` | The new pictures in 100 frames, so at 50% the game runs half as fast as it should. It's `-` if no flip was due. |

## Running a plan
`run` takes a plan and a memory, and makes every read and write in its slot. Here the mode changes after the first line, while the copier fills the screen.

```stet
import console/arbiter { Band, Blit, Mode, Place, Plan, Read, Sample, Slots }

fn main() {
  two_colors = Mode { colors: 2, width: 16, first_slot: 4 }
  sixteen_colors = Mode { ..two_colors, colors: 16 }
  plan = Plan {
    line_slots: 24,
    lines: 2,
    video: [
      Band { first_line: 0, lines: 1, slots: two_colors.slots(), address: 0 },
      Band { first_line: 1, lines: 1, slots: sixteen_colors.slots(), address: 17 },
    ],
    sound: [Sample { slots: Slots.of([0]), address: 40, size: 2 }],
    copier: [Blit { from: :fill(7), to: Place { address: 0 }, width: 28, manner: :polite(3) }],
    processor: [:read(Read { address: 48, size: 8, pause: 1 })],
  }

  outcome = arbiter.run(plan, List.filled(64, u8(0)))
  for line in 0..2 { Console.print(outcome.schedule.chart.line_text(line)) }
  Console.print("{outcome.video[1].map(byte => Int(byte))}")
}
```
This prints the chart (**V**ideo, **S**ound, **c**opier, **p**rocessor), and what the second line showed. The beam overtook the fill, and so missed its last bytes.
```
ScccVpccccpcVccpccccpccc
SpccVcVpVcVcVpVcVcVpcccc
[7, 7, 7, 7, 7, 0, 0, 0]
```

## A larger example
demo/main.stet prices a frame of a game in 2 to 256 colors. In this package's folder, build it with `stet build demo/main.stet -o tmp/demo`, and run `tmp/demo`.
```
colors  video slots  slots left  waits   done at   delay
     2         4416       54796   2332     18333       -
     4         8256       50956   4760     20761   +2428
     8        12096       47116  10468     26469   +5708
    16        15936       43276  12565     28566   +2097
    32        19776       39436  22084     38085   +9519
    64        23616       35596  34756     50757  +12672
   128        27456       31756  35957     57467   +6710
   256        31296       27916  47991  too late       -
```

That's too hopeful, since a real game has to move its sprites before the copier can draw them. It then waits for the copier, and flips to the new picture when the frame ends. So the demo also prices four pictures that are made that way, in a run of eight frames.
```
colors  video slots  slots left  waits  done at    delay  pictures  late  least slack  speed
     2        35328      438368     12   238944        -         4     0        40266   100%
     4        66048      407648     12   238944        0         4     0        35860   100%
     8        96768      376928   3948   238944        0         4     0        29110   100%
    16       127488      346208     12   238944        0         4     0        22166   100%
    32       158208      315488   3956   238944        0         4     0        10367   100%
    64       188928      284768  10764   238944        0         4     0         3275   100%
   128       219648      254048  25356   477888  +238944         4     4        -3957    50%
   256       250368      223328  79104   477888        0         4     4       -13233    50%
```
By the first table, 128 colors fit a frame of 59,736 slots with 2,269 to spare. With its real waits the game is 3,957 slots late, and runs at half speed.

## Plans
A plan describes a *run* of `lines` lines, each of which has `line_slots` slots. A run can span many frames, and times are counted in slots from its start. The plan has a list of jobs for each unit.

| List | Item | What it does |
|-|-|-|
| `video` | `Band` | Reads a row of bytes on each of its lines, in reserved slots. Start a new band to change mode. The slots come from `Mode.slots()`, or from `Slots.of` for any other pattern. |
| `sound` | `Sample` | Reads in reserved slots on each line until it has all its bytes, or over and over if it `loops`. Several can play at once. |
| `copier` | `Blit` | Copies or fills a block, in order. A copied byte takes two slots, and a filled one takes one. It may wait for the slot `not_before`, and for the step `after_step`. |
| `processor` | `Step` | Does a `:read`, `:write`, `:work`, `:wait_until`, `:wait_blit` or `:flip`, in order, and stalls until it gets each slot. |

Video and sound come first. A `:greedy` blit takes all the other slots, and a `:polite(n)` one yields once the processor has waited for n. core/plan.stet describes every field, and NOTES.md has the finer rules, such as which of several faults a plan is refused for.

To hold a note, give a sample `loops: true`: after its last byte it goes back to its first in its very next slot, and it plays until the run ends. Its stream lists every pass, each read afresh from the memory, so a game can change a waveform while it plays.

| Call | What it returns |
|-|-|
| `run(plan, memory)` | The `memory`, the `video`, `sound` and `processor` streams, and the `schedule`. |
| `deal(plan)` | Just the schedule, which needs no memory: its `chart`, `blits_done`, `steps_done`, `processor_waits` and `slack`. |
| `color_costs(counts, plan_for)` | A `Cost` for each number of colors, which `cost_table` lays out. |
| `chart.owner(slot)`, `count`, `total`, `line_text` | Who had a slot, how many a unit had, or a drawing of a line. |

The run stops after its last line. A blit or a step that isn't finished by then is missing from `blits_done` or `steps_done`, and an unfinished sample has a short stream. A plan that can't be run, such as one that reserves a slot twice or reaches outside the memory, fails with a `Problem` before any access is made. `deal` and `color_costs` have no memory, so they don't check addresses, and may price a mode that wouldn't fit.

### Waiting and flipping
Jobs are numbered from 0 in each list. A blit with `after_step: n` starts once step n is done, and `:wait_blit(n)` rests until blit n is. Handing over takes no slot, and resting isn't counted as a wait.

A frame ends after every `frame_lines` lines. A `:flip` rests until the first end of a frame that's at or after the moment when it's reached, and later than the previous flip was done. It doesn't wait for the copier, or change what video or sound fetches. Each flip that's done within the run is a picture, which was due a frame after the previous flip was done, or after the run's start. `slack` lists that time less the moment when each was reached, and a `Cost` has `pictures`, `late`, `least_slack` and `speed`. The table shows those if any row has a picture or an overdue flip.

The first flip that isn't done within the run is *overdue* if it was due at or before the run's end, whether or not the processor reached it. It's no picture, so it isn't in `pictures` or the schedule's `slack`, but it keeps a frozen game from looking fast:
- `late` counts it too, once.
- `speed` is 100 times the pictures, divided by all the frames that ended within the run, and rounded down. It may be 0. With no overdue flip, only the frames up to the last picture count.
- `least_slack` takes in its slack if it was reached, even at the run's very end. Otherwise that can't be known, so `least_slack` is none and the table shows `-`. A longer run may give the missing slack.

`deal`, `run` and `color_costs` refuse a job that would wait forever, even if the run would end first: `:no_such_job` for a number past the end of its list, `:no_frames` for a flip when `frame_lines` is 0, and `:deadlock` if the copier and the processor would wait for each other.

### Limits
- **A line has at most 65,536 slots,** numbered up to 65,535. `deal`, `run` and `color_costs` refuse a longer one with `:line_too_long`, and so do `Slots.of` and `Mode.slots` if they'd return a later slot.
- **The jobs of a `run` may ask to fetch at most 2^32 bytes,** or it refuses with `:streams_too_large`. That's the sum of each band's lines times its slots, each sample's size and each processor read's size, even if the run would end first. A looping sample counts every byte that it fetches in the run, in place of its size, so this limits how long a `run` can hold a note. Blits and writes don't count. `deal` and `color_costs` return no streams, and accept such a plan.

A plan within both limits still needs room for its answer, which is the chart and up to 4 GB of streams. Without that room, the program stops.

## Speed
bench/minute.stet runs a minute of a game: 215 million slots, 148,000 blits and 5.4 million steps. Build it with `stet build bench/minute.stet -o tmp/minute`.

| Part | Four cores | One core |
|-|-|-|
| Drawing into a hidden playfield | 120 ms | 205 ms |
| Drawing into the one being shown | 125 ms | 205 ms |
| A title screen | 7 ms | 12 ms |
| Pricing eight numbers of colors | 275 ms | 545 ms |

Those times include freeing each plan, which takes about 30 ms, but not making it, which takes about 90 ms. The peak is 460 MB, of which the plan is 300 MB and the outcome 150 MB.

- **Dealing.** Each different line's reserved slots are kept once, as bit masks. The processor's slots are dealt 64 at a time, or a whole short step at a time from a table of masks. A stretch that's idle, or that the copier or the reserved slots have all of, is skipped.
- **Long lines.** A line's masks take half a byte a slot, even if it's idle. Dealing holds two copies at its peak, which is about 64 KB for each different line of the longest length, or 1.3 GB for 20,000 of them. The chart keeps half of that.
- **Reads and writes.** Each unit makes its accesses in bulk. They're only put in order, and at worst stepped through, where one unit may write what another touches.
- **Loops.** A looping sample is copied a pass at a time. A minute of four voices takes 1 ms with 32-byte waveforms, and 25 ms with one-byte ones.
- **Threads.** A plan with thousands of jobs uses every core, and gives the same answers. It's quickest if the game finishes each frame before a `:wait_until` for the next, and if the processor stays off the memory that the other units use. A plan with a `:flip` is always dealt on one core, and `STET_CORES=1` keeps any plan to one.
- **A wrong guess wastes work.** `deal` and `run` cut a plan with over 8,192 steps and no `:flip` into pieces, at some of its `:wait_until`s, on the guess that the game has caught up by each. If it hasn't, the pieces are thrown away, and the plan is dealt again on one core. The waste stops growing however far behind the game is, but it can reach about 20 times the pages that the chart really needs, and a few dozen more for each piece. One plan peaks at 735 MB when it's cut, and at 46 MB without the empty steps that get it cut. `STET_CORES=1` doesn't prevent that. `color_costs` never cuts a plan.
- **The chart** takes a bit a slot while the processor is using memory, in pages of 2 KB, and nothing for a long rest, though the access after it may start a new page. `color_costs` makes none. `owner` takes about 10 ns, so use `count` or `line_text` for many slots. But `count` may take time in step with its range, so for a running total, add up each line's count and don't start from slot 0 every time.

bench/main.stet and bench/unusual.stet time other loads. A tiny plan takes 1.5 µs. A `:polite(0)` copier that's starved of its last byte takes about 35 ns a slot. The slowest of them, at over 90 ns a slot, is 32 voices that loop over the same 32 bytes while a greedy fill keeps rewriting those. A minute of that takes 20 s or more, and more voices take longer still.

## What's proved
These hold for every plan that `deal` and `run` accept. They're about who has each slot, the memory and the streams. The schedule's exact times, waits and slack are only tested, and so is every number from `color_costs`.
- **No slot is dealt twice.** No two units have the same slot, and nor do two bands or samples.
- **Video and sound get every slot of the run that they asked for,** and no other. Which slots a `Mode` asks for is only tested.
- **Skipping ahead changes nothing in the chart.** It's the one that stepping through each slot gives, by the rules in core/rules.stet, and `chart.owner` and `count` report it correctly.
- **A polite copier yields.** A blit never takes a slot from a processor that has waited as long as that blit promised. Video and sound may still keep the processor waiting.
- **No slot is wasted.** None is idle while the copier or the processor wants one.
- **No job gets a slot before what it waits for is done.** A blit has none until its `after_step` is done, and the steps after a `:wait_blit` have none until that blit is.
- **There's no deadlock.** The copier and the processor are never both waiting for each other, and neither waits for a job or a frame that the plan doesn't have. The run may still end before they finish.
- **Every read sees exactly the writes from earlier slots.** The memory and all the streams that `run` returns are those of making one access at a time, as in access/moves.stet.
- **A looping sample never skips or repeats a byte at the join.** If it has any bytes, its stream has one for each of its slots up to the run's end. Counting from 0, fetch k is what was at `address + k % size` in that fetch's slot.

It's also proved that `deal` and `run` never accept a line of more than 65,536 slots, that no `Slots` has a slot past 65,535, and that `Slots.of` refuses just the lists that have one.

### Where the proofs stop
- They say nothing about any other refusal, or about a call that panics, runs out of memory or never ends. Indexes and sums are checked at run time, so one that's out of range stops the program.
- They assume that several threads give the same answer as one.
- They can't show that core/rules.stet and access/moves.stet say what SPEC.md means. The tests' model is a second reading of it.
- The check of a block's addresses is proved to pass exactly when all of its rows are in the memory. That each job gets this check is only tested.
- A program's own claims can rely on these, and its first `stet prove` then takes about a minute. A program with no claims proves nothing.

### What's only tested
The tests check these things, and no proof does.
- That a valid plan is accepted, and runs to its end without a panic. Each shortcut that dealing takes is tested at its edges.
- That skipping is quick. Random plans are given stretches of 2^47 lines that are idle, as in a rest for a blit or a frame, or that the copier or video has all of. So are plans of tens of thousands of steps, under a limit on time and memory.
- That bands and samples that have ended don't slow later writes.
- That a cost never shows 0 late or a speed of 100% if a flip missed a due time.
- That a refusal has the right reason, and names the right job.
- The limit of 2^32 bytes, to the byte, and that whatever is over either limit is refused without running out of memory.
- The exact `blits_done`, `steps_done`, `processor_waits` and `slack`.
- `Mode.slots`, `color_costs`, `cost_table`, and the chart's `total`, `line_text` and `next_busy`.

The tests compare every output with a plain model that steps through each slot, on random plans with and without waits, flips and loops, on extreme numbers, on races over a single byte, on whole frames and on games that are long enough to be dealt in pieces. test/minute.sh checks the whole minute on real threads. test/import.sh runs the two examples above, and slow/import-claims.sh proves a program whose own claims rely on the package.
