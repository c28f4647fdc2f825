# arbiter
In a cheap console, video, sound, a block copier and the processor all take turns at one memory. Give this package your screen modes and jobs, and it deals out every access slot and makes the reads and writes in that order. You get back the memory, the bytes that each unit fetched and a chart of the slots, and can see what each extra color costs the game.

Add it with `stet add PATH/TO/THIS/FOLDER console/arbiter`.

```stet
import console/arbiter { Band, Blit, Mode, Place, Plan, Read, Sample, Slots }

fn main() {
  two_colors = Mode { colors: 2, width: 16, first_slot: 4 }
  sixteen_colors = Mode { ..two_colors, colors: 16 }
  plan = Plan {
    line_slots: 24,
    lines: 2,
    video: [
      Band { first_line: 0, lines: 1, slots: two_colors.slots(), address: 0 },
      Band { first_line: 1, lines: 1, slots: sixteen_colors.slots(), address: 17 },
    ],
    sound: [Sample { slots: Slots.of([0]), address: 40, size: 2 }],
    copier: [Blit { from: :fill(7), to: Place { address: 0 }, width: 28, manner: :polite(3) }],
    processor: [:read(Read { address: 48, size: 8, pause: 1 })],
  }

  outcome = arbiter.run(plan, List.filled(64, u8(0)))
  for line in 0..2 { Console.print(outcome.schedule.chart.line_text(line)) }
  Console.print("{outcome.video[1].map(byte => Int(byte))}")
}
```
This prints the chart (**V**ideo, **S**ound, **c**opier, **p**rocessor), and what the second line showed. The beam overtook the fill, and so missed its last bytes.
```
ScccVpccccpcVccpccccpccc
SpccVcVpVcVcVpVcVcVpcccc
[7, 7, 7, 7, 7, 0, 0, 0]
```

demo/main.stet prices a frame of a game in 2 to 256 colors. Build it with `stet build demo/main.stet -o tmp/demo`, and run `tmp/demo`.
```
colors  video slots  slots left  waits   done at   delay
     2         4416       54796   2332     18333       -
     4         8256       50956   4760     20761   +2428
     8        12096       47116  10468     26469   +5708
    16        15936       43276  12565     28566   +2097
    32        19776       39436  22084     38085   +9519
    64        23616       35596  34756     50757  +12672
   128        27456       31756  35957     57467   +6710
   256        31296       27916  47991  too late       -
```

## Plans
A run is any number of lines, so it can span many frames. A slot moves one byte. Times are counted in slots from the start of the run.

| List | Item | What it does |
|-|-|-|
| `video` | `Band` | Reads a row of bytes on each of its lines, in reserved slots. Start a new band to change mode. The slots come from `Mode.slots()`, or from `Slots.of` for any other pattern. |
| `sound` | `Sample` | Reads in reserved slots on each line until it has all its bytes. Several can play at once. |
| `copier` | `Blit` | Copies or fills a block, in order. A copied byte takes two slots, and a filled one takes one. |
| `processor` | `Step` | Does a `:read`, `:write`, `:work` or `:wait_until`, in order, and stalls until it gets each slot. |

Video and sound come first. A `:greedy` blit takes all the other slots, and a `:polite(n)` one yields once the processor has waited for n. core/plan.stet describes every field, and NOTES.md has the finer rules.

| Call | What it returns |
|-|-|
| `run(plan, memory)` | The `memory`, the `video`, `sound` and `processor` streams, and the `schedule`. |
| `deal(plan)` | Just the schedule, which needs no memory: its `chart`, `blits_done`, `steps_done` and `processor_waits`. |
| `color_costs(counts, plan_for)` | A `Cost` for each number of colors, which `cost_table` lays out. |
| `chart.owner(slot)`, `count`, `total`, `line_text` | Who had a slot, how many a unit had, or a drawing of a line. |

The run stops after its last line. A blit or a step that isn't finished by then is missing from `blits_done` or `steps_done`, and an unfinished sample has a short stream. A plan that can't be run, such as one that reserves a slot twice or reaches outside the memory, fails with a `Problem` before any access is made.

## Speed
Slots are dealt 64 at a time with bit masks. Idle lines are skipped, and a line is only stepped through slot by slot if one unit may write what another touches in it, or it has very many tiny jobs. bench/main.stet times ten seconds of a console, which is 36 million slots. That takes about 2 ms when it's idle, 0.1 s with all four units busy, and 0.4 s if every visible line is a race. The chart is held in memory, at half a byte a slot.

## What's proved
- No slot is dealt twice, whether to two units or to two jobs of one unit.
- Sharing slots between the copier and the processor never changes which slots video and sound have. Reserving the right ones is only tested.
- The check of a block's addresses passes exactly when all of its rows are in the memory. That each job gets this check is only tested.

The rest is tested: that a polite copier yields on time, that no slot is wasted, that every read sees exactly the earlier writes, and that skipping ahead changes nothing. The tests compare every output with a plain model that steps through each slot, on random plans, on extreme numbers, on races over a single byte and on whole frames. Memory accesses are also bounds-checked as they run.
