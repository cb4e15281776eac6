# metering
A script machine for running many sellers' scripts in one process. It bills every string, list, record and frame to a seller's memory quota, shared values included, and refuses an operation that wouldn't fit before it allocates. It also reports each script's peak use and the instructions responsible.

Add it to a project with `stet add DIR market/metering`, where DIR is this folder.

```stet
import market/metering { Function, Machine, Script }

fn main() {
  // A script is built by calls. This one repeats a shared string as often as its argument says.
  var f = Function("banner", parameter_count: 1)
  f.give_back(f.repeat(f.load_shared("slogan"), f.parameter(0)))
  script = Script.link(f)

  var machine = Machine()
  machine.publish("slogan", :string("Sale! "))
  ann = machine.add_seller(quota: 10_000)

  for count in [2, 1_000_000_000_000] {
    machine.start(ann, script, [:int(count)])
    match machine.run(ann, max_steps: 1000) {
      :finished => Console.print("{machine.result(ann)}")
      :faulted(location, fault) => Console.print("{location}: {fault}")
      :over_quota(location, refusal) => Console.print("{location} {refusal}")
      :paused => Console.print("it ran out of steps")
    }

    // A script that was refused or paused holds its memory until it's run again or canceled.
    machine.cancel(ann)
  }

  if machine.peak(ann) is some(peak) { Console.print("{peak}") }
}
```
```text
"Sale! Sale! "
banner[1] repeat needs at least 6000000000064 bytes, and the quota has 9850 left
peak of 150 bytes, reached at banner[0] load_shared
            80  banner start
            70  banner[0] load_shared
```
demo/main.stet has two sellers who take turns. Build it with `stet build demo/main.stet -o tmp/demo`.

## Scripts
A `Function` has a method for each instruction, and core/builder.stet describes them. Most return a new slot that holds their answer, or write the slot that you pass as `into`. `Script.link(main, helpers)` makes a script that any number of sellers can run.

| For | Methods |
|-|-|
| Slots | `parameter`, `slot`, `assign`, `clear` |
| Numbers and tests | `int`, `bool`, `add`, `subtract`, `multiply`, `divide`, `remainder`, `equal`, `less` |
| Strings and lists | `string`, `to_string`, `list`, `append`, `extend`, `repeat`, `slice`, `size`, `item` |
| Records | `record`, `set_field`, `field`, `field_names` |
| Shared values | `load_shared` |
| Control | `label`, `place`, `here`, `jump`, `jump_if`, `jump_unless`, `call`, `give_back` |

Values are immutable. `append`, `extend` and `set_field` give their slot a new value, and every other reference keeps the old one.

## The machine
| For | Methods |
|-|-|
| Sellers | `add_seller`, `set_quota`, `quota` |
| Running | `start`, `run`, `cancel`, `is_running` |
| Metering | `bill`, `peak`, `marketplace_bill` |
| Results | `result`, `discard_result` |
| Sharing | `publish`, `publish_result`, `withdraw` |

## The bill
A seller pays for its script's frames, and once for each value that can be reached from their slots. Numbers, Bools and nil cost only the slot or item that holds them.

| Thing | Bytes |
|-|-|
| A string | 64, and 1 for each byte |
| A list | 64, and 16 for each item |
| A record | 64, and 32 for each field. Its names are strings, and are billed as such |
| A frame | 32, and 16 for each slot |

- **A new value has to fit beside the one that it replaces.** But if the script made a value and refers to it just once, `append`, `extend` and `set_field` need room only for what they add.
- **A shared value is stored once, and each seller that reaches it pays in full.** So nobody's bill goes up when someone else lets go.
- **A result moves to the marketplace's bill** when its script finishes, and stays there until it's discarded or the seller starts another script. Published values are on that bill too, and it has no quota.
- **The bill isn't the process's size.** Most values take less than their price, but a number that needs all 64 bits takes 24 bytes and is billed as its slot. The bill leaves out a script's code, and the report's 4 bytes for each instruction and 32 for each that has been charged. Room that has been freed is also kept for reuse. A script that filled a 100 MB quota with frames, then each size of value in turn and then a string made the process 247 MB.

## Speed
test/day.stet is a marketplace's day: 1,000 sellers make 500,000 runs of about 100 instructions, among catalog searches and runaway lists, and the host reads every bill, result and report. It takes 3 s and 63 MB. The other times are from test/full_size.stet. All are on one core of a noisy machine.

| Work | Time |
|-|-|
| A pass of a loop with six instructions of arithmetic | 17 ns |
| A pass that makes a string, bills it and frees another | 32 ns |
| A pass that loads a small shared value and drops it | 80 ns |
| 100 sellers loading a catalog of 10,000 products, and adding up its prices | 50 ms |
| Stopping a runaway list at 256 MB, and freeing it | 0.1 s |

- **Copying a reference changes one count,** and the peak report adds constant work to each charge. A script's own values are freed all at once when it ends.
- **Loading a shared value usually doesn't walk it.** The seller pays its known price. If the script lets go of the value before it ends, its memory is searched once, and only the parts that it kept are walked.
- **A value is walked,** at about 50 ns a part, if it's a published result that refers to other shared values, if it's small beside what the script already holds, if the script holds eight others whole, or if it might not fit in the quota.
- **`max_steps` counts instructions and not time,** and one instruction can take time in proportion to the quota.

To find your way in core/, start with word.stet and heap.stet for how values are stored, store.stet and loans.stet for sharing, and interpreter.stet for the instructions. sprint.stet is the interpreter's fast path.

## What's proved and what's tested
**Proved,** for calls that return:
- A seller's bill is never negative, and never above its quota.
- A script that finishes, faults or is canceled has a bill of zero. That it also lets go of its shared values is only tested.
- A `start` that fails changes nothing. Nor does an instruction that the interpreter refuses or faults, though after a fault the machine ends the script. That the fast path, which tries it first, has changed nothing is only tested.
- Nothing that's done for one seller changes another's bill, quota or report. Publishing and withdrawing change nobody's.
- The bytes that are recorded for each instruction at the peak add up to the peak. Putting them in order for the report is only tested.

**Only tested:**
- That the bill is exactly what the seller can reach, that the right instructions are blamed, that shared values stay intact, that nothing leaks, and what each instruction computes. Three sellers take turns at random programs, and after each step they're compared with a model that walks the whole heap.
- That every outcome, refusal, bill, result and report is the same as that of tests/plain, which is this machine as it was before it was tuned. The two are compared on random calls and on a small day.
- That an operation which fits is accepted.
- That a refusal comes before the allocation. Every instruction is written to pay first, and `repeat` is tried with sizes that no computer could allocate.
- That deep nesting and runaway scripts are handled at a quota of 256 MB.
