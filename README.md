# metering
This package lets a marketplace run many sellers' scripts in one process, without one runaway list ruining everyone's day. It bills every string, list, record and frame to a seller's memory quota, and refuses an operation that wouldn't fit before it allocates. It also reports each script's peak use and the instructions responsible.

Add it to a project with `stet add DIR market/metering`, where DIR is this folder.

## Running a script
Your program is the *host*. It builds scripts, adds sellers to a machine, and publishes values for them all to share. A seller runs one script at a time. Its *bill* is the price in bytes of all that the script can reach now, and its *quota* is the most that the bill may be.

```stet
import market/metering { Function, Machine, Script }

fn main() {
  // A script is built by calls. This one repeats a shared string as often as its argument says.
  var f = Function("banner", parameter_count: 1)
  f.give_back(f.repeat(f.load_shared("slogan"), f.parameter(0)))
  script = Script.link(f)

  var machine = Machine()
  machine.publish("slogan", :string("Sale! "))
  ann = machine.add_seller(quota: 10_000)

  for count in [2, 1_000_000_000_000] {
    machine.start(ann, script, [:int(count)])
    match machine.run(ann, max_steps: 1000) {
      :finished => Console.print("{machine.result(ann)}")
      :faulted(location, fault) => Console.print("{location}: {fault}")
      :over_quota(location, refusal) => Console.print("{location} {refusal}")
      :paused => Console.print("it ran out of steps")
    }

    Console.print("the bill is {machine.bill(ann)} bytes")
    machine.cancel(ann)
  }

  if machine.peak(ann) is some(peak) { Console.print("{peak}") }
}
```
```text
"Sale! Sale! "
the bill is 0 bytes
banner[1] repeat needs at least 6000000000064 bytes, and the quota has 9850 left
the bill is 150 bytes
peak of 150 bytes, reached at banner[0] load_shared
            80  banner start
            70  banner[0] load_shared
```

A script that finishes or faults has ended, and its bill is zero. One that's paused or refused is *waiting*, and keeps its memory until you run it again or cancel it. A refused script stays at the refused instruction, so you can raise its quota and carry on.

The last three lines are the *report*. It gives the highest bill of the seller's current or latest script, and blames each of those bytes on an instruction.

In demo/main.stet, two sellers take turns. Build it with `stet build demo/main.stet -o tmp/demo`.

## Prices
A seller pays for its script's frames, and once for each value that can be reached from their *slots*, which are the script's variables. Numbers, Bools and nil cost only the slot or item that they're in.

| Thing | Bytes |
|-|-|
| A string | 64, and 1 for each byte |
| A list | 64, and 16 for each item |
| A record | 64, and 32 for each field. Its names are strings, and are billed as such |
| A frame | 32, and 16 for each slot |

- **A new value has to fit beside the one that it replaces.** But if the script made a value and refers to it just once, `append`, `extend` and `set_field` need quota only for what they add. Naming one slot twice in `extend` isn't a second reference, but putting a list or a record inside itself is.
- **A shared value is stored once, and each seller that loads it pays in full.** So nobody's bill goes up when someone else lets go.
- **The marketplace pays for published values and results,** and has no quota. A result stays on its bill, with any shared values in it, until you discard it or the seller starts another script.

## The machine's methods
| For | Methods, which metering.stet describes |
|-|-|
| Sellers | `add_seller`, `set_quota`, `quota` |
| Running | `start`, `run`, `cancel`, `is_running` |
| Metering | `bill`, `peak`, `marketplace_bill` |
| Results | `result`, `discard_result` |
| Sharing | `publish`, `publish_part`, `publish_result`, `withdraw` |

## Building scripts
A `Function` has a method for each instruction. Most return a new slot with their answer, or write the slot that you pass as `into`. `Script.link(main, helpers)` makes a script that any number of sellers can run.

| For | Methods, which core/builder.stet describes |
|-|-|
| Slots | `parameter`, `slot`, `assign`, `clear` |
| Numbers and tests | `int`, `bool`, `add`, `subtract`, `multiply`, `divide`, `remainder`, `equal`, `less` |
| Strings and lists | `string`, `to_string`, `list`, `append`, `extend`, `repeat`, `slice`, `size`, `item` |
| Records | `record`, `set_field`, `field`, `field_names` |
| Shared values | `load_shared`, `load_part`, `shared_size`, `load_slice` |
| Control | `label`, `place`, `here`, `jump`, `jump_if`, `jump_unless`, `call`, `give_back` |

Values are immutable. `append`, `extend` and `set_field` give their slot a new value, and every other reference keeps the old one.

A call hands a value over if its `into` slot is also one of its arguments, as in `f.call("push", [list, item], into: list)`. Once the call is accepted, that slot no longer refers to the value, so the helper can add to it as cheaply as the caller could.

Passing a slot or a label to another function panics, unless the same calls built both, as with a copy. Placing a label twice panics too.

## Reading and changing part of a shared value
`load_shared` needs quota for the whole value, and faults if its name isn't published. These three instructions take a name and a path, and need quota only for what their answer newly reaches.

- `load_part` gives the shared part itself, and not a copy.
- `shared_size` gives that part's `size`, and bills nothing.
- `load_slice` gives a `slice` of that list or string, or of that record's `field_names`. The slice is the script's own, and its items are the shared ones. A small seller can page through a large catalog this way, if it clears each page before loading the next.

A path is a list of steps, of any length. A number picks a list's item, from 0, and is out of range if there's none. A string picks a record's field, or nil if it's missing. Any other step has the wrong type.

The host puts new data at the end of a path with `publish_part`. The last step may add a field to a record, but a list never grows. Nil is stored like any other data, and an empty path replaces the whole value. A bad name or path fails with the fault that `load_part` would give.

```stet
import market/metering { Data, Function, Machine, Script }

fn product(number: Int) -> Data {
  :record(Map.of_pairs([("price", :int(number)), ("title", :string("Product {number}"))]))
}

fn main() {
  var machine = Machine(), f = Function("lookup", parameter_count: 1)
  f.give_back(f.load_part("catalog", [f.parameter(0)]))

  machine.publish("catalog", :list(List.filled_by(10_000, product)))  // It costs 3.6 MB.
  machine.publish_part("catalog", [:int(1234), :string("price")], :int(999))

  ann = machine.add_seller(quota: 500)
  machine.start(ann, Script.link(f), [:int(1234)])
  if machine.run(ann, max_steps: 10) is :finished { Console.print("{machine.result(ann)}") }
}
```
```text
{"price": 999, "title": "Product 1234"}
```

Each `publish`, `publish_part` or `publish_result` makes a new *edition* of its name, even of the same value, and a script keeps what it has already loaded. The first of the three instructions to succeed on a name *ties* the script to that edition until it ends. If a later one finds another edition, the script faults with `republished`, whichever part changed. So a long script may never finish if you change prices all the time, and it's best to make changes together. A tie keeps no value alive, and `load_shared` neither makes one nor checks one.

A read's faults come before any refusal, in this order: the name isn't published, the edition differs, a step is bad, or `size` or `slice` would find something wrong.

## Limits
- **A quota bounds the prices above, and not the process's size.** Most values take less than their price, but a number that needs all 64 bits takes 24 bytes, and freed room is kept for reuse. Scripts that were written to waste room have made the process 355 MB under a quota of 100 MB.
- **Bookkeeping isn't billed,** so limit a script's size yourself. The bill leaves out its code and ties, and the report's 4 bytes for each instruction and 32 for each that has been charged. Counting a shared value can take each seller 50 bytes a part. Publishing sets aside a sixteenth of the shared values' size for measuring loads, and a reserve as large as they are, which is touched only as needed. A copy of a `Machine` takes that reserve when it first needs it, even for a load that's refused.
- **Spare room follows a seller's own script.** The machine keeps up to eight workspaces, from scripts that peaked at no more than 256 KB. A script that has to wait gives up room that others left there, if it's out of proportion to its own.
- **`result` makes a copy,** which repeats a part for each reference to it and can take over three times its price. It fails if that price would pass the seller's quota, or the value is nested more than 100 deep, unless you pass other limits.
- **`max_steps` counts instructions and not time.** One instruction can take time in proportion to the quota, so run a few at a time and check a clock.
- **A function's name may have at most 255 bytes,** or `Script.link` fails with `name_too_long`. Names of fields and of published values have no limit.
- **`Data` may be of any depth,** for the machine and for its own `price` and `text`. But Stet's `==` can overflow the stack on very deep data.
- **A `Seller` belongs to one machine.** Using it with another may go unnoticed.

## Speed
test/day.stet is a marketplace's day, in which 1,000 sellers make 500,000 runs of about 100 instructions. It takes 3 s and 63 MB. The other times are from test/full_size.stet, which prints many more. All are on one core of a noisy machine.

| Work | Time |
|-|-|
| A pass of a loop that makes a string, bills it and frees another | 32 ns |
| A script that loads a whole catalog of any size, and ends | 0.2 µs |
| Collecting 500,000 products by `load_part` | 0.3 s |
| Publishing a catalog of 10,000 or 500,000 products | 1.5 or 100 ms |
| Changing one of its prices | 0.2 or 0.4 µs |
| The same, while a waiting script has the current edition whole | 0.25 or 28 ms |
| Stopping a runaway list at 256 MB, and freeing it | 0.1 s |

There are two ways to bill a shared value. To *walk* it is to visit and count each of its parts, at about 50 ns a part. That's how a part of a value is billed. A whole value is usually a *loan* instead, for which the seller pays its known price at once. These are the slow cases:

- **Dropping a loan searches the script's memory** for the parts that it kept. So load a large value before a loop, and not inside it or in a helper that it calls.
- **Some whole values are walked and not lent.** That happens if the value has few parts beside what the script already has, or if the script has eight loans, or a loan of an earlier edition. It also happens to a published result that refers to other shared values, or that has been changed.
- **A load is measured first if the whole value wouldn't fit,** by a walk that stops at the quota. So a refusal's `needed` is a lower bound, and raising the quota by just that much each time can take minutes.
- **A change copies its path if anyone else has it.** If a script, a result or another name has a list or a record on the path, it's copied from there down, at about 25 ns an item. Otherwise `publish_part` takes time only for its path, the new data and the part that it replaces.
- **Large records fill more slowly than lists.** A runaway record takes 1 to 4 s to reach 256 MB, and scattered names are the slowest.
- **Setting a quota to under half of what the script has been billed copies its values,** to give up its spare room. That doesn't happen again until it has been billed over twice its quota again.
- **Building and linking take about 0.2 µs an instruction,** so link a script once and keep it.
- **A list that's still in a record's field is copied by each `append`,** since the field is another reference. That needs quota for a second list, and 250,000 items take minutes. Take the list out while you add to it, and they take 40 ms:

```stet fragment
f.field(record, name, into: list)
f.set_field(record, name, nothing)  // This slot is never written, so it's nil.
f.append(list, item)
f.set_field(record, name, list)
```

## What's proved and what's tested
The main rule, that a bill is exactly the price of what the seller can reach, is **not proved**. Parts of it are, its totals are checked whenever a script ends, and the tests audit all of it.

A script or the marketplace *holds* a shared value if the machine has counted it as reaching that value, by a walk or a loan. A value is freed once nobody holds it.

### Proved
The proofs cover calls that return. Nothing proves that a call won't panic.

| What's proved | What's only tested |
|-|-|
| A bill is never negative, and never above its quota. A new seller has its quota and no bill. `set_quota` sets the quota, and fails just when that's below the bill. | A waiting or idle seller keeps little spare room. |
| `start` bills the first frame and the arguments at the prices above, however they're nested, and pricing never allocates. It fails just when they don't fit or the call is a misuse, and then changes nothing. Its refusal gives the whole price. | The machine's copy is the same as the data, and deep data doesn't overflow the stack. |
| A script that finishes, faults or is canceled has a bill of zero, and holds no shared value. | Its memory is freed. |
| An instruction that's refused or faults changes nothing, though a fault then ends the script. Earlier steps keep their effect, and a first `run` still moves the script into a workspace. | A refusal comes before any allocation for the value. |
| A refusal by `run` asks for more than the quota has left, and says truly what's left. | It asks for no more than is needed, and a script makes progress. |
| An empty record, and a string from `string`, `to_string`, `repeat` or `slice`, are charged at exactly the code's own price. `shared_size` charges nothing, and is never refused. | That price is the table's, and each other charge and refund is right. |
| Nothing that's done for one seller changes another's bill, quota, report, frames, arguments or result. Publishing, changing and withdrawing change nobody's, except that `publish_result` makes that result a shared value. The shared values in a frame or a result are covered below. | A script's own values never change. |
| A read of a part ties the script to the name's current edition, and `run` and `set_quota` keep a running script's ties. No two editions have the same number. | The read gives the right part or fault, `load_shared` ignores ties, and a new script has none. |
| A `publish_part` that fails changes nothing, and other names always keep their editions. It fails with `not_published` just when the name isn't published, and otherwise only with `wrong_type` or `out_of_range`, for a path that isn't empty. | A good path is accepted, a bad one gets `load_part`'s fault, and the new contents and bill are right. |
| A report's blame adds up to its peak, which is never below the bill. `start` sets the peak to the bill, `run` never lowers it, and `cancel` and `set_quota` leave it alone. | The bill really reached the peak, and the right instructions are blamed, in order. |
| `Script.link` fails with `name_too_long` just when a name is over the limit, and no part of a report's blame has a longer one. | The error has the right name, and a report's size is in proportion to its peak. |
| A shared value that a running script holds is never changed or freed by a call for another seller, or by `withdraw`. `run` and `cancel` also leave intact those that the marketplace holds. | `publish`, `publish_part` and `publish_result` leave held values intact, and a name loads what was published. `start`, `discard_result` and `withdraw` free nothing that another result or name needs. |

**The proofs about shared values assume** that those values don't overlap in memory, and that the machine has an exact count of the scripts that hold each. That's proved of a new machine and of every call but the three that publish, for which it's only tested. It's also only tested that a script holds every shared value that it can reach, and the marketplace every one that's published or in a result.

### Checked at run time
If one of these checks fails, the machine has a bug. **It panics, which stops every seller.**
- When a script ends, its bill has to equal the price of its frames and values, worked out afresh, and the values' counts have to add up to the references to them. These are totals, so they'd miss two slips that cancel, or one that's undone before the end.
- A shared value is counted or freed only at the address of a live one.
- No refund is more than its instruction was charged.

### How the rest is tested
Three sellers take turns at random programs that use every instruction, while the host changes what's published. After each turn, their bills, reports and values, and the marketplace's bill, are compared with a model that walks everything. An audit also works out every count, charge, hold and loan again. Other random tests compare the machine with an untuned one, and its fast path with its interpreter.

Further tests refuse each instruction by one byte while counting its allocations, and try calls, large records, counts past 16 bits and other functions' slots. The check of a slot compares SHA-256 digests, and relies on their not colliding. The programs in test/ check times, spare room and deep data at full size.

## Finding your way in the code
| For | Read |
|-|-|
| The machine's claims, and their terms | metering.stet and isolation.stet |
| How values are stored | word.stet and heap.stet, in core/ |
| Sharing | store.stet, guest.stet, bundles.stet, loans.stet and store_changes.stet, in core/ |
| The instructions, and their fast path | interpreter.stet and sprint.stet, in core/ |
| When spare room is given up | core/room.stet |
| The comparisons with the model and the untuned machine | pair.tests and twins.tests, in tests/ |
| The tests' helpers | helpers.tests and common.stet, in tests/ |
