# metering
A script machine for running many sellers' scripts in one process. It bills every string, list, record and frame to a seller's memory quota, shared values included, and refuses an operation that wouldn't fit before it allocates. It also reports each script's peak use and the instructions responsible.

Add it to a project with `stet add DIR market/metering`, where DIR is this folder.

```stet
import market/metering { Function, Machine, Script }

fn main() {
  // A script is built by calls. This one repeats a shared string as often as its argument says.
  var f = Function("banner", parameter_count: 1)
  f.give_back(f.repeat(f.load_shared("slogan"), f.parameter(0)))
  script = Script.link(f)

  var machine = Machine()
  machine.publish("slogan", :string("Sale! "))
  ann = machine.add_seller(quota: 10_000)

  for count in [2, 1_000_000_000_000] {
    machine.start(ann, script, [:int(count)])
    match machine.run(ann, max_steps: 1000) {
      :finished => Console.print("{machine.result(ann)}")
      :faulted(location, fault) => Console.print("{location}: {fault}")
      :over_quota(location, refusal) => Console.print("{location} {refusal}")
      :paused => Console.print("it ran out of steps")
    }

    // A script that was refused or paused holds its memory until it's run again or canceled.
    machine.cancel(ann)
  }

  if machine.peak(ann) is some(peak) { Console.print("{peak}") }
}
```
```text
"Sale! Sale! "
banner[1] repeat needs at least 6000000000064 bytes, and the quota has 9850 left
peak of 150 bytes, reached at banner[0] load_shared
            80  banner start
            70  banner[0] load_shared
```
demo/main.stet has two sellers who take turns. Build it with `stet build demo/main.stet -o tmp/demo`.

## Scripts
A `Function` has a method for each instruction, and core/builder.stet describes them. Most return a new slot that holds their answer, or write the slot that you pass as `into`. `Script.link(main, helpers)` makes a script that any number of sellers can run.

| For | Methods |
|-|-|
| Slots | `parameter`, `slot`, `assign`, `clear` |
| Numbers and tests | `int`, `bool`, `add`, `subtract`, `multiply`, `divide`, `remainder`, `equal`, `less` |
| Strings and lists | `string`, `to_string`, `list`, `append`, `extend`, `repeat`, `slice`, `size`, `item` |
| Records | `record`, `set_field`, `field`, `field_names` |
| Shared values | `load_shared`, `load_part`, `shared_size`, `load_slice` |
| Control | `label`, `place`, `here`, `jump`, `jump_if`, `jump_unless`, `call`, `give_back` |

Values are immutable. `append`, `extend` and `set_field` give their slot a new value, and every other reference keeps the old one.

**A call hands a value over** if its `into` slot is also one of its arguments, as in `f.call("push", [list, item], into: list)`. Once the call is accepted, that slot no longer refers to the value. So if the script made it and nothing else refers to it, the helper's `append`, `extend` and `set_field` need only the room and time that they would in the caller. A refused call leaves the slot alone.

**A list that's still in a record's field is copied** by each `append`, since the field is another reference. That takes quota for a second list, and time for all its items, so building 50,000 items that way takes about 9 s, and 250,000 take minutes. Take the list out while you add to it, and 250,000 take 40 ms:

```stet fragment
f.field(record, name, into: list)
f.set_field(record, name, nothing)  // This slot is never written, so it holds nil.
f.append(list, item)
f.set_field(record, name, list)
```

A function's name may have at most 255 bytes, since a report repeats it. `Script.link` fails with `name_too_long` for a longer one. Names of fields and of published values have no limit.

A slot or a label belongs to the function that made it. Passing it to another panics at that call, whatever the two are named. The one exception is two functions with the same name and parameter count that were built by the same calls, up to and including the one that made the slot or label, as a copy is. It means the same in both, so both accept it. A parameter's slot counts as made with its function.

## Reading part of a shared value
`load_shared` needs quota for the whole value. These three take its name and a path, and need quota only for what their answer reaches and the script didn't already.

| Method | Gives |
|-|-|
| `load_part` | The shared part itself, and not a copy |
| `shared_size` | That part's `size`. It bills nothing, so it's never refused |
| `load_slice` | A `slice` of that list or string, or of that record's `field_names`. The new list or string is the script's own, and its items are the shared ones |

A path is a list of slots, of any length, and each one's value is a step. A number picks a list's item, from 0, and is out of range if there's none. A string picks a record's field, or nil if it's missing. Any other step has the wrong type.

```stet
import market/metering { Data, Function, Machine, Script }

// Gives the title of the product whose position is its argument.
fn lookup() -> Script {
  var f = Function("lookup", parameter_count: 1)
  f.give_back(f.load_part("catalog", [f.parameter(0), f.string("title")]))
  Script.link(f)
}

// Adds up every price. Its argument is the number of products in a page.
fn total() -> Script {
  var f = Function("total", parameter_count: 1)
  (size, price) = (f.shared_size("catalog", []), f.string("price"))
  (sum, start) = (f.int(0), f.int(0))
  (load, done) = (f.label(), f.label())

  next_page = f.here()
  f.jump_unless(f.less(start, size), done)
  end = f.add(start, f.parameter(0))
  f.jump_if(f.less(end, size), load)
  f.assign(size, into: end)  // The last page may be short.
  f.place(load)

  // The previous page goes first, so that the quota needn't hold two.
  page = f.slot()
  f.clear(page)
  f.load_slice("catalog", [], start, end, into: page)
  f.assign(end, into: start)

  index = f.int(0)
  next_product = f.here()
  f.jump_unless(f.less(index, f.size(page)), next_page)
  f.add(sum, f.field(f.item(page, index), price), into: sum)
  f.add(index, f.int(1), into: index)
  f.jump(next_product)

  f.place(done)
  f.give_back(sum)
  Script.link(f)
}

fn product(number: Int) -> Data {
  :record(Map.of_pairs([("price", :int(number)), ("title", :string("Product {number}"))]))
}

fn main() {
  var machine = Machine()
  machine.publish("catalog", :list(List.filled_by(10_000, product)))  // It costs 3.6 MB.
  ann = machine.add_seller(quota: 15_000)

  for (script, argument) in [(lookup(), 1234), (total(), 30)] {
    machine.start(ann, script, [:int(argument)])
    if machine.run(ann, max_steps: 1_000_000) is :finished and machine.peak(ann) is some(peak) {
      Console.print("{machine.result(ann)}, with a peak of {peak.bytes} bytes")
    }
  }
}
```
```text
"Product 1234", with a peak of 225 bytes
49995000, with a peak of 11487 bytes
```

**A script never pages through two editions.** Each `publish`, `publish_part` or `publish_result` makes a new edition of its name, even of the same value. The first of these three instructions to succeed on a name ties the script to that edition until it ends, and one that later finds another faults with `republished`. You can then start the script again. A tie keeps no value alive and isn't billed, and `load_shared` neither makes one nor checks one.

Faults come before any refusal, in this order: the name isn't published, the edition differs, the first bad step, and then whatever `size` or `slice` would find wrong.

## Changing part of a shared value
`publish_part` takes a published name, a path and some data, and puts the data at the end of the path. The path is a list of `Data`, whose steps are read as `load_part` reads them.

```stet
import market/metering { Data, Machine }

fn product(number: Int) -> Data {
  :record(Map.of_pairs([("price", :int(number)), ("title", :string("Product {number}"))]))
}

fn main() {
  var machine = Machine()
  machine.publish("catalog", :list(List.filled_by(10_000, product)))

  machine.publish_part("catalog", [:int(1234), :string("price")], :int(999))
  Console.print("a new price: {machine.marketplace_bill()} bytes")

  machine.publish_part("catalog", [:int(1234), :string("color")], :string("red"))
  Console.print("a new field: {machine.marketplace_bill()} bytes")

  machine.publish_part("catalog", [:int(10_000)], product(10_000)) catch fault {
    Console.print("a new product: {fault}")
  }
}
```
```text
a new price: 3578954 bytes
a new field: 3579122 bytes
a new product: a position or a count is out of range
```

- The last step may add a field to a record, but a list never grows. Nil is stored like any other data, and an empty path replaces the whole value.
- It fails with the `Fault` that `load_part` would give for that name and path, and then changes nothing.
- **Each change is a new edition.** A script keeps what it has already loaded, and one that's paging through the name faults with `republished`, whichever part changed. So it's best to make changes together, between such scripts.

A price change in this catalog takes about 0.2 µs, where publishing it again takes 1.5 ms, and later loads are as quick as before. Speed, below, has the exceptions.

## The machine
| For | Methods |
|-|-|
| Sellers | `add_seller`, `set_quota`, `quota` |
| Running | `start`, `run`, `cancel`, `is_running` |
| Metering | `bill`, `peak`, `marketplace_bill` |
| Results | `result`, `discard_result` |
| Sharing | `publish`, `publish_part`, `publish_result`, `withdraw` |

## The bill
A seller pays for its script's frames, and once for each value that can be reached from their slots. Numbers, Bools and nil cost only the slot or item that holds them.

| Thing | Bytes |
|-|-|
| A string | 64, and 1 for each byte |
| A list | 64, and 16 for each item |
| A record | 64, and 32 for each field. Its names are strings, and are billed as such |
| A frame | 32, and 16 for each slot |

- **A new value has to fit beside the one that it replaces.** But if the script made a value and refers to it just once, `append`, `extend` and `set_field` need room only for what they add. Naming one slot twice in `extend` isn't a second reference, but putting a list or a record inside itself needs room for both.
- **A shared value is stored once, and each seller that reaches it pays in full.** So nobody's bill goes up when someone else lets go.
- **A result moves to the marketplace's bill** when its script finishes, and stays there until it's discarded or the seller starts another script. Published values are on that bill too, and it has no quota.
- **The bill isn't the process's size.** Most values take less than their price, but a number that needs all 64 bits takes 24 bytes and is billed as its slot. The bill leaves out a script's code and its ties, and the report's 4 bytes for each instruction and 32 for each that has been charged. A walked shared value takes about 50 bytes a part to count, which is three times the price of a list of 64-bit numbers, and a copy from `result` can take over three times its price too. Room that has been freed is also kept for reuse. A script that filled a 100 MB quota with frames, then each size of value in turn and then a string made the process 247 MB.
- **Publishing sets aside room for measuring,** so that a load can be refused without allocating. That's a sixteenth of the shared heap's size, plus a reserve as large as that heap, which is touched only as needed. It's on no bill. A copy of a `Machine` lacks the reserve, and takes it when it first needs it, which may be for a load that's refused.
- **A seller's spare room follows its own script.** Scripts take turns in up to eight workspaces that the machine keeps, each from a script that held at most 256 KB. One that has to wait gives up the room that others left there, if that's out of proportion to its own. In test/room.stet, 5,000 small sellers that wait after large ones take 7 MB. A script also gives up its own spare room when its quota is set to under half of what it has held.

## Speed
test/day.stet is a marketplace's day: 1,000 sellers make 500,000 runs of about 100 instructions, among catalog searches and runaway lists, and the host reads every bill, result and report. It takes 3 s and 63 MB. The other times are from test/full_size.stet. All are on one core of a noisy machine.

| Work | Time |
|-|-|
| A pass of a loop with six instructions of arithmetic | 17 ns |
| A pass that makes a string, bills it and frees another | 32 ns |
| A pass that loads a small shared value and drops it | 80 ns |
| 100 sellers loading a catalog of 10,000 products, and adding up its prices | 50 ms |
| Collecting 5,000, 50,000 and 500,000 products of a list by `load_part` | 1, 10 and 230 ms |
| The same from a record, by product code | 2, 20 and 360 ms |
| Publishing a catalog of 10,000 or 500,000 products again | 1.5 and 100 ms |
| Changing one of its prices | 0.2 and 0.4 µs |
| Changing a price while a waiting script has the current edition whole | 0.25 and 28 ms |
| A script that loads it whole and ends, before or after either kind of change | 0.2 µs for both |
| A script that adds 500,000 fields to a record and reads each, in any order | 0.1 to 1 s |
| Adding 500,000 products to a record by `publish_part`, with a read after each | 1 s |
| Building a list of 250,000 strings through a helper | 20 ms |
| Adjusting the quota of a script that holds 86 MB, and running 1,000 steps | 2 µs |
| Stopping a runaway list at 256 MB, and freeing it | 0.1 s |
| Stopping a runaway record at 256 MB, whose names count up from "0" | 1 s |

- **Copying a reference changes one count,** and the peak report adds constant work to each charge. When a script ends, its values are read once to check its bill, which is about 6% of the day, and are then freed all at once.
- **Loading a shared value usually doesn't walk it.** The seller pays its known price. Each time that the script lets go of the value, its memory is searched, and only the parts that it kept are walked. So load a large value before a loop, and not inside it.
- **A value is walked,** at about 50 ns a part, if it's a published result that refers to other shared values, if it has few parts beside what the script already holds, if the script holds eight others whole, or if its whole price doesn't fit in the quota. `publish_result` also walks a result once, to price it.
- **Reading a part takes time for its path and what it loads.** A field is found by a binary search. The part is walked unless the script already reaches it, and measured first if the whole value wouldn't fit in the quota.
- **Fields can be added in any order.** Once a new field would move more than about 500 others, the record is cut into pages, and an addition moves only the rest of its page. Pages grow with the square root of the record's size. Scattered names are the slowest, and fill a quota of 256 MB in about 4 s.
- **A change takes time for its path, the new data and the part that it replaces.** But if a script, a result or another name also has a list or a record on the path, the path is copied from there down, at about 25 ns an item. The copies share their items, so the other products are never copied.
- **Whole loads are as quick after a change,** whoever else still has earlier editions. There are two exceptions. A script that itself still has an earlier edition whole walks the new one. And a value from `publish_result`, once changed, is measured and walked by each load until it's published again. Neither makes `load_part` walk more than its part.
- **`set_quota` takes constant time,** unless it makes the script give up room, which copies its values. That happens once, and not again until the script has held over twice its quota again.
- **Building and linking take about 0.2 µs an instruction,** mostly for the digest that tells one function's slots from another's. So link a script once, and keep it.
- **`max_steps` counts instructions and not time,** and one instruction can take time in proportion to the quota.

To find your way in core/, start with word.stet and heap.stet for how values are stored, store.stet, bundles.stet, loans.stet and store_changes.stet for sharing, and interpreter.stet for the instructions. sprint.stet is the interpreter's fast path. The machine's claims are in metering.stet, and their terms are in isolation.stet.

## What's proved and what's tested
The main rule, that a bill is exactly the price of what the seller can reach, is **not proved**. Parts of it are, its totals are checked whenever a script ends, and the tests audit all of it after each step. The marketplace's bill is only tested.

### Proved
These hold for calls that return. Nothing proves that a call won't panic.

| What holds | Where the proof stops |
|-|-|
| A bill is never negative, and never above its quota. | It's about the number on the bill, and not the process's memory. |
| `add_seller` gives a new seller its quota and no bill. `set_quota` sets the quota, and fails just when that's below the bill. | |
| `start` bills the first frame and the arguments at the table's prices, however they're nested. It fails just when that doesn't fit or the call is a misuse, and then changes nothing. Its refusal gives the whole price, and pricing never allocates. | That the copy in the machine is the same as the data is only tested, and so is that deep data doesn't overflow the stack. |
| A script that finishes, faults or is canceled has a bill of zero, and is no longer counted as holding any shared value. | That its refunds match its charges is checked at run time. That the memory is freed is only tested. For the counts, see Shared values, below. |
| An instruction that's refused or faults changes nothing. A fault then ends the script. | It's about that one instruction, so the earlier steps of the same `run` keep their effect. A script's first `run` also moves it into a workspace, even if its first instruction is refused. |
| A refusal by `run` asks for more than the quota has left, and says truly what's left. | That it asks for no more than the instruction needs is only tested, and so is that a script makes any progress. |
| An empty record, and a string made by `string`, `to_string`, `repeat` or `slice`, are charged at exactly their price. | The price here is the code's own, and that it matches the table is only tested. Some of `extend`'s charges and some refunds of strings are proved too. The other charges and refunds are checked at run time, in total. |
| Nothing that's done for one seller changes another's bill, quota, report, frames, arguments or result. Publishing, changing a part and withdrawing change nobody's, except that `publish_result` makes that seller's result a shared value. | It doesn't cover the shared values inside a frame or a result. See Shared values, below. |
| A shared value that one seller's running script holds is never changed or freed by a call for another seller, or by `withdraw`. `run` and `cancel` also leave intact the shared values that the marketplace holds, whether they're published or in a result. | `publish`, `publish_part` and `publish_result` aren't covered. See Shared values, below. That a script's own values don't change is only tested. |
| When `load_part`, `shared_size` or `load_slice` answers, the script is tied to the edition that the name has then. `run` and `set_quota` never change or drop a tie while the script is running. Each publishing, and each change of a part, gives its edition a number that no earlier one had. | That the answer is the right part of that edition is only tested. So are which fault a tied script gets, that `load_shared` ignores ties, and that a new script has none. |
| A `publish_part` that fails changes nothing. It fails with `not_published` just when the name isn't published, and otherwise only for a path that isn't empty, with `wrong_type` or `out_of_range`. Other names keep their editions. | That a good path is accepted, and that a bad one gets `load_part`'s fault, is only tested. So are the changed value's contents and bill. |
| `shared_size` is never refused, and charges nothing. | That `load_part` and `load_slice` need quota only for what they newly reach is only tested. |
| A report's blame adds up to its peak. The peak is never below the bill. `start` sets it to the bill, `run` never lowers it, and `cancel` and `set_quota` leave it alone. | That it's no higher than the bill has been is only tested. So are which instructions are blamed, and their order. |
| `Script.link` fails with `name_too_long` just when a function's name has over 255 bytes, and no part of a report's blame has a longer one. | Which name the error holds is only tested. So is that the whole report is in proportion to its peak. |

**Shared values.** What's proved about them rests on the tests, since all of this is only tested:
- That `publish`, `publish_part` and `publish_result` leave intact what a script, a result or another name already has, and that a name loads what was published.
- That those three calls keep shared values from overlapping in memory, and keep an exact count of the scripts that hold each. The proofs assume this. It's proved of a new machine and of every other call.
- That a script is counted as holding every shared value that it can reach, whichever edition that's from, and the marketplace every one that's published or in a result.
- That `start`, `discard_result` and `withdraw` free nothing that another result or name still needs.

### Checked at run time
If one of these fails, the machine has a bug. It panics, which stops every seller.
- When a script ends, its bill equals the price of its frames and values, worked out afresh from the values themselves.
- At the same time, the values' counts add up to the references to them. Both checks are of totals, so two slips that cancel would pass, and so would a slip that's undone before the script ends.
- The store changes a count, or frees a value, only at the address of a live value.
- No refund is more than its instruction was charged.

### Only tested
- **That the bill is exactly what the seller can reach,** that the right instructions are blamed, and what each instruction computes. Three sellers take turns at random programs, which use every instruction, up to four functions and frames of many sizes. After each step they're compared with a model that walks the whole heap.
- **That a value which a script can reach never changes, and that nothing leaks.** After each of those steps, an audit works out every count, charge, hold and loan again, and compares each value with the model's.
- **That a changed name has the same contents as an edited copy that's published,** in tests/changes.tests. Random changes are also made among the random programs' steps, and audited with them.
- That a call hands its value over, that a value is extended by itself in place, and that a large record's pages keep its names in order, in tests/calls.tests, tests/growth.tests and tests/large_records.tests.
- That the fast path does what the interpreter does, and that every outcome, refusal, bill, result and report is the same as that of tests/plain, which is this machine without its tuning.
- That a refusal comes before the allocation, and that an instruction which just fits is accepted. Each instruction that pays is refused by one byte while its allocations are counted. They're also counted for each single step of the random programs that's refused.
- That counts are right past 16 bits, for each way of making a reference.
- That a waiting or idle seller keeps no room that an earlier script needed, or that's out of proportion to a lowered quota, in test/room.stet.
- That deep nesting, runaway lists and records, and endless recursion are handled at a quota of 256 MB, and that a few kinds of repeated load stay cheap, including half a million reads of parts and loads after changes, in test/full_size.stet. It also times fields added in any order, lists built by a helper and changes of a quota.
- That `start`, `publish`, `publish_part` and `Data.text` take data that's a million deep or has thousands of deep branches, and don't stall on it, in tests/nesting.tests and test/deep_data.stet.
- That another function's slot or label panics, in tests/ownership.tests, which tries functions that differ in any one method or argument. Each call compares SHA-256 digests of the functions' calls, so it relies on those not colliding.
