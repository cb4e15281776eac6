# Reviews

## 2027-01-08, after `publish_part`
I found one bug, which is about time. I found no wrong bill or answer, no lost value and no unexpected panic.

### Bug: filling a large record takes minutes
**Input.** Under a quota of 256 MB, a script makes a record and then loops forever on `set_field(record, to_string(i), i)`, with i counting up from 0.

**Right answer.** It's refused within a few seconds. SPEC.md is about keeping a runaway from ruining everyone's day, and README.md stops a runaway list at that quota in 0.1 s. The same script takes 0.3 s if i starts at 1,000,000.

**What it did.** It was refused after 324 s, and after 369 s in a second run. The bill was right.

Honest work slows in the same way. With names in no particular order, such as hashed product codes, twice the fields take four times as long:

| Fields | A script, by `set_field` | The host, by a `publish_part` for each product |
|-|-|-|
| 100,000 | 0.6 s | 0.8 s |
| 500,000 | 14 s | 17 s |
| 1,000,000 | 57 s | not tried |
| 2,000,000 | 219 s | not tried |

Publishing a record of 500,000 products at once takes 0.3 s. README.md says that a change "takes time for its path, the new data and the part that it replaces", unless someone else has that record. But with nobody else holding it, adding one product took 2 µs among 10,000 and 70 µs among 500,000.

### For the owner to decide
README.md or NOTES.md admits each of these. I tried them, and each could hurt a user.
1. **Price changes can keep a paging script from ever finishing.** I ran README.md's `total` over 10,000 products in slices of 1,000 steps, and started it again whenever it ended. With one change every 50 slices, none of 100 tries finished. With one every 200, 67 did. The changes were to a title, which it never uses. A seller whose quota can't hold the catalog has no other way to read it. This is the open question in NOTES.md.
2. **A short slice can hold up every seller.** One `run` of 1,000 steps, of a loop that takes a `load_slice` of the whole catalog and clears it, took 0.3 s with 10,000 products and a quota of 4 MB. It took 84 s with 500,000 and 200 MB.
3. **Results can keep old editions alive, with no limit on the total.** 200 sellers each returned the catalog, which was published again before each. The marketplace's bill was then 716 MB, for a catalog of 3.6 MB. The host has to discard results.
4. **A quota doesn't bound the process.** Ten sellers each loaded, by `load_part`, the same list of a million numbers that need all 64 bits. They were billed 160 MB in all, and the process grew by about 410 MB.
5. **A script can mix two editions without a fault.** With a change between its `load_shared` and its `load_part` of one name, it got the old value and then the new.
6. **Another machine's `Seller` is silently taken for one of this machine's.** `result` gave it the result of the seller who was added in the same position.

### What else I tried
- 10,000 random runs of 250 calls, compared with the model and audited after each call. They were heavy in `publish_part`, `publish_result` and waiting scripts, with results and old editions that share parts under three names, and lists and records on both sides of the small size.
- A script that holds and drops twelve editions of one name.
- Changing each place of a published result that has the same list 32,768 to 98,305 times.
- Ten million changes among waiting scripts. Their time and the process's size stayed level.
- README.md's three examples, which print what it shows, and a slot from a function that differs only in the last bit of a 64-bit constant, which panics as it should.

## 2027-01-08, a second review
This one looked at scripts' own values, quotas that change and copies of results. I found three bugs: two about time, and a refusal that README.md rules out. I found no wrong answer, no lost value and no panic.

### Bug: building a list in a helper, or in a record's field, takes minutes
**Input.** Under a quota of 256 MB, a script adds `to_string(i)` to a list for each i below 250,000, in one of these ways:

| How it adds an item | 50,000 items | 250,000 items |
|-|-|-|
| `append(list, item)` | 3 ms | 15 ms |
| `call("push", [list, item], into: list)`, where `push` appends to its first parameter and gives it back | 7 s | 160 s |
| `field(record, name, into: list)`, `append(list, item)` and then `set_field(record, name, list)` | 8 s | 157 s |

**Right answer.** Each finishes in seconds. They're ordinary ways to build a list, and peak at a tenth of the quota. README.md says that such an `append` needs quota for a second list, but its Speed section gives no warning about it.

**What it did.** The last two took over two and a half minutes each.

### Bug: adjusting a waiting script's quota takes minutes in all
**Input.** Under a quota of 256 MB, a script makes a string of 200 MB and clears it. It then appends `to_string(i)` to a list for each i below a million, for a bill of 86 MB, and jumps in place. The host runs 10,000 slices of 1,000 steps. Before each it sets the quota, to 128 MB and 129 MB in turn, as it might when sharing a pool among sellers who come and go.

**Right answer.** It takes under a second, since the script's values never change. With 210 MB and 211 MB it takes 0.02 s. Neither README.md nor NOTES.md says that `set_quota` can be slow.

**What it did.** It took 106 s, nearly all of which is time when no seller can run.

### Bug: extending a string by itself is refused, though what it adds fits
**Input.** Under a quota of 2,209, a function with no parameters runs `s = repeat(string("x"), int(1000))` and then `extend(s, s)`.

**Right answer.** It's accepted, with a peak of 2,209. The bill is 1,209, the `extend` adds 1,000 bytes, and only one slot refers to the string. README.md says that "if the script made a value and refers to it just once, `append`, `extend` and `set_field` need room only for what they add".

**What it did.** It was refused: "main[3] extend needs at least 2064 bytes, and the quota has 1000 left". It needs a quota of 3,273, and reports that as its peak. tests/allocation.tests expects a copy here, so the mistake may be README.md's.

### For the owner to decide
README.md or NOTES.md admits each of these. I tried them, and each could hurt a user.
1. **A script can finish well within its quota, and then have its result refused.** Under a quota of 250,000, one returned 1,000 records that each had a "price" and a "stock", and peaked at 144,362. `result` failed with `too_large`, since a copy repeats the two names and costs 282,064. The host has to pass a larger `max_bytes`.
2. **Raising a quota to just what a refusal asks for can take minutes.** Starting from a quota of 10,000, one `load_shared` of 10,000 products was refused 40,001 times, in 11 s. With 50,000 products it was refused 200,001 times, in 184 s.
3. **One badly timed price change slows every later whole load.** 200 scripts that load a catalog of 50,000 products took 0.1 ms in all. I changed one price while another script had it loaded, and canceled that script. The same 200 then took 3.1 s. README.md says that this lasts until the next change.
4. **A lookup helper that uses `load_shared` can take minutes.** Collecting 50,000 products by a helper that gives back `item(load_shared(name), i)` took 135 s, against 0.03 s by `load_part`. NOTES.md has this as settled.
5. **A script's own strings can make the process over three times its quota.** Under a quota of 100 MB, one made 23 batches of 50 MB. The first had strings of 130 bytes, and each batch's were a fifth longer than the last's. It kept every 24th string and dropped the rest. It peaked at 96 MB and the process at 355 MB, where README.md's example gives 247 MB.

### What else I tried
- 100,000 random scripts without jumps or calls, whose results I worked out separately on plain `Data`. They used numbers of every width, NUL bytes and emoji, field names with long common beginnings, values put inside themselves, and strings, lists and records on both sides of the small size. Between slices I lowered the quota to the bill, raised it after refusals, and carried on in a copy of the machine. Each result was right before and after it was published, and the marketplace's bill ended at zero.
- The five arithmetic instructions, `less` and `equal`, on every pair of 51 numbers around zero and the edges of 32, 63 and 64 bits, compared with 128-bit arithmetic.
- 500,000 published names, read by a script of 500,000 functions, with a report of as many parts. Publishing, linking, running and withdrawing each took about ten times as long as for 50,000, and the result and the marketplace's bill were right.
