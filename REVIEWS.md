# Reviews

## 2027-01-08, after `publish_part`
I found one bug, which is about time. I found no wrong bill or answer, no lost value and no unexpected panic.

### Bug: filling a large record takes minutes
**Input.** Under a quota of 256 MB, a script makes a record and then loops forever on `set_field(record, to_string(i), i)`, with i counting up from 0.

**Right answer.** It's refused within a few seconds. SPEC.md is about keeping a runaway from ruining everyone's day, and README.md stops a runaway list at that quota in 0.1 s. The same script takes 0.3 s if i starts at 1,000,000.

**What it did.** It was refused after 324 s, and after 369 s in a second run. The bill was right.

Honest work slows in the same way. With names in no particular order, such as hashed product codes, twice the fields take four times as long:

| Fields | A script, by `set_field` | The host, by a `publish_part` for each product |
|-|-|-|
| 100,000 | 0.6 s | 0.8 s |
| 500,000 | 14 s | 17 s |
| 1,000,000 | 57 s | not tried |
| 2,000,000 | 219 s | not tried |

Publishing a record of 500,000 products at once takes 0.3 s. README.md says that a change "takes time for its path, the new data and the part that it replaces", unless someone else has that record. But with nobody else holding it, adding one product took 2 µs among 10,000 and 70 µs among 500,000.

### For the owner to decide
README.md or NOTES.md admits each of these. I tried them, and each could hurt a user.
1. **Price changes can keep a paging script from ever finishing.** I ran README.md's `total` over 10,000 products in slices of 1,000 steps, and started it again whenever it ended. With one change every 50 slices, none of 100 tries finished. With one every 200, 67 did. The changes were to a title, which it never uses. A seller whose quota can't hold the catalog has no other way to read it. This is the open question in NOTES.md.
2. **A short slice can hold up every seller.** One `run` of 1,000 steps, of a loop that takes a `load_slice` of the whole catalog and clears it, took 0.3 s with 10,000 products and a quota of 4 MB. It took 84 s with 500,000 and 200 MB.
3. **Results can keep old editions alive, with no limit on the total.** 200 sellers each returned the catalog, which was published again before each. The marketplace's bill was then 716 MB, for a catalog of 3.6 MB. The host has to discard results.
4. **A quota doesn't bound the process.** Ten sellers each loaded, by `load_part`, the same list of a million numbers that need all 64 bits. They were billed 160 MB in all, and the process grew by about 410 MB.
5. **A script can mix two editions without a fault.** With a change between its `load_shared` and its `load_part` of one name, it got the old value and then the new.
6. **Another machine's `Seller` is silently taken for one of this machine's.** `result` gave it the result of the seller who was added in the same position.

### What else I tried
- 10,000 random runs of 250 calls, compared with the model and audited after each call. They were heavy in `publish_part`, `publish_result` and waiting scripts, with results and old editions that share parts under three names, and lists and records on both sides of the small size.
- A script that holds and drops twelve editions of one name.
- Changing each place of a published result that has the same list 32,768 to 98,305 times.
- Ten million changes among waiting scripts. Their time and the process's size stayed level.
- README.md's three examples, which print what it shows, and a slot from a function that differs only in the last bit of a 64-bit constant, which panics as it should.
