# Notes

## Open questions
None.

## Rules that must always hold
1. I'm charged exactly once for each value that my script can reach, however many references lead to it, and for nothing that it can't.
2. My bill never passes my quota. An operation that would pass it fails before it allocates or changes anything.
3. Nothing that another seller does raises my bill.
4. When my script ends, however it ends, my bill is zero.
5. A value that I can reach never changes or disappears.
6. My report gives my highest bill, and the instructions that it blames add up to that.
7. The room that I hold beyond my bill follows my own script and quota, and not what anyone ran before me.
8. However my data is nested, it's billed at exactly its price or refused with nothing changed, and the other sellers go on.
9. My report's size is in proportion to my peak, whatever I name my functions.
10. A slot or label that belongs to another function is never silently taken for a different one of mine.
11. Reading part of a shared value needs quota only for what the answer newly reaches, however large the rest is.
12. `load_part`, `shared_size` and `load_slice` never give one run of my script answers from two editions of one name.
13. After `publish_part`, the name has the same contents as if I had edited my own copy and published that.
14. A `publish_part` that fails changes nothing.

## Other rules
- A seller runs one script at a time, so its bill is that script's.
- The marketplace pays for results and published values. Only the host can publish a value, and a seller pays for it, or for a part of it, from when its script loads that.
- Code and reports aren't billed. The host limits a script's size.
- A quota bounds the prices in README.md, and not the process's size.
- Loading and dropping a whole large value in a loop needn't be cheap. Each pass may search the script's memory, or walk the value.
- A failed check of a bill is the machine's bug, and panics.
- A refused script stays at the refused instruction, so the host can raise its quota and run it again. A fault ends the script.
- A quota can't be lowered below the current bill.
- A call hands over any kind of value, including a shared one, so a helper that drops it lowers the bill. If the slot is passed twice, both parameters get the value, and those are two references.
- Every seller can load every published value. Loading a name that isn't published is a fault.
- Replacing, changing or withdrawing a published value doesn't affect what a script has already loaded of it, a result, or another name that shares it.
- Each `publish_part` that succeeds makes a new edition, even if it puts the data that was there. A paging script then faults with `republished` whichever part changed, since a total over two editions would be silently wrong. So if prices change between most slices, a long script may never finish, unless it uses `load_shared`.
- `publish_part` changes just the place that its path leads to, even if a published result has the same list or record in other places.
- A change makes new lists and records along its path, and shares the rest, including the fields' names. So whoever reaches both the old value and the new pays for both paths, and once for the rest.
- A tie outlasts a withdrawal. A script that's tied to a name faults with `not_published` if it reads it while it's withdrawn, and with `republished` if it has been published again.
- A read that gives nil or a number ties the script like any other. Two names have their own editions and ties, even if they share one value.
- A report covers the seller's current or latest script. If the bill reaches its peak twice, the first time is reported, and a refused operation isn't counted.
- A value is blamed on the instruction that made it, last added to it or set one of its fields, or brought it into the seller's reach.
- A refused `start` reports the whole price as `needed`. In a refusal by `run` it's a lower bound, since measuring a shared value stops as soon as it's too large.
- Numbers have 64 bits, and overflow is a fault. A jump's condition has to be a Bool.
- Strings are UTF-8 and are measured in bytes. A slice that would split a character is a fault.
- Comparing two lists or two records is a fault. A record's missing field reads as nil.
- `result` refuses a copy that would cost more than the seller's quota or is nested more than 100 deep. The host can pass other limits.
- `name_too_long` comes before any other link error, and holds the first such name: main's, and then the helpers' in order, called or not.
- Using another function's slot or label, with the one exception in README.md, or placing a label twice, is the host's bug, and panics. Mixing up two machines' sellers may go unnoticed.
- For that exception, calls are the same only if their methods and arguments are. `here` isn't the same as `label` and then `place`. `parameter` changes nothing, and doesn't count.
- `start`, `publish` and `publish_part` take `Data` of any depth, and its `price` and `text` work on it too. Stet's own `==` can overflow the stack on very deep data.
