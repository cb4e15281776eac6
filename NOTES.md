# Notes

## Open questions
- **Can a seller run several scripts at once?** SPEC.md bills sellers, but has a *script's* bill return to zero. For now a seller runs one at a time, so the two bills are the same.
- **Who pays for a shared value that no script is using?** If its seller did, that bill couldn't return to zero. For now the marketplace does. Only the host can publish a value, and a seller pays for it from when its script loads it.
- **Should a script's code and its report count against the quota?** SPEC.md bills only strings, lists and frames, so for now the host has to limit a script's size and the length of its names. A report repeats a function's name for each instruction that it blames, so a 100 KB name and 10,000 instructions make one of 1 GB.
- **Should a quota bound real memory?** For now it bounds the prices, and the process can take a few times as much. README.md has the figures. The alternative is to raise the prices, and to bill 64-bit numbers.
- **Does loading a large shared value in a loop have to be cheap?** For now, each time that a script lets go of one, its memory is searched or the value is walked. Loading a catalog for each of 50,000 items that it collects takes 4 s, so a script should load it once. Avoiding the search would slow every read of a shared value.
- **Should a failed check of a bill stop every seller?** For now a bill that doesn't match what its script holds at the end is the machine's bug, and panics. The alternative is to end just that script, and go on with a store that may be damaged.

## Rules that must always hold
1. I'm charged exactly once for each value that my script can reach, however many references lead to it, and for nothing that it can't.
2. My bill never passes my quota. An operation that would pass it fails before it allocates or changes anything.
3. Nothing that another seller does raises my bill.
4. When my script ends, however it ends, my bill is zero.
5. A value that I can reach never changes or disappears.
6. My report gives my highest bill, and the instructions that it blames add up to that.
7. The room that I hold beyond my bill follows my own script and quota, and not what anyone ran before me.

## Other rules
- A refused script stays at the refused instruction, so the host can raise its quota and run it again. A fault ends the script.
- A quota can't be lowered below the current bill.
- Every seller can load every published value. Loading a name that isn't published is a fault.
- Replacing or withdrawing a published value doesn't affect a script that has already loaded it.
- A report covers the seller's current or latest script. If the bill reaches its peak twice, the first time is reported, and a refused operation isn't counted.
- A value is blamed on the instruction that made it, last added to it or set one of its fields, or brought it into the seller's reach.
- A refusal's `needed` is a lower bound. Measuring a shared value stops as soon as it's too large.
- Numbers have 64 bits, and overflow is a fault. A jump's condition has to be a Bool.
- Strings are UTF-8 and are measured in bytes. A slice that would split a character is a fault.
- Comparing two lists or two records is a fault. A record's missing field reads as nil.
- `result` refuses a copy that would cost more than the seller's quota or is nested more than 100 deep. The host can pass other limits.
- Using a slot or a label in a function of another name, or placing a label twice, is the host's bug, and panics. Mixing up two functions of the same name, or two machines' sellers, may go unnoticed.
- The host has to limit how deeply its own `Data` is nested. Hundreds of thousands of levels overflow the stack in `start` or `publish`, which panics.
