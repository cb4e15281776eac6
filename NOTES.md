# Notes

## Open questions
- **Can a seller run several scripts at once?** SPEC.md bills sellers, but has a *script's* bill return to zero. For now a seller runs one at a time, so the two bills are the same.
- **Who pays for a shared value that no script is using?** If its seller did, that bill couldn't return to zero. For now the marketplace does. Only the host can publish a value, and a seller pays for it from when its script loads it.

## Rules that must always hold
1. I'm charged exactly once for each value that my script can reach, however many references lead to it, and for nothing that it can't.
2. My bill never passes my quota. An operation that would pass it fails before it allocates or changes anything.
3. Nothing that another seller does raises my bill.
4. When my script ends, however it ends, my bill is zero.
5. A value that I can reach never changes or disappears.
6. My report gives my highest bill, and the instructions that it blames add up to that.
