# Notes

## Rules that must always hold
1. I'm charged exactly once for each value that my script can reach, however many references lead to it, and for nothing that it can't.
2. My bill never passes my quota. An operation that would pass it fails before it allocates or changes anything.
3. Nothing that another seller does raises my bill.
4. When my script ends, however it ends, my bill is zero.
5. A value that I can reach never changes or disappears.
6. My report gives my highest bill, and the instructions that it blames add up to that.
7. The room that I hold beyond my bill follows my own script and quota, and not what anyone ran before me.
8. However my data is nested, it's billed at exactly its price or refused with nothing changed, and the other sellers go on.
9. My report's size is in proportion to my peak, whatever I name my functions.
10. A slot or label that belongs to another function is never silently taken for a different one of mine. It's accepted only if both functions have the same name and parameter count, and were built by the same methods with the same arguments, up to and including the call that made it. `here` isn't the same as `label` and then `place`. A parameter's slot is made with its function, so calls of `parameter` don't count.
11. Reading part of a shared value needs quota only for what the answer newly reaches, however large the rest is.
12. `load_part`, `shared_size` and `load_slice` never give one run of my script answers from two editions of one name. So any answer ties my script, even nil or a number, and a tie outlasts the name's withdrawal. Two names have their own editions and ties, even if they share one value.
13. After `publish_part`, the name has the same contents as if I had edited my own copy and published that. One that fails changes nothing.

## Other rules
- A call hands over any kind of value, including a shared one, so a helper that drops it lowers the bill. If the slot is passed twice, both parameters get the value, and those are two references.
- A change by `publish_part` makes new lists and records along its path, and shares the rest, including the fields' names. So whoever reaches both the old value and the new pays for both paths, and once for the rest. Nothing off the path changes, even if a published result has the same list or record elsewhere. A result or another name that shares the old value keeps it, as it does when a name is replaced or withdrawn.
- If the bill reaches its peak twice, the first time is reported. A refused operation isn't counted.
- A value is blamed on the instruction that made it, last added to it or set one of its fields, or brought it into the seller's reach.
- Numbers have 64 bits, and overflow is a fault. A jump's condition has to be a Bool.
- Strings are UTF-8 and are measured in bytes. A slice that would split a character is a fault.
- Comparing two lists or two records is a fault. A record's missing field reads as nil.
- `name_too_long` comes before any other link error, and holds the first such name: main's, and then the helpers' in order, called or not.
