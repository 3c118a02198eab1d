# Notes

## Open questions
SPEC.md is a brief, so these were decided here. Each can be changed if the owner meant otherwise.

- **What is a "full or empty stack"?** It's read as being about the registers: an operation stalls when they have no room for its result, or hold fewer entries than it needs. So `add` stalls with one entry in the registers and the other in memory. A stack that really runs out of entries, or passes the depth that the caller allows, faults.
- **Whose bits does a short jump keep?** Those of the program counter, which by then points past the jump's word and any literals that the word has used. Keeping the bits of the word's own address would differ at the end of a page.
- **Can a program address spilled entries?** No. They share the bus with the program, but have no address that it can name. Otherwise a `store` could change what's popped, depending on when a spill happened.

## Rules that must always hold
1. Spilling never changes what my program pops, however few registers there are and whenever the background hardware runs.
2. Background work never delays my fetches, literals, loads or stores, and the bus carries at most one word in a cycle.
3. My program stalls only when a stack's registers are too full or too empty for its next operation, and a stall always ends.
4. A short jump replaces only the address bits that fit in its word, and keeps the rest.
5. The stalls and the deepest stack that I'm told are exactly what happened.
6. No words can crash my program or give a made-up answer. A bad address, or a stack that underflows or overflows, is reported as a fault.

## Other rules
- A `store` to the word that's running doesn't change its remaining slots, but does change a literal that hasn't been read yet.
- An operation may stall before it faults, and those stalls are counted.
- The assembler starts a new word after `fetch`, `exit` and `halt`, as it does after a jump.
- The assembler refuses a jump whose label is in another page of 2^27 words, and doesn't replace it with `to_return exit`.
