# Reviews

## 2027-01-07, at 53654fb
**No bug found.** Two things can give a wrong answer without warning, though the program does what README.md says. They're the first two under "For the owner to decide".

### What I tried
All of it ran in an optimized build of a separate program that added the package with `stet add`.
- **The machine,** against a Python model that I wrote: 100,000 generated programs, through `run` and through mixes of `step`, `run_for`, `write` and `raise`. They had 3 to 64 registers, any margin, a `max_depth` from 0 up, up to 8 lines, masks, code that overwrites itself, and repeating on and off. Every cycle, count, wait and error text agreed.
- **The assembler:** 20,000 generated sources, read back from their words, with mixed line endings, code inside comments, labels named like operations, and `max_words` at the exact size and one less. Also about 60 odd texts, with numbers at their limits, Unicode spaces and byte order marks.
- **Size:** a loop at the end of 2^32 - 3 words, a stack of 100 million entries on 3 registers, and sources with a million jumps or labels. Each took under 2 seconds.
- README.md's two examples, the demo, the benchmark, and copying a machine in the middle of a loop.

### For the owner to decide
1. **Should an urgent handler's `exit` end a less urgent handler that's still running?** It does if that one has its return address off R just then, and its own line can then interrupt it. With `tick` on line 0 and `slow` on line 1:

             7 fetch nop fetch halt
       tick: exit
       slow: from_return swap literal saved store
             fetch literal saved load swap to_return exit
       saved: .word 0

   Raise line 1 after 2 cycles, and both lines after 8. It halts with **[2]**, and no fault or miss. With no raises, or without either one of the last two, it halts with [7]. That follows from "One `exit` may end several". But each handler, run by itself, leaves both stacks as it found them, returns, and stores nowhere that the program reads, so a user would expect [7] from rule 10 in NOTES.md. The proof of that rule doesn't cover this run, and README.md now says so.
2. **Should `.word 10 20 30` make three words of data, or be refused?** Only the 10 is data. The 20 and 30 are assembled as code that pushes them, so a word of opcodes lands in the table. `literal table increment load halt table: .word 10 20 30` gives [1107296256], where someone used to other assemblers expects [20].
3. **Should a handler that never runs `exit` hold off its line for good?** NOTES.md names this. In `spin: jump spin restart: from_return drop jump spin`, the first raise is taken, and a second is still waiting a million cycles later. The report does show the wait.
4. **Should a jump be refused at the edge of a page of 2^27 words?** NOTES.md names this too. `.zeros 134217727 a: jump a` is refused as "too far away", though it jumps to its own word. Only a program of 512 MB or more can meet it.

The open question in NOTES.md, on repeating while a request is due, still needs an answer. I saw no harm in the present one: `spin: jump spin`, raised after 5 cycles, waits 1 cycle with repeating on or off.

## 2027-01-07, second review, at 653211b
**No bug found.** The questions above are still open, and there are three more below.

### What I tried
- **Programs built from known answers:** 20,000, with nested arithmetic, branches, loops, recursion and far jumps. They ran from a separate program, on 3 to 64 registers, with up to 8 lines, a changing mask, and repeating on and off. Every result was right, and every raise was accounted for. Optimized, development and JavaScript builds printed the same reports.
- **The ticket's "no slower":** instructions counted at f426e0a and now, for three programs with repeating off. Long runs take the same number, to within 0.04%, with or without interrupts. `step` takes 2% more, and `run_for(1)` under 4% more. Cases 1 to 5 give the ticket's totals with repeating on.
- **Shipping:** `stet release` passes for the package and for a program that adds it, and so does that program's `stet prove deps`.
- **Odd text:** 5 million jumbles of tokens, with no panic in assembling or running them.
- **Changing one size:** assembly time grows about in step with one long line, CR endings, long names, and 2 million labels at one address. A million rounds of `write`, `raise`, `run_for` and `report` take 0.1 seconds, whether memory has 100 words or 100 million. `report` copies the data stack, so it takes 0.4 ms with a million entries.
- **Named gaps** that needn't worry a user: a margin that adds stalls, a disabled request that waits, and `.zeros 4294967295`, which uses almost no memory in an optimized build while its words are untouched.

### For the owner to decide
Each of these does what README.md says.

5. **Should a handler end at the `exit` of a subroutine that it calls?** It does if it has its return address off R just then. That's the gap in question 1, but it needs only one line, and it can hang the program. With `tick` on line 0:

               7 fetch nop fetch halt
       tick:   from_return literal saved store call helper
               literal saved load to_return exit
       helper: exit
       saved:  .word 0

   Raise the line after 2 cycles, and again after 3. It's **still running a million cycles later**, with no fault or miss. It halts with [7] if there's only the first raise, or if `call helper` is replaced by `fetch`.
6. **Should I be told when the assembler splits a loop that would fit in one word?** Repeating then saves nothing, so its benefit depends on where the loop lands. `0 999 to_return again: increment increment increment increment increment count_down again halt` takes **8,006 cycles with repeating on or off**. With `nop fetch` in front, it takes 6,009 with it on and 7,008 with it off. A jump in the last slot can't reach its own word at one address in four. README.md's section on repeating doesn't mention this, so it could skew a comparison of designs.
7. **Should a sweep over register counts panic at 3?** `StackShape { registers }` does, since the default margin of 2 is too large, as README.md warns. But the panic says only "The value doesn't meet its type's `where` clause", and doesn't name the margin.

## 2027-01-07, the owner's answers
None of the questions above is still open.
- **Changed:** a handler now runs until its own return (1 and 5), and a bare number after a word of data is refused (2).
- **Kept, with a warning in README.md:** a handler that jumps away holds off its line (3), and a loop's address can split it (6).
- **Kept:** a jump that can't reach is refused (4), three registers with the default margin panic (7), and a word doesn't repeat while a request is due.
