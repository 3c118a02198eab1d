# Reviews

## 2027-01-07, at 53654fb
**No bug found.** Two things can give a wrong answer without warning, though the program does what README.md says. They're the first two under "For the owner to decide".

### What I tried
All of it ran in an optimized build of a separate program that added the package with `stet add`.
- **The machine,** against a Python model that I wrote: 100,000 generated programs, through `run` and through mixes of `step`, `run_for`, `write` and `raise`. They had 3 to 64 registers, any margin, a `max_depth` from 0 up, up to 8 lines, masks, code that overwrites itself, and repeating on and off. Every cycle, count, wait and error text agreed.
- **The assembler:** 20,000 generated sources, read back from their words, with mixed line endings, code inside comments, labels named like operations, and `max_words` at the exact size and one less. Also about 60 odd texts, with numbers at their limits, Unicode spaces and byte order marks.
- **Size:** a loop at the end of 2^32 - 3 words, a stack of 100 million entries on 3 registers, and sources with a million jumps or labels. Each took under 2 seconds.
- README.md's two examples, the demo, the benchmark, and copying a machine in the middle of a loop.

### For the owner to decide
1. **Should an urgent handler's `exit` end a less urgent handler that's still running?** It does if that one has its return address off R just then, and its own line can then interrupt it. With `tick` on line 0 and `slow` on line 1:

             7 fetch nop fetch halt
       tick: exit
       slow: from_return swap literal saved store
             fetch literal saved load swap to_return exit
       saved: .word 0

   Raise line 1 after 2 cycles, and both lines after 8. It halts with **[2]**, and no fault or miss. With no raises, or without either one of the last two, it halts with [7]. That follows from "One `exit` may end several". But each handler, run by itself, leaves both stacks as it found them, returns, and stores nowhere that the program reads, so a user would expect [7] from rule 10 in NOTES.md. The proof of that rule doesn't cover this run, and README.md now says so.
2. **Should `.word 10 20 30` make three words of data, or be refused?** Only the 10 is data. The 20 and 30 are assembled as code that pushes them, so a word of opcodes lands in the table. `literal table increment load halt table: .word 10 20 30` gives [1107296256], where someone used to other assemblers expects [20].
3. **Should a handler that never runs `exit` hold off its line for good?** NOTES.md names this. In `spin: jump spin restart: from_return drop jump spin`, the first raise is taken, and a second is still waiting a million cycles later. The report does show the wait.
4. **Should a jump be refused at the edge of a page of 2^27 words?** NOTES.md names this too. `.zeros 134217727 a: jump a` is refused as "too far away", though it jumps to its own word. Only a program of 512 MB or more can meet it.

The open question in NOTES.md, on repeating while a request is due, still needs an answer. I saw no harm in the present one: `spin: jump spin`, raised after 5 cycles, waits 1 cycle with repeating on or off.
