# Notes

## Rules that must always hold
1. **Spilling changes no result.** It never changes what my program pops, however few registers there are and whenever the background hardware runs. But stalls and repeating can move the place in my program where a write lands or a request is taken, so designs that I write to or interrupt may differ in their results.
2. **One word on the bus, and no needless stall.** The bus carries at most one word in a cycle, and background work only gets it in a cycle whose operation doesn't use it. So a fetch, literal, load or store whose registers are ready runs at once, unless an interrupt takes the fetch's place. My program stalls only when a stack's registers have no room for its next operation's result, or hold fewer entries than it needs, and a stall always ends. What the background hardware moved earlier can leave them so. That's what SPEC.md means by a "full or empty stack", so `add` stalls with one entry in the registers and the other in memory.
3. **A short jump replaces only the address bits that fit in its word.** It keeps the other bits of the program counter, which by then points past the jump's word and any literals that the word has used. If the jump repeats its word, the counter then steps past that word, as it would for a fetch.
4. **The figures are exact.** The stalls and the deepest stack that I'm told are exactly what happened.
5. **No words can crash my program or give a made-up answer.** A bad address, or a stack that runs out of entries or passes the depth that I allow, is reported as a fault.
6. **Only a `store` or my own write changes memory,** and only at that address. Spilled entries share the bus with my program, but have no address that it can name.
7. **The next operation is as I'm told.** It's the one that the next cycle runs, stalls on or faults on, unless I write or raise first. If there's no next cycle, I'm told of none.
8. **A write or a raise takes no cycle and no bus,** and one that's refused changes nothing.
9. **No raise is lost.** Each one that isn't refused is taken once, missed or still waiting.
10. **The most urgent request is answered soon.** One that stays the most urgent one due waits at most 25 more cycles.
11. **A handler runs until its own return, and a tidy one changes no result.** It doesn't end before that return, wherever it keeps its return address, if each earlier `exit` inside it returns from a `call` or an interrupt and leaves the return stack as deep as that found it. An `exit` that leaves that stack deeper than the handler's base is allowed too, such as a far jump with the return address still there. If my handlers keep to that, leave both stacks as they found them, return, and store nowhere that my program or another handler reads, then every run that halts gives the same results, whenever I raise lines.
12. **Repeating only saves fetches.** A whole run in one call that halts with repeating off also halts with it on. It has the same results, operations, stalls, background transfers and deepest stacks, and no more fetches.
13. **Line endings don't matter.** Which ones my source uses never changes its words, its error or the line that the error names, so long as its lines are the same.

## Other rules
- A `store` or a write to the word that's running doesn't change its remaining slots, but does change a literal that hasn't been read yet.
- Whether a word repeats is settled when its jump runs. A write or a raise just after that cycle finds the word already running, so it goes round once more.
- If an operation has a problem with both stacks, the fault names the data stack.
- If an operation stalls before it faults, those stalls are counted.
- A fault's `address` is that of the last word that was fetched. If none was, it's 0 and `has_fetched` is false. The fault's text then says that memory has no words, or that an interrupt couldn't run before the first fetch.
- A write or a raise is accepted after a fault or a halt. After a fault, the next cycle is decided afresh, so an interrupt can take the place of a fetch that faulted. After a halt, no more cycles pass, so no wait grows.
- If a raise could be refused for several reasons, the error names a missing line first, then the handler, then the mask.
- A label at the very end of the source has the address just past the last word.
- The assembler skips a byte order mark at the start of the source, and nowhere else.
- The assembler starts a new word after `fetch`, `exit` and `halt`, as it does after a jump.
- The assembler refuses a jump whose label is outside the counter's page of 2^27 words, and doesn't replace it with `to_return exit`. So a jump in a page's last word can't go back into that page.
- The assembler judges a forward jump's reach as if each jump before its label had a new word. So the words aren't always the fewest possible, and `max_words` and that page apply to the ones that it makes.
