# stackcpu

This package is for people who design very small controllers, and want to know **how few stack registers a program can run on before it slows down.** It simulates an invented stack processor, cycle by cycle. You give it a program and a design, and it tells you the results, how many cycles they took, and how deep each stack went. You can also feed the program input, interrupt it, and learn how late it answers.

The processor packs six five-bit operations into each 32-bit word, and has a data stack and a return stack. Only the top few entries of each are in registers, and the rest are in memory. Moving an entry out to memory is a *spill*, and bringing one back is a *fill*. Background hardware does both while the memory bus is idle. If an operation still finds the registers too full or too empty, it waits a cycle for each entry that has to be moved. Each such cycle is a *stall*, and stalls are the price of having few registers.

## Compare some designs
Make a Stet program, and add this folder to it:

    stet new sizing tool empty
    cd sizing
    stet add PATH/TO/THIS/FOLDER local/stackcpu

Put this in src/main.stet, and run it with `stet run`. It pushes five numbers and adds them up, on three designs.

```stet
import local/stackcpu { Config, StackShape }

fn main() {
  words = stackcpu.assemble("1 2 3 4 5 add add add add halt")
  for (registers, margin) in [(4, 0), (4, 2), (8, 2)] {
    config = Config { data_stack: StackShape { registers, margin } }
    report = stackcpu.run(words, max_cycles: 1000, config: config)
    Console.print(
      "{registers} registers, margin {margin}: {report.results} in {report.counts.cycles()} "
        + "cycles, {report.counts.stalls} stalled, {report.deepest_data} deep"
    )
  }
}
```

It prints:

    4 registers, margin 0: [15] in 14 cycles, 2 stalled, 5 deep
    4 registers, margin 2: [15] in 13 cycles, 1 stalled, 5 deep
    8 registers, margin 2: [15] in 12 cycles, 0 stalled, 5 deep

The *margin* is how many registers the background hardware tries to keep free, and how many it tries to keep filled. A margin of 0 turns it off, so the first design stalls to make room for the fifth number, and stalls again to get the first one back. The second design brings that one back in the background. The third never has to wait. The results are the same on all three.

**A margin can add stalls as well as save them.** The background hardware doesn't look ahead, so it may spill an entry that's about to be needed, or fill a register that's about to be pushed into. With 4 data registers, `7 0 8 0 nop nop store store halt` has no stalls at margin 0. At margin 2 the `nop`s spill two entries, and the second `store` stalls twice to get them back. So try your own programs at each margin, including 0.

For a longer example, demo/main.stet traces the bus through this program, and compares six designs on a recursive one. Run it from this folder with `stet run demo/main.stet`.

## What you can rely on
The machine is proved to follow plain definitions of the processor, for any program and any design. In particular, these are proved:
- Registers and margins never change the results of a `run` that halts.
- The cycles, stalls and depths that you're told are exact.
- A program that goes wrong gives a fault, and doesn't crash yours.
- No interrupt request goes uncounted, and one that stays the most urgent one due waits at most 25 more cycles.

It's only tested that those definitions match this page, and that the assembler makes the right words. [What's proved](#whats-proved) gives each rule exactly and says where to find it, and [What's only tested](#whats-only-tested) has the rest.

The remainder of this page is for reference. It covers [the calls](#calls), [designs](#designs), [the processor](#the-processor), [interrupts](#interrupts), [repeating](#repeating) and [assembly](#assembly).

## Calls
Use `run` for a whole run. Use a `Machine` to trace a program, pause it, write to its memory or interrupt it.

| Call | What it does |
|-|-|
| `run(words, max_cycles, config)` | Runs to a `halt` without raising any line, and returns a `Report`: the data stack as `results`, `counts`, `deepest_data`, `deepest_return` and `lines`. It fails with a `Fault` or `OutOfCycles`. |
| `Machine(words, config)` | Makes a machine that you drive yourself. Read its `memory`, `counter`, `is_halted` and `report()` at any time, even after a fault. |
| `machine.step()` | Runs one cycle, and says what ran or stalled and which entry was moved. It returns none after a `halt`. |
| `machine.next_op()` | Returns the operation that the next cycle will run, stall on or fault on, unless you write or raise first. It returns none exactly when the machine has halted, so after a fault it's still the operation that faulted. |
| `machine.run_for(cycles)` | Runs up to that many cycles, at full speed. |
| `machine.write(address, value)` | Writes a word of memory between cycles, with no cycle and no bus. It fails with a `Refusal` if the address is outside memory, and then changes nothing. |
| `machine.raise(line)` | Raises an interrupt line between cycles, with no cycle and no bus. It fails with a `Refusal` if the design lacks the line, or its handler or the mask is outside memory, and then changes nothing. |
| `assemble(source, max_words)` | Packs text into words, or fails with an `AssemblyError` that names the line. Without `max_words` it has no limit of its own, so set that for text that you don't trust, since one `.zeros` can ask for gigabytes. `stet check` warns a server that leaves it out. |
| `assemble_with_labels(source, max_words)` | Does the same, and returns an `Assembly`: the `words`, and `labels`, a map from each label's name to its address. |

`next_op`, `step` and a `Fault` each name an `Operation`, which is `:opcode(op)` or `:interrupt(line)`.

The package runs about 270 million cycles a second on a 2 GHz Xeon, and about half that while a request is waiting or a handler is running. To time it on your machine, run `stet build bench/main.stet -o tmp/bench`, and then tmp/bench.

## Designs
A design is a `Config`, which may be left out. It has `handlers` and `mask_address`, which are under Interrupts below, `repeating`, which is under Repeating, and a `StackShape` for `data_stack` and another for `return_stack`:

| Field | Default | Meaning |
|-|-|-|
| `registers` | 8 | How many entries fit on the chip, from 3 to 64. |
| `margin` | 2 | The background hardware spills when fewer registers than this are free, and fills when fewer are in use. 0 turns it off. It can be at most half of `registers`, so 3 registers need a margin of 0 or 1 to be given. No margin is changed for you, since that would make a comparison of designs unfair. |
| `max_depth` | 1024 | How many entries the stack may have in all. One more is a fault. |

## The processor
The words that you provide are all of the program's memory, addressed by word, and it starts at address 0. Spilled entries use the same bus, but have no address that a program can name.

    bits          31-27  26-22  21-17  16-12  11-7  6-2  1-0
    slot            0      1      2      3     4     5   spare
    address bits   27     22     17     12     7     2

Slots run in order, and then the next word is fetched. A jump takes the bits below its slot, puts them in place of the same bits of the program counter, and keeps the rest. The counter is by then past the word and its literals. A jump ends its word even if it isn't taken. To go anywhere at all, push the address and run `to_return exit`.

In this table the top of a stack is on the right, and R is the return stack. Arithmetic wraps at 32 bits.

| Opcode | Operation | Effect |
|-|-|-|
| 0 | `fetch` | Fetches the next word, so empty slots cost nothing |
| 1, 2 | `nop`, `halt` | Does nothing; stops the machine |
| 3 | `exit` | Pops R into the counter, and ends the word |
| 4, 5 | `jump`, `call` | Jumps. `call` first pushes the counter on R |
| 6 | `jump_if_zero` | `a --`, and jumps if a is 0 |
| 7 | `count_down` | If R's top is 0, drops it. Otherwise subtracts 1 and jumps, so a count of n runs a loop n + 1 times |
| 8 | `literal` | Pushes the word at the counter, and steps past it |
| 9, 10 | `load`, `store` | `address -- a`; `a address --` |
| 11, 12, 13 | `dup`, `drop`, `swap` | `a -- a a`; `a --`; `a b -- b a` |
| 14, 15 | `over`, `rotate` | `a b -- a b a`; `a b c -- b c a` |
| 16, 17, 18 | `to_return`, `from_return`, `copy_return` | Moves the top to R; moves R's top back; copies R's top |
| 19, 20, 21 | `increment`, `decrement`, `invert` | `a + 1`; `a - 1`; flips every bit |
| 22, 23, 24 | `add`, `subtract`, `multiply` | `a b -- a+b`, and so on |
| 25, 26, 27 | `bit_and`, `bit_or`, `bit_xor` | The same, bit by bit |
| 28, 29 | `shift_left`, `shift_right` | Shifts a by the low five bits of b, filling with zeros |
| 30, 31 | `equal`, `less` | `a b -- 1` or `0`. `less` is signed |

Each operation takes one cycle, and the bus carries one word in a cycle. It goes to the first of these that wants it:
1. **A stall.** If the registers lack an operand, or room for a result, the operation waits a cycle while one entry is filled or spilled.
2. **The operation,** if it's a `fetch`, `literal`, `load` or `store`.
3. **The background hardware,** which looks at the stacks as the operation leaves them.

In 1 and 3, the data stack goes before the return stack. An address outside memory, an underflow and an overflow are faults. A cycle that faults changes nothing, and isn't counted.

## Interrupts
This controller idles until it's told that it's done, and its handler adds up the bytes that it receives.

```stet
import local/stackcpu { Config, Machine }

const source = """
  idle:    literal done load jump_if_zero idle
           literal sum load halt
  receive: literal port load literal sum load add literal sum store exit
  port: .word 0
  sum:  .word 0
  done: .word 0
  """

fn main() {
  assembly = stackcpu.assemble_with_labels(source)
  labels = assembly.labels
  var machine = Machine(assembly.words, Config { handlers: [labels["receive"]] })
  for byte in [u8(3), 4, 5] {
    machine.run_for(50)
    machine.write(labels["port"], byte)
    machine.raise(0)
  }

  machine.run_for(50)
  machine.write(labels["done"], 1)
  machine.run_for(50)

  // [12] in 209 cycles: 3 taken, 0 missed, and a longest wait of 3
  report = machine.report()
  line = report.lines[0]
  Console.print(
    "{report.results} in {report.counts.cycles()} cycles: "
      + "{line.taken} taken, {line.missed} missed, and a longest wait of {line.longest_wait}"
  )
}
```

| Field of `Config` | Default | Meaning |
|-|-|-|
| `handlers` | No lines | Up to 8 handler addresses, one for each line. Line 0 is the most urgent. |
| `mask_address` | none | Line n is enabled while bit n (value 2^n) of this word of memory is 1. Looking at it uses no bus. With none, every line is enabled. |

- **Waiting.** A raised line has a request waiting until it's taken, even while it's disabled. Raising it again meanwhile is a miss, and the first request goes on waiting. A halt is final, so requests then just wait.
- **Taking.** A request is due if its line is enabled, and is more urgent than that of every handler that has begun and not ended. Whenever the next cycle would be a fetch, the most urgent due request is taken instead. That's decided afresh each cycle, also after a stall.
- **The interrupt** takes one cycle, and counts as an operation. It ends the word, pushes the counter on R, and sets the counter to the handler's address. It leaves the bus to the background hardware. It stalls or overflows just as `call` would, and until it runs the request is still waiting.
- **Ending.** A handler may take its return address off R for a while, as one that switches tasks does. Its *base* is the depth of R before its interrupt, and it's *owed* a number of exits, at first none. Until it ends:
  - A `call` or a later interrupt that finds R no deeper than the base makes it owed one more. One that stalls or faults doesn't.
  - An `exit` that leaves R no deeper than the base pays one if any is owed, and otherwise ends the handler.
  - Each handler is judged by itself, so one `exit` may end several.
- **The report's `lines`** give each line's `taken`, `missed`, `is_waiting` and `longest_wait`. A wait is the cycles from the raise up to, but not including, the one in which the interrupt runs. A request that's still waiting counts with its wait so far.

The processor can't know what every `exit` is for, so ending has these limits:
- While the return address is off R, a far jump by `to_return exit` counts like any other `exit`, so it can end the handler early. And a `call` that never returns stays owed, so the handler's own return doesn't end it.
- A handler that drops its return address and jumps away goes on holding off its line, and the less urgent ones. To restart your program, it should push the address and `exit`, as in `from_return drop literal start to_return exit`.

Stalls and repeating can move the place where a write lands or a request is taken, so interrupted designs may differ in their results.

## Repeating
A loop that fits in one word fetches that word each time round, though the processor already holds it. `Config { repeating: true }` keeps the word instead. It's off by default.

For `0 3 to_return again: increment count_down again halt`, which gives [4]:

| `repeating` | Cycles | Fetches | Operations |
|-|-|-|-|
| `false` | 18 | 6 | 12 |
| `true` | 15 | 3 | 12 |

That's one cycle saved for each jump back, so this loop takes two cycles a turn and not three.

- **What repeats.** A `jump`, `call`, `jump_if_zero` or `count_down` that's taken to the address of its own word starts that word again with no fetch. An `exit` never does.
- **The jump** still takes one cycle, and leaves the bus to the background hardware. Then the counter is just past the word, and the next operation is the one in slot 0. Literals are read from memory again as they're reached.
- **The skipped fetch** takes no cycle, isn't counted, and doesn't show in `step`.
- **A word that has changed is fetched.** The jump looks, with no bus, at whether memory still holds the same value, so storing the same word back costs nothing.
- **A request that's due comes first.** If one is due when the jump runs, the word doesn't repeat, and the interrupt takes the fetch's place as usual. So `spin: jump spin` can still be interrupted.

**A loop's address can split it, so that repeating saves nothing.** A jump that can't reach its label from its slot gets a word of its own, and the assembler doesn't move a loop to avoid that, or warn you. In slot 5 a jump has two address bits, so a loop of six operations is split at one address in four, and at one more for each of its literals. In slot 4 it's one address in 128, and again one more for each literal.

| `0 999 to_return again: increment increment increment increment increment count_down again halt` | Cycles with `repeating` | Without |
|-|-|-|
| As it is, with `again` at 3 | 8,006 | 8,006 |
| With `nop fetch` in front, and `again` at 4 | 6,009 | 7,008 |

- **To tell,** put a label just after the jump, and call `assemble_with_labels`. The loop fits if its two labels differ by 1, plus 1 for each literal. Or run it both ways: a split loop adds as much to `counts.fetches` with repeating on as with it off.
- **To mend it,** move the loop on a word at a time until it fits. A `.zeros 1` just before its label does that, and costs one fetch on the way in. A loop of six operations with three or more literals fits nowhere, so shorten it. Look again whenever the code above the loop changes.

## Assembly
Tokens are separated by spaces or lines, and `;` starts a comment. A line ends with LF, with CR LF, or with a CR that no LF follows, and with nothing else. One source may mix them, and each ends a comment and counts toward the line that an error names.

| Write | For |
|-|-|
| `dup` | An operation |
| `42`, `-1`, `0xff` | A literal |
| `name:` | A label, which starts a new word |
| `jump name` | A jump, and likewise `call`, `jump_if_zero` and `count_down`. It gets a new word unless it's sure to reach from the next free slot |
| `literal name` | A label's address, as a literal |
| `.word 7`, `.word name` | A word of data. Each needs its own `.word`, so a bare number straight after one is refused, even on a later line. If you mean it as code, write `literal` or a label before it |
| `.zeros 100` | That many words of zeros |

## What's proved
The machine is proved to follow three plain definitions, which were written from this page and are never compiled. program.stet has the operations, with no registers. chip.stet adds the bus and repeating, and controller.stet adds the lines. The rules below hold for any words and any design.

Each rule ends with where to find it. A name such as `step` means the claims at the top of that function, which is in stackcpu.stet unless another file is given. Each file in rules/ states a rule about more than one call, and rules/working/ has the proofs. `stet add` copies all of these, and `stet prove deps` proves them again in your project.

**Operations**
- Each operation does what program.stet says, however many entries are in registers. A stall, a spill or a fill changes nothing that the program can see. (`step`)
- Memory changes only by a `store` or a `write`, and only at its address. (`step` and `write`)
- A conditional jump is taken exactly when its stack says so. A jump that's taken replaces just the bits of the counter that lie below its slot. (`step`, and `jump_target` in isa.stet)
- A jump repeats its word exactly when repeating is on, it's taken to that word's address, memory still holds the word, and no request is due. The counter then steps past the word, and slot 0 is next. (`step`)
- An operation faults if it would read or write outside memory, or underflow or overflow a stack, and for no other reason. The fault changes nothing, and names the right problem, operation and last word fetched. (`step`)

**Cycles**
- A cycle spills or fills at most one entry, and none if it runs a fetch, literal, load or store. Stalls, spills and fills happen exactly when chip.stet says, and `step` reports the one that happened. (`step`)
- An operation runs as soon as the registers are ready for it, and stalls for at most three cycles before it runs or faults. (`step`, and `transfers_needed` in machine/terms.stet)
- A background spill leaves at least `margin` registers in use, and a background fill leaves at least `margin` free. (`wanted_move` in stack.stet)
- The counts, `cycles()` and the deepest figures are exact. (`step` and `report`)
- `next_op` names the operation that the next `step` runs, stalls on or faults on. It returns none exactly when the machine has halted. (`step` and `next_op`)
- `run_for(n)` leaves the machine as n calls of `step` would, and meets the same fault. (`run_for`)

**Whole runs**
- `run` returns the report if the program halts within `max_cycles`, the fault if it meets one by then, and otherwise `OutOfCycles`. (`run`)
- Its results or its fault are those of the program with no registers. So if two designs have the same `max_depth`s and both halt, they give the same results and deepest figures. (rules/spilling_changes_no_result.stet)
- If `run` halts with repeating off, it halts within the same `max_cycles` with it on. It has the same results, operations, stalls, background transfers and deepest figures, and no more fetches. (rules/repeating_only_saves_fetches.stet)
- If a program halts after n operations and fetches, a `max_cycles` of 4n is enough. (rules/stalls_end.stet)

**Writes and interrupts**
- Requests are taken, handlers end, and each line's figures are counted exactly as controller.stet says. (`step` and `report`)
- A write or a raise is refused exactly when the table of calls says, and then changes nothing. Otherwise a write changes only its word, and a raise only its line. (`write` and `raise`)
- Each raise that isn't refused is taken once, missed or still waiting. (rules/no_raise_is_lost.stet)
- A request that stays the most urgent one due waits at most 25 more cycles. One that's disabled or held off can wait forever. (rules/urgent_request_is_answered.stet)
- A handler doesn't end before its own return, wherever it keeps its return address, if each earlier `exit` inside it returns from a `call` or an interrupt and leaves R as deep as that found it. An `exit` that leaves R deeper than the base is allowed too. Meanwhile no request on its line or a less urgent one is due. (rules/handler_runs_until_its_return.stet)
- Such a handler does end at an `exit` that leaves R at its base, if all of those calls and interrupts have returned. (the same file)
- If your handlers are tidy and the program halts outside them, it has the results that `run` gives, whenever you raised lines. (rules/tidy_handlers_change_no_result.stet)
  - A handler is tidy if, on reaching the `exit` that ends it, both stacks are as it found them, and memory differs only in words that the uninterrupted program never fetches or reads. Your own writes have to keep to those words too.
  - That's judged in the interrupted run. It's only tested that handlers which are tidy by themselves stay so when they interrupt each other. For that, none may store where another reads.

**Limits**
- `step`, `run_for`, `run`, `write` and `raise` don't panic, short of running out of memory or counting to 2^63. (each of those)
- `assemble` and `assemble_with_labels` always end, and never return more than `max_words`, or more words than a machine can hold. (each of those)

An argument that's out of range does panic: a `StackShape` outside its limits, more than 8 handlers, a memory of 2^32 words or more, or a number of cycles that's negative or over 2^56.

## What's only tested
- **That the three definitions match this page,** and that each operation has the opcode in its table. Tests run hand-packed examples. They also compare generated programs, cycle by cycle, with a separate plain model (tests/model.tests), with and without writes, raises and repeating. tests/transparency.tests interrupts generated programs with handlers that put everything back, wherever they keep their return addresses.
- **The rest of the assembler:** which words it makes, the labels' addresses, which text it refuses, and that it doesn't panic. tests/reading_back.tests reads generated programs and tables back from their words, and tests/line_endings.tests assembles generated lines with mixed endings.
- Which `Refusal` a raise gives, the text of each error, and the defaults of a `Config`.
