// Interrupts generated programs at random moments, with handlers that leave no trace.
import random
import stackcpu { Config, Machine }
import ./rig { any_shape }

// Each piece leaves at least the three entries that the next may need, and the return stack as it
// was. `@` stands for a name of its own.
const pieces: List<Text> = [
  "7",
  "dup 3 multiply",
  "over rotate subtract",
  "fetch",
  "nop nop nop nop nop",
  "literal cell load add",
  "dup literal cell store",
  "call mix",
  "to_return 5 from_return bit_xor",
  "3 to_return @: copy_return add count_down @",
  "40 to_return @: increment count_down @",
  "dup 1 bit_and jump_if_zero @ invert @:",
  "literal @ to_return exit @:",
]

// Each of these leaves both stacks as it found them, returns, and stores only in `scratch`.
const handlers: List<Text> = [
  "exit",
  "1 2 3 4 5 add add add add literal scratch store exit",
  "1 2 call mix drop drop exit",
  "2 to_return @: literal cell load drop count_down @ exit",
  "from_return fetch to_return exit",
  "literal @ to_return exit @: exit",
]

fn any_program(edit rng: random.Rng) -> Text {
  var source = "1 2 3\n"
  for i in 0..rng.below(40) {
    source.add(pieces[rng.below(pieces.size)].replace("@", "piece{i}") + "\n")
  }

  source + "halt mix: swap 31 multiply over add exit cell: .word 9\n"
}

fn any_source(edit rng: random.Rng) -> Text {
  var source = any_program(edit rng)
  for line in 0..8 {
    source.add("line{line}: {handlers[rng.below(handlers.size)].replace("@", "inside{line}")}\n")
  }

  source + "scratch: .word 0 mask: .word -1"
}

test "handlers that leave no trace never change the results, or keep a request long" (
  seed: Int,
  repeating: Bool,
) {
  var rng = random.new(seed)
  assembly = stackcpu.assemble_with_labels(any_source(edit rng), max_words: 1000)
  mask_address = assembly.labels["mask"]
  config = Config {
    data_stack: any_shape(edit rng, may_overflow: false),
    return_stack: any_shape(edit rng, may_overflow: false),
    handlers: List.filled_by(8, line => assembly.labels["line{line}"]),
    mask_address,
    repeating,
  }

  // Line 0 is never masked, and is only raised once its last handler has had time to end.
  var machine = Machine(assembly.words, config), gap = rng.between(1, 30)
  for round in 0..200 {
    machine.raise(if round % 20 == 0 { 0 } else { rng.between(1, 7) })
    machine.write(mask_address, u32(rng.below(256)) | 1)
    machine.run_for(if round % 20 == 0 { 100 } else { rng.below(gap) })
  }

  machine.run_for(100_000)
  report = machine.report()
  expect machine.is_halted and report.results == stackcpu.run(assembly.words, 100_000).results
  expect report.lines[0].taken > 0 and report.lines[0].longest_wait <= 25
}

// The ways to put a return address aside, and to bring it back. The last two also take the entry
// beneath it, or leave another in its place.
const hiding_places: List<(Text, Text)> = [
  ("", ""),
  ("from_return", "to_return"),
  ("from_return literal @_saved store", "literal @_saved load to_return"),
  ("from_return literal @_saved store from_return", "to_return literal @_saved load to_return"),
  ("from_return 5 to_return", "from_return drop to_return"),
]

// A handler or a subroutine, with those that it calls. It returns by the `exit` at `NAME_return`.
fn any_routine(edit rng: random.Rng, name: Str, levels: Int) -> Text {
  (hide, restore) = hiding_places[rng.below(hiding_places.size)]
  var body = "", subroutines = ""
  for i in 0..rng.below(4) {
    inner = "{name}_{i}"
    if levels > 0 and rng.below(2) == 0 {
      body.add(" call {inner}")
      subroutines.add(any_routine(edit rng, inner, levels - 1))
    } else {
      body.add([" fetch", " 2 to_return {inner}: count_down {inner}"][rng.below(2)])
    }
  }

  routine = "@: {hide} {body} {restore} @_return: exit @_saved: .word 0\n"
  routine.replace("@", name) + subroutines
}

test "a handler runs until its own return, wherever it keeps its return address" (
  seed: Int,
  repeating: Bool,
) {
  // The program first stocks the return stack, for the routines that reach beneath their address.
  var rng = random.new(seed), source = "0 to_return ".repeat(24) + any_program(edit rng)
  for line in 0..8 { source.add(any_routine(edit rng, "line{line}", levels: 2)) }
  assembly = stackcpu.assemble_with_labels(source, max_words: 10_000)
  returns = List.filled_by(8, line => assembly.labels["line{line}_return"])
  config = Config {
    data_stack: any_shape(edit rng, may_overflow: false),
    return_stack: any_shape(edit rng, may_overflow: false),
    handlers: List.filled_by(8, line => assembly.labels["line{line}"]),
    repeating,
  }

  var machine = Machine(assembly.words, config), unreturned = List<Int>()
  while machine.report().deepest_return < 24 { _ = machine.step() }
  gap = rng.between(1, 60)
  for cycle in 0..100_000 {
    if cycle < 1000 and rng.below(gap) == 0 { machine.raise(rng.below(8)) }

    // In place of a fetch, the only request to take is one that outranks all that haven't returned.
    op = machine.next_op() else break
    if op is :interrupt(_) | :opcode(:fetch) {
      expect op == match machine.report().lines.find_where(line => line.is_waiting) {
        some(line) if unreturned.all(other => line < other) => :interrupt(u8(line))
        else => :opcode(:fetch)
      }
    }

    returning = returns.find_where(address => machine.counter == address + 1)
    match machine.step() {
      some(:ran(:interrupt(line), _)) => unreturned.push(line)
      some(:ran(:opcode(:exit), _)) if returning is not none => expect unreturned.pop() == returning
      else => {}
    }
  }

  expect machine.is_halted and unreturned.is_empty()
  expect machine.report().results == stackcpu.run(assembly.words, 100_000).results
}
