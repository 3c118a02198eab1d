// Interrupts generated programs at random moments, with handlers that leave no trace.
import random
import stackcpu { Config, Machine, StackShape }

// Each piece leaves at least the three entries that the next may need, and the return stack as it
// was. `@` stands for a name of its own.
const pieces: List<Text> = [
  "7",
  "dup 3 multiply",
  "over rotate subtract",
  "fetch",
  "nop nop nop nop nop",
  "literal cell load add",
  "dup literal cell store",
  "call mix",
  "to_return 5 from_return bit_xor",
  "3 to_return @: copy_return add count_down @",
  "40 to_return @: increment count_down @",
  "dup 1 bit_and jump_if_zero @ invert @:",
  "literal @ to_return exit @:",
]

// Each of these leaves both stacks as it found them, returns, and stores only in `scratch`.
const handlers: List<Text> = [
  "exit",
  "1 2 3 4 5 add add add add literal scratch store exit",
  "1 2 call mix drop drop exit",
  "2 to_return @: literal cell load drop count_down @ exit",
  "from_return fetch to_return exit",
  "literal @ to_return exit @: exit",
]

fn any_source(edit rng: random.Rng) -> Text {
  var source = "1 2 3\n"
  for i in 0..rng.below(40) {
    source.add(pieces[rng.below(pieces.size)].replace("@", "piece{i}") + "\n")
  }

  source.add("halt mix: swap 31 multiply over add exit\n")
  for line in 0..8 {
    source.add("line{line}: {handlers[rng.below(handlers.size)].replace("@", "inside{line}")}\n")
  }

  source + "cell: .word 9 scratch: .word 0 mask: .word -1"
}

fn any_shape(edit rng: random.Rng) -> StackShape {
  registers = [3, 3, 4, 8][rng.below(4)]
  StackShape { registers, margin: rng.below(registers / 2 + 1) }
}

test "handlers that leave no trace never change the results, or keep a request long" (
  seed: Int,
  repeating: Bool,
) {
  var rng = random.new(seed)
  assembly = stackcpu.assemble_with_labels(any_source(edit rng), max_words: 1000)
  mask_address = assembly.labels["mask"]
  config = Config {
    data_stack: any_shape(edit rng),
    return_stack: any_shape(edit rng),
    handlers: List.filled_by(8, line => assembly.labels["line{line}"]),
    mask_address,
    repeating,
  }

  // Line 0 is never masked, and is only raised once its last handler has had time to end.
  var machine = Machine(assembly.words, config), gap = rng.between(1, 30)
  for round in 0..200 {
    machine.raise(if round % 20 == 0 { 0 } else { rng.between(1, 7) })
    machine.write(mask_address, u32(rng.below(256)) | 1)
    machine.run_for(if round % 20 == 0 { 100 } else { rng.below(gap) })
  }

  machine.run_for(100_000)
  report = machine.report()
  expect machine.is_halted and report.results == stackcpu.run(assembly.words, 100_000).results
  expect report.lines[0].taken > 0 and report.lines[0].longest_wait <= 25
}
