// Packs programs by hand, so that tests of the processor needn't rely on the assembler.
import stackcpu { Op, run }

// Packs a word by hand. If it has a jump, `address` goes in the bits below that.
pub fn word(ops: [Op], address: u32 = 0) -> u32 {
  var bits = address
  for slot, op in ops { bits |= u32(Int(op) << (27 - 5 * slot)) }
  bits
}

pub fn results_of(words: [u32]) -> List<u32> { run(words, 100_000).results }

// Pushes the inputs, runs the operations, and returns the data stack.
pub fn after(inputs: [u32], ops: [Op]) -> List<u32> {
  results_of(inputs.flat_map(input => [word([:literal]), input]) + [word(ops), word([:halt])])
}
