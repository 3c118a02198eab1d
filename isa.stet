// The instruction set, and how it's packed into words.
//
// A word has 32 bits, and its six slots run from the top down:
//
//   bits  31-27  26-22  21-17  16-12  11-7  6-2  1-0
//   slot    0      1      2      3     4     5   spare
//
// A jump takes all of the bits below its slot as its address: 27 in slot 0, down to 2 in slot 5.
// Opcode 0 fetches the next word, so slots that are left empty cost no cycles.

pub const slots_per_word = 6

pub const opcode_bits = 5

// The bits below the last slot. They're never an opcode, but only part of a jump's address.
pub const spare_bits: u32 = address_mask(slots_per_word - 1)

pub type Slot = Int where 0 <= it < slots_per_word

// What an operation does besides working on the stacks.
pub type Kind =
  | plain
  | memory  // It uses the bus.
  | jump    // The rest of its word is an address.

// An operation's opcode is its position here. It needs `data_in` entries on top of the data stack,
// and leaves at most `data_out` in their place, and likewise for the return stack.
pub table Op   | kind: Kind | data_in: u8 | data_out: u8 | return_in: u8 = 0 | return_out: u8 = 0 {
  fetch        | :memory    | 0           | 0
  nop          | :plain     | 0           | 0
  halt         | :plain     | 0           | 0
  exit         | :plain     | 0           | 0            | 1                 | 0
  jump         | :jump      | 0           | 0
  call         | :jump      | 0           | 0            | 0                 | 1
  jump_if_zero | :jump      | 1           | 0
  count_down   | :jump      | 0           | 0            | 1                 | 1
  literal      | :memory    | 0           | 1
  load         | :memory    | 1           | 1
  store        | :memory    | 2           | 0
  dup          | :plain     | 1           | 2
  drop         | :plain     | 1           | 0
  swap         | :plain     | 2           | 2
  over         | :plain     | 2           | 3
  rotate       | :plain     | 3           | 3
  to_return    | :plain     | 1           | 0            | 0                 | 1
  from_return  | :plain     | 0           | 1            | 1                 | 0
  copy_return  | :plain     | 0           | 1            | 1                 | 1
  increment    | :plain     | 1           | 1
  decrement    | :plain     | 1           | 1
  invert       | :plain     | 1           | 1
  add          | :plain     | 2           | 1
  subtract     | :plain     | 2           | 1
  multiply     | :plain     | 2           | 1
  bit_and      | :plain     | 2           | 1
  bit_or       | :plain     | 2           | 1
  bit_xor      | :plain     | 2           | 1
  shift_left   | :plain     | 2           | 1
  shift_right  | :plain     | 2           | 1
  equal        | :plain     | 2           | 1
  less         | :plain     | 2           | 1
}

// This lists the jumps again for speed. Reading `kind` after each cycle made a `run` with repeating
// on take 8 to 15% more instructions.
pub inline fn is_jump(op: Op) -> Bool {
  claim result == (op.kind == :jump)

  op is :jump | :call | :jump_if_zero | :count_down
}

// How many bits of a word lie below a slot.
pub fn address_bits(slot: Slot) -> Int { 32 - opcode_bits * (slot + 1) }

// The bits of a word that lie below a slot.
pub fn address_mask(slot: Slot) -> u32 { (u32(1) << address_bits(slot)) - 1 }

// Returns the operation in one slot of a word. Every pattern of five bits is an operation.
pub fn op_at(word: u32, slot: Slot) -> Op {
  claim Int(result) == Int(word) / (1 << (27 - 5 * slot)) % 32

  Op.all[(word >> address_bits(slot)) & 31]
}

// Returns a word that has op in one slot, and zeros in the rest.
pub fn in_slot(op: Op, slot: Slot) -> u32 {
  claim op_at(result, slot) == op

  u32(Int(op)) << address_bits(slot)
}

// Returns where a jump in this slot of the word goes, given the program counter.
pub fn jump_target(word: u32, slot: Slot, counter: u32) -> u32 {
  // Each bit below the slot comes from the word, and every other bit stays as it was.
  claim every bit in 0..32 {
    (result >> bit) & 1
      == if bit < 27 - 5 * slot { (word >> bit) & 1 } else { (counter >> bit) & 1 }
  }

  mask = address_mask(slot)
  (counter & ~mask) | (word & mask)
}
