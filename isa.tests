test "a word is read from the top down, five bits at a time" {
  word: u32 = 0b01000_01011_11000_00000_11111_00010_11
  ops = List.filled_by(6, slot => op_at(word, slot))
  expect ops == [:literal, :dup, :multiply, :fetch, :less, :halt]
}

test "every opcode is an operation, and fits in every slot" {
  expect Op.all.size == 32
  op = each(Op.all)
  slot = each(0..6)
  expect in_slot(op, slot) == u32(Int(op) << [27, 22, 17, 12, 7, 2][slot])
  expect op_at(in_slot(op, slot), slot) == op
}

test "a jump has fewer address bits in each later slot" {
  expect List.filled_by(6, slot => jump_target(0xffff_ffff, slot, 0))
    == [0x7ff_ffff, 0x3f_ffff, 0x1_ffff, 0xfff, 0x7f, 0x3]
  expect List.filled_by(6, slot => jump_target(0, slot, 0xffff_ffff))
    == [0xf800_0000, 0xffc0_0000, 0xfffe_0000, 0xffff_f000, 0xffff_ff80, 0xffff_fffc]
}

test "a short jump stays in the program counter's page" (word: u32, slot: Slot, counter: u32) {
  page_size = [1 << 27, 1 << 22, 1 << 17, 4096, 128, 4][slot]
  target = Int(jump_target(word, slot, counter))
  expect target / page_size == Int(counter) / page_size
  expect target % page_size == Int(word) % page_size
}
