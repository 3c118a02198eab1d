// The terms that a Machine's claims are written in. They're never compiled.
part of stackcpu

// The machine as its program sees it, with no registers.
internal spec fn Machine.as_program(self) -> Program {
  claim result.op() == @queued_op() by { cases @slot }
  claim if @slot < slots_per_word {
    result.jump_target() == isa.jump_target(@word, @slot, @counter)
  } by {
    cases @slot
  }

  Program {
    memory: @memory,
    counter: @counter,
    is_halted: @is_halted,
    word: @word,
    word_address: @word_address,
    slot: @slot,
    data_stack: @data_stack.as_plain(),
    return_stack: @return_stack.as_plain(),
  }
}

// The machine as its designer sees it, with how many entries are in registers but not where.
internal spec fn Machine.as_chip(self) -> Chip {
  Chip {
    program: @as_program(),
    data_registers: @data_stack.as_registers(),
    return_registers: @return_stack.as_registers(),
    repeating: @repeating,
    tally: Tally.of(@counts),
  }
}

// The machine with its lines.
internal spec fn Machine.as_controller(self) -> Controller {
  Controller {
    chip: @as_chip(),
    lines: @lines.map(line => line.as_plain()),
    mask_address: @mask_address,
  }
}

// Whether two machines are the same in all that a program can see.
spec fn Machine.looks_like(self, other: Machine) -> Bool {
  @memory == other.memory
    and @counter == other.counter
    and @is_halted == other.is_halted
    and @word == other.word
    and @word_address == other.word_address
    and @slot == other.slot
    and @queue == other.queue
    and @data_stack.looks_like(other.data_stack)
    and @return_stack.looks_like(other.return_stack)
}

// Whether each stack still has the entries that were beneath op's operands.
spec fn Machine.keeps_entries_beneath(self, op: Op, before: Machine) -> Bool {
  @data_stack.agrees_with(before.data_stack, before.data_stack.depth - op.data_in)
    and @return_stack.agrees_with(before.return_stack, before.return_stack.depth - op.return_in)
}

spec fn Machine.entries_moved_since(self, before: Machine) -> Int {
  (@data_stack.in_memory() - before.data_stack.in_memory()).abs()
    + (@return_stack.in_memory() - before.return_stack.in_memory()).abs()
}

// Whether this transfer, and no other, has moved an entry to or from memory.
spec fn Machine.has_made(self, transfer: Transfer?, before: Machine) -> Bool {
  gained = (
    @data_stack.in_memory() - before.data_stack.in_memory(),
    @return_stack.in_memory() - before.return_stack.in_memory(),
  )

  made = transfer else return gained == (0, 0)
  change = if made.move == :spill { 1 } else { -1 }
  gained == if made.stack == :data_stack { (change, 0) } else { (0, change) }
}

spec fn Machine.can_make(self, transfer: Transfer) -> Bool {
  match transfer.stack {
    :data_stack => @data_stack.can_make(transfer.move)
    :return_stack => @return_stack.can_make(transfer.move)
  }
}

// The opcode that asks as much of the stacks as the next operation does. An interrupt is like a
// call.
spec fn Machine.next_demand(self) -> Op {
  if @next_op() is some(:interrupt(_)) { :call } else { @queued_op() }
}

// The entry of the data stack that has n others above it.
spec fn Machine.operand(self, n: Int) -> u32 { @data_stack.entry(@data_stack.depth - 1 - n) }

// The counter and the slot after the jump that's about to run. It gets its address from below its
// slot, and its condition from a stack.
spec fn Machine.place_after_jump(self, jump: Op) -> (Int, Int) {
  require @slot < slots_per_word

  is_taken = match jump {
    :jump_if_zero => @operand(0) == 0
    :count_down => @return_stack.entry(@return_stack.depth - 1) != 0
    else => true
  }

  if not is_taken { return (@counter, slots_per_word) }
  target = isa.jump_target(@word, @slot, @counter)
  repeats = @repeating
    and @word_address == target
    and @memory.get(target) == @word
    and @as_controller().most_urgent_due() is none
  if repeats { (target + 1, 0) } else { (target, slots_per_word) }
}

// Whether the next operation would take a stack past one of its ends, or reach outside memory.
spec fn Machine.has_problem(self) -> Bool {
  op = @next_demand()
  not @data_stack.allows(op.data_in, op.data_out)
    or not @return_stack.allows(op.return_in, op.return_out)
    or (op is :fetch | :literal and @counter >= @memory.size)
    or (op is :load | :store and @operand(0) >= @memory.size)
}

// How many entries have to be moved before the next operation can run.
spec fn Machine.transfers_needed(self) -> Int {
  claim 0 <= result <= 3

  op = @next_demand()
  @data_stack.moves_needed(op.data_in, op.data_out)
    + @return_stack.moves_needed(op.return_in, op.return_out)
}
