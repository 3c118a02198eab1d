// The path of one cycle:
//
//   step_with_lines    runs an interrupt, or else dispatches and then tells the lines what ran
//   or step_quiet      just dispatches, when no line can matter. Either one then repeats a word
//   dispatch           chooses the copy of `stall_or_execute` for the next opcode
//   stall_or_execute   gives the bus to a stall, the opcode or the background hardware
//   execute            changes the stacks, memory and the counter, in opcodes.stet
//
// `step` and `run_for` read the field `repeating` once, and pass it down as a type argument, which
// can only be a number: 1 for on, and 0 for off. So the path is built twice, and has no test of it.
// With repeating off, testing the field after each jump made `run_for` take 1 to 12% more
// instructions, and `step` 12 to 21% more. These figures, and the others in this folder, are for
// bench/main.stet's three programs.
part of stackcpu

// Runs one cycle, which may begin a handler or end some.
inline fn Machine.step_with_lines<repeating>(edit self) -> Cycle {
  proved require not @is_halted and repeating == Int(@repeating)
  spec before = (old self).as_controller()
  claim if fails fault { before.fault() == fault and identical(self, old self) }
  claim if succeeds {
    before.cycle() == result and @as_controller() == before.next()
  }

  claim if succeeds { @is_halted == (result is :ran(:opcode(:halt), _)) }

  proof unfold before.next()
  if @line_to_take() is some(line) { return @interrupt(line) }
  cycle = @dispatch()
  if cycle is :ran(:opcode(:exit), _) {
    @note_exit()
  } else if cycle is :ran(:opcode(:call), _) {
    @note_call(@return_stack.depth - 1)
  }

  // A request that's due needs the fetch's place, or a one-word loop could keep it waiting forever.
  if repeating == 1 and @can_repeat_after(cycle) and @line_to_take() is none { @start_word(@word) }
  cycle
}

// This only keeps one of the two copies out of `step`. With both inlined there, `step` took 3 to 8%
// more instructions with repeating off, though 4 to 16% fewer with it on.
fn Machine.step_while_repeating(edit self) -> Cycle {
  proved require not @is_halted and @repeating

  @step_with_lines<1>()
}

// This is `step_with_lines` without the lines, for `run_quiet`, which says what that saves.
inline fn Machine.step_quiet<repeating>(edit self) -> Cycle {
  proved require not @is_halted and repeating == Int(@repeating)
  spec before = (old self).as_chip()
  claim if fails fault { before.fault() == fault and identical(self, old self) }
  claim if succeeds { before.cycle() == result and @as_chip() == before.next() }
  claim if succeeds { @is_halted == (result is :ran(:opcode(:halt), _)) }

  cycle = @dispatch()
  if repeating == 1 and @can_repeat_after(cycle) { @start_word(@word) }
  cycle
}

// Whether the cycle that has just run jumped to its own word, and memory still holds that word.
// A jump that isn't taken leaves the counter past its word.
inline fn Machine.can_repeat_after(self, cycle: Cycle) -> Bool {
  cycle is :ran(:opcode(op), _)
    and isa.is_jump(op)
    and @word_address == @counter
    and @memory[@counter] == @word
}

// This is `plain_dispatch`, spelled out so that each opcode gets its own copy of
// `stall_or_execute`, with only the tests that it needs. The plain one made `run` take 60 to 90%
// more instructions.
inline fn Machine.dispatch(edit self) -> Cycle {
  proved require not @is_halted
  spec before = (old self).as_chip()
  claim same as Machine.plain_dispatch
  claim if fails fault { before.fault() == fault and identical(self, old self) }
  claim if succeeds {
    before.cycle() == result and @as_chip() == before.next_without_repeat()
  }

  claim if succeeds { @is_halted == (result is :ran(:opcode(:halt), _)) }

  match @queued_op() {
    :fetch => @stall_or_execute(:fetch)
    :nop => @stall_or_execute(:nop)
    :halt => @stall_or_execute(:halt)
    :exit => @stall_or_execute(:exit)
    :jump => @stall_or_execute(:jump)
    :call => @stall_or_execute(:call)
    :jump_if_zero => @stall_or_execute(:jump_if_zero)
    :count_down => @stall_or_execute(:count_down)
    :literal => @stall_or_execute(:literal)
    :load => @stall_or_execute(:load)
    :store => @stall_or_execute(:store)
    :dup => @stall_or_execute(:dup)
    :drop => @stall_or_execute(:drop)
    :swap => @stall_or_execute(:swap)
    :over => @stall_or_execute(:over)
    :rotate => @stall_or_execute(:rotate)
    :to_return => @stall_or_execute(:to_return)
    :from_return => @stall_or_execute(:from_return)
    :copy_return => @stall_or_execute(:copy_return)
    :increment => @stall_or_execute(:increment)
    :decrement => @stall_or_execute(:decrement)
    :invert => @stall_or_execute(:invert)
    :add => @stall_or_execute(:add)
    :subtract => @stall_or_execute(:subtract)
    :multiply => @stall_or_execute(:multiply)
    :bit_and => @stall_or_execute(:bit_and)
    :bit_or => @stall_or_execute(:bit_or)
    :bit_xor => @stall_or_execute(:bit_xor)
    :shift_left => @stall_or_execute(:shift_left)
    :shift_right => @stall_or_execute(:shift_right)
    :equal => @stall_or_execute(:equal)
    :less => @stall_or_execute(:less)
  }
}

// Nothing calls this. It's what `dispatch` is proved to be the same as.
fn Machine.plain_dispatch(edit self) -> Cycle {
  proved require not @is_halted

  @stall_or_execute(@queued_op())
}

// Runs a cycle that stalls if the registers aren't ready for op, and otherwise executes it.
inline fn Machine.stall_or_execute(edit self, op: Op) -> Cycle {
  proved require op == @queued_op() and not @is_halted
  spec before = (old self).as_chip()
  claim if fails fault { before.fault() == fault and identical(self, old self) }
  claim if succeeds { before.cycle() == result }
  claim if succeeds { @as_chip() == before.next_without_repeat() }
  claim if succeeds { @is_halted == (result is :ran(:opcode(:halt), _)) }

  if @forced_transfer(op) is some(transfer) { return @stall(:opcode(op), transfer) }
  @execute(op)
  if op == :fetch { count(edit @counts.fetches) } else { count(edit @counts.operations) }
  :ran(:opcode(op), if op.kind == :memory { none } else { @use_idle_bus() })
}
