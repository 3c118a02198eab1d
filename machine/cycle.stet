// The path of one cycle.
part of stackcpu

// Keeping this out of `step` makes that faster with repeating off.
fn Machine.advance_repeating(edit self) -> Cycle {
  proved require not @is_halted and @repeating

  @advance(repeating: true)
}

// Runs one cycle, which may begin a handler or end some.
inline fn Machine.advance(edit self, repeating: Bool) -> Cycle {
  proved require not @is_halted and repeating == @repeating
  spec before = (old self).as_controller()
  claim if fails fault { before.fault() == fault and identical(self, old self) }
  claim if succeeds {
    before.cycle() == result and @as_controller() == before.next()
  }

  claim if succeeds { @is_halted == (result is :ran(:opcode(:halt), _)) }

  proof unfold before.next()
  if @line_to_take() is some(line) { return @interrupt(line) }
  cycle = @dispatch()
  if cycle is :ran(:opcode(:exit), _) {
    @note_exit()
  } else if cycle is :ran(:opcode(:call), _) {
    @note_call(@return_stack.depth - 1)
  }

  // A request that's due needs the fetch's place, or a one-word loop could keep it waiting forever.
  if repeating and @can_repeat_after(cycle) and @line_to_take() is none { @start_word(@word) }
  cycle
}

// Runs one cycle of a quiet machine.
inline fn Machine.advance_quietly(edit self, repeating: Bool) -> Cycle {
  proved require not @is_halted and repeating == @repeating
  spec before = (old self).as_chip()
  claim if fails fault { before.fault() == fault and identical(self, old self) }
  claim if succeeds { before.cycle() == result and @as_chip() == before.next() }
  claim if succeeds { @is_halted == (result is :ran(:opcode(:halt), _)) }

  proof unfold before.next()
  cycle = @dispatch()
  if repeating and @can_repeat_after(cycle) { @start_word(@word) }
  cycle
}

// Whether the cycle that has just run jumped to its own word, and memory still holds that word.
// A jump that isn't taken leaves the counter past its word.
inline fn Machine.can_repeat_after(self, cycle: Cycle) -> Bool {
  cycle is :ran(:opcode(:jump | :call | :jump_if_zero | :count_down), _)
    and @word_address == @counter
    and @memory[@counter] == @word
}

// This is twice as fast as `plain_dispatch`. Each arm gets its own copy of `cycle`, with only
// the tests that its operation needs.
inline fn Machine.dispatch(edit self) -> Cycle {
  proved require not @is_halted
  spec before = (old self).as_chip()
  claim same as Machine.plain_dispatch
  claim if fails fault { before.fault() == fault and identical(self, old self) }
  claim if succeeds {
    before.cycle() == result and @as_chip() == before.next_without_repeat()
  }

  claim if succeeds { @is_halted == (result is :ran(:opcode(:halt), _)) }

  match @queued_op() {
    :fetch => @cycle(:fetch)
    :nop => @cycle(:nop)
    :halt => @cycle(:halt)
    :exit => @cycle(:exit)
    :jump => @cycle(:jump)
    :call => @cycle(:call)
    :jump_if_zero => @cycle(:jump_if_zero)
    :count_down => @cycle(:count_down)
    :literal => @cycle(:literal)
    :load => @cycle(:load)
    :store => @cycle(:store)
    :dup => @cycle(:dup)
    :drop => @cycle(:drop)
    :swap => @cycle(:swap)
    :over => @cycle(:over)
    :rotate => @cycle(:rotate)
    :to_return => @cycle(:to_return)
    :from_return => @cycle(:from_return)
    :copy_return => @cycle(:copy_return)
    :increment => @cycle(:increment)
    :decrement => @cycle(:decrement)
    :invert => @cycle(:invert)
    :add => @cycle(:add)
    :subtract => @cycle(:subtract)
    :multiply => @cycle(:multiply)
    :bit_and => @cycle(:bit_and)
    :bit_or => @cycle(:bit_or)
    :bit_xor => @cycle(:bit_xor)
    :shift_left => @cycle(:shift_left)
    :shift_right => @cycle(:shift_right)
    :equal => @cycle(:equal)
    :less => @cycle(:less)
  }
}

fn Machine.plain_dispatch(edit self) -> Cycle {
  proved require not @is_halted

  @cycle(@queued_op())
}

inline fn Machine.cycle(edit self, op: Op) -> Cycle {
  proved require op == @queued_op() and not @is_halted
  spec before = (old self).as_chip()
  claim if fails fault { before.fault() == fault and identical(self, old self) }
  claim if succeeds { before.cycle() == result }
  claim if succeeds { @as_chip() == before.next_without_repeat() }
  claim if succeeds { @is_halted == (result is :ran(:opcode(:halt), _)) }

  if @forced_transfer(op) is some(transfer) { return @stall(:opcode(op), transfer) }
  @execute(op)
  if op == :fetch { count(edit @counts.fetches) } else { count(edit @counts.operations) }
  :ran(:opcode(op), if op.kind == :memory { none } else { @use_idle_bus() })
}
