// What each opcode does, once the registers are ready for it.
part of stackcpu

// The operation in the next slot. After a halt, it's one that never runs.
fn Machine.queued_op(self) -> Op {
  claim result == if @slot < slots_per_word { isa.op_at(@word, @slot) } else { :fetch }

  isa.op_at(@queue, 0)
}

// Runs an operation whose operands are in the registers, and whose results will fit there.
inline fn Machine.execute(edit self, op: Op) {
  proved require op == @queued_op()
  proved require @data_stack.obstacle(op.data_in, op.data_out) is none
  proved require @return_stack.obstacle(op.return_in, op.return_out) is none
  proved require not @is_halted
  spec before = (old self).as_program()
  claim if fails fault { before.fault() == fault and identical(self, old self) }
  claim if succeeds { before.fault() is none }

  // It leaves what the program would. The search is much shorter when it takes a field at a time.
  claim if succeeds { @memory == before.next().memory }
  claim if succeeds { @counter == before.next().counter }
  claim if succeeds { @is_halted == before.next().is_halted }
  claim if succeeds { @word == before.next().word }
  claim if succeeds { @word_address == before.next().word_address }
  claim if succeeds { @slot == before.next().slot }
  claim if succeeds { @data_stack.as_plain() == before.next().data_stack }
  claim if succeeds { @return_stack.as_plain() == before.next().return_stack }
  claim if succeeds { @as_program() == before.next() }
  claim if succeeds { @as_chip() == (old self).as_chip().after_operation() }

  match op {
    :fetch => return @fetch()
    :jump => return @jump_if(true)
    :jump_if_zero => return @jump_if(@data_stack.pop() == 0)
    :call => {
      @return_stack.push(@counter)
      return @jump_if(true)
    }
    :count_down => {
      left = @return_stack.pop()
      if left > 0 { @return_stack.push(left - 1) }
      return @jump_if(left > 0)
    }
    :exit => return @end_word(@return_stack.pop())
    :nop => {}
    :halt => @is_halted = true
    :literal => {
      @check_address(@counter)
      @data_stack.push(@memory[@counter])
      @counter += 1
    }
    :load => {
      @check_address(@data_stack.top())
      @data_stack.replace_top(@memory[@data_stack.top()])
    }
    :store => {
      @check_address(@data_stack.top())
      address = @data_stack.pop()
      @memory[address] = @data_stack.pop()
    }
    :dup => @data_stack.push(@data_stack.top())
    :drop => _ = @data_stack.pop()
    :swap => {
      (b, a) = (@data_stack.pop(), @data_stack.top())
      @data_stack.replace_top(b)
      @data_stack.push(a)
    }
    :over => {
      (b, a) = (@data_stack.pop(), @data_stack.top())
      @data_stack.push(b)
      @data_stack.push(a)
    }
    :rotate => {
      (c, b, a) = (@data_stack.pop(), @data_stack.pop(), @data_stack.top())
      @data_stack.replace_top(b)
      @data_stack.push(c)
      @data_stack.push(a)
    }
    :to_return => @return_stack.push(@data_stack.pop())
    :from_return => @data_stack.push(@return_stack.pop())
    :copy_return => @data_stack.push(@return_stack.top())
    :increment => @data_stack.replace_top(@data_stack.top() +% 1)
    :decrement => @data_stack.replace_top(@data_stack.top() -% 1)
    :invert => @data_stack.replace_top(~@data_stack.top())
    :add => @combine((a, b) => a +% b)
    :subtract => @combine((a, b) => a -% b)
    :multiply => @combine((a, b) => a *% b)
    :bit_and => @combine((a, b) => a & b)
    :bit_or => @combine((a, b) => a | b)
    :bit_xor => @combine((a, b) => a ^ b)
    :shift_left => @combine((a, b) => a <<% (b & 31))
    :shift_right => @combine((a, b) => a >> (b & 31))
    :equal => @combine((a, b) => u32(a == b))
    :less => @combine((a, b) => u32(i32.wrap(a) < i32.wrap(b)))
  }

  @slot += 1
  @queue <<%= isa.opcode_bits
}

inline fn Machine.fetch(edit self) {
  @check_address(@counter)
  @start_word(@memory[@counter])
}

// Goes to slot 0 of the word that's at the counter, whether it was fetched or is repeated.
inline fn Machine.start_word(edit self, word: u32) {
  proved require @counter < @memory.size

  @word = word
  @word_address = @counter
  @counter += 1
  @slot = 0
  @queue = @word & ~isa.spare_bits
}

// The rest of a jump's word is its address, so it's skipped even if the jump isn't taken.
inline fn Machine.jump_if(edit self, is_taken: Bool) {
  @end_word(if is_taken { isa.jump_target(@word, @slot, @counter) } else { none })
}

// Skips the slots that are left. The next fetch is from the destination, if there is one.
inline fn Machine.end_word(edit self, destination: u32?) {
  if destination is some(address) { @counter = address }
  (@slot, @queue) = (slots_per_word, 0)
}

// Replaces the top two entries with a function of them. Its second argument was on top.
inline fn Machine.combine(edit self, result_of: pure fn(u32, u32) -> u32) {
  (b, a) = (@data_stack.pop(), @data_stack.top())
  @data_stack.replace_top(result_of(a, b))
}

inline fn Machine.check_address(self, address: u32) {
  if address >= @memory.size { fail @fault(:bad_address(address), :opcode(@queued_op())) }
}

fn Machine.fault(self, problem: Problem, op: Operation) -> Fault {
  Fault { problem, op, address: @word_address else 0, has_fetched: @word_address is not none }
}
