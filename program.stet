// What a program means, as README.md's table of operations gives it. There are no registers, bus or
// cycles here, so nothing that's defined here can depend on spilling.
//
// This is only for claims, and is never compiled. Keep it apart from the code that it judges: it
// takes only the names of the operations and their opcodes from there.
import ./stackcpu { Config, Fault, LineNumber, Op, Operation, Problem, StackName }

pub spec data PlainStack {
  entries: List<u32> = [],  // From the bottom up.
  max_depth: Int,
  deepest: Int = 0,
}

// An operation takes some entries from the top of a stack, and leaves others in their place.
pub spec data Effect { taken: Int, left: List<u32> }

// The entry that has n others above it. If there's none, the operation underflows and doesn't run.
pub spec fn PlainStack.operand(self, n: Int) -> u32 { @entries.get(@entries.size - 1 - n) else 0 }

pub spec fn PlainStack.allows(self, effect: Effect) -> Bool {
  effect.taken <= @entries.size and @entries.size - effect.taken + effect.left.size <= @max_depth
}

spec fn PlainStack.problem(self, effect: Effect, name: StackName) -> Problem? {
  if @allows(effect) { return none }
  if effect.taken > @entries.size { :underflow(name) } else { :overflow(name) }
}

pub spec fn PlainStack.after(self, effect: Effect) -> PlainStack {
  entries = @entries[..(@entries.size - effect.taken).clamp(0, @entries.size)] + effect.left
  PlainStack { ..self, entries, deepest: max(@deepest, entries.size) }
}

// All that a running program can see.
pub spec data Program {
  memory: List<u32>,
  counter: u32 = 0,
  is_halted: Bool = false,
  word: u32 = 0,
  word_address: u32? = none,
  slot: Int = 0,
  data_stack: PlainStack,
  return_stack: PlainStack,
}

pub spec fn Program.start(words: [u32], config: Config) -> Program {
  Program {
    memory: words,
    data_stack: PlainStack { max_depth: config.data_stack.max_depth },
    return_stack: PlainStack { max_depth: config.return_stack.max_depth },
  }
}

// How many values the bits below the current slot can have.
spec fn Program.page_size(self) -> Int { 1 << (27 - 5 * @slot.clamp(0, 5)) }

pub spec fn Program.op(self) -> Op {
  opaque

  if @slot < 6 { Op.all[Int(@word) / @page_size() % 32] } else { :fetch }
}

// A jump stays in the counter's page, and its word says where in that page.
pub spec fn Program.jump_target(self) -> u32 {
  opaque

  u32.wrap(@counter - @counter % @page_size() + @word % @page_size())
}

// The address of the word that the operation reads or writes, if it uses the bus.
pub spec fn Program.bus_address(self) -> u32? {
  match @op() {
    :fetch | :literal => @counter
    :load | :store => @data_stack.operand(0)
    else => none
  }
}

pub spec fn Program.word_at(self, address: u32) -> u32 { @memory.get(address) else 0 }

spec fn effect(taken: Int, left: [u32]) -> Effect { Effect { taken, left } }

pub spec fn Program.data_effect(self) -> Effect {
  (third, a, b) = (@data_stack.operand(2), @data_stack.operand(1), @data_stack.operand(0))
  match @op() {
    :fetch | :nop | :halt | :exit | :jump | :call | :count_down => effect(0, [])
    :jump_if_zero | :drop | :to_return => effect(1, [])
    :literal => effect(0, [@word_at(@counter)])
    :load => effect(1, [@word_at(b)])
    :store => effect(2, [])
    :dup => effect(1, [b, b])
    :swap => effect(2, [b, a])
    :over => effect(2, [a, b, a])
    :rotate => effect(3, [a, b, third])
    :from_return | :copy_return => effect(0, [@return_stack.operand(0)])
    :increment => effect(1, [u32.wrap(b + 1)])
    :decrement => effect(1, [u32.wrap(b - 1)])
    :invert => effect(1, [~b])
    :add => effect(2, [u32.wrap(a + b)])
    :subtract => effect(2, [u32.wrap(a - b)])
    :multiply => effect(2, [u32.wrap(a * b)])
    :bit_and => effect(2, [a & b])
    :bit_or => effect(2, [a | b])
    :bit_xor => effect(2, [a ^ b])
    :shift_left => effect(2, [u32.wrap(a << (b % 32))])
    :shift_right => effect(2, [a >> (b % 32)])
    :equal => effect(2, [if a == b { 1 } else { 0 }])
    :less => effect(2, [if signed(a) < signed(b) { 1 } else { 0 }])
  }
}

spec fn signed(value: u32) -> Int {
  if value < 1 << 31 { value } else { Int(value) - (1 << 32) }
}

pub spec fn Program.return_effect(self) -> Effect {
  top = @return_stack.operand(0)
  match @op() {
    :call => effect(0, [@counter])
    :to_return => effect(0, [@data_stack.operand(0)])
    :exit | :from_return => effect(1, [])
    :copy_return => effect(1, [top])
    :count_down => if top == 0 { effect(1, []) } else { effect(1, [top - 1]) }
    else => effect(0, [])
  }
}

// Why the operation can't run, if it can't.
pub spec fn Program.problem(self) -> Problem? {
  if @data_stack.problem(@data_effect(), :data_stack) is some(problem) { return problem }
  if @return_stack.problem(@return_effect(), :return_stack) is some(problem) { return problem }
  address = try @bus_address()
  if address >= @memory.size { :bad_address(address) } else { none }
}

pub spec fn Program.fault(self) -> Fault? {
  if @is_halted { return none }
  @fault_of(:opcode(@op()), try @problem())
}

spec fn Program.fault_of(self, op: Operation, problem: Problem) -> Fault {
  match @word_address {
    some(address) => Fault { problem, op, address, has_fetched: true }
    none => Fault { problem, op, address: 0, has_fetched: false }
  }
}

pub spec fn Program.has_stopped(self) -> Bool { @is_halted or @problem() is not none }

spec fn Program.takes_jump(self) -> Bool {
  match @op() {
    :jump | :call => true
    :jump_if_zero => @data_stack.operand(0) == 0
    :count_down => @return_stack.operand(0) != 0
    else => false
  }
}

spec fn Program.next_counter(self) -> u32 {
  if @takes_jump() { return @jump_target() }
  match @op() {
    :fetch | :literal => u32.wrap(@counter + 1)
    :exit => @return_stack.operand(0)
    else => @counter
  }
}

// The program after one more operation, which may be a fetch.
pub spec fn Program.next(self) -> Program {
  if @has_stopped() { return self }
  op = @op()
  (address, value) = (@data_stack.operand(0), @data_stack.operand(1))
  Program {
    memory: if op == :store { @memory.with_item_at(address, value) } else { @memory },
    counter: @next_counter(),
    is_halted: op == :halt,
    word: if op == :fetch { @word_at(@counter) } else { @word },
    word_address: if op == :fetch { @counter } else { @word_address },
    slot: match op {
      :fetch => 0
      :exit | :jump | :call | :jump_if_zero | :count_down => 6
      else => @slot + 1
    },
    data_stack: @data_stack.after(@data_effect()),
    return_stack: @return_stack.after(@return_effect()),
  }
}

// Whether the operation is a jump that's taken to its own word, and memory still holds that word.
pub spec fn Program.jumps_to_own_word(self) -> Bool {
  @takes_jump() and @word_address == @jump_target() and @memory.get(@jump_target()) == @word
}

// The program after such a jump, if the word starts again with no fetch.
pub spec fn Program.repeated(self) -> Program {
  Program { ..@next(), counter: u32.wrap(@jump_target() + 1), slot: 0 }
}

// An interrupt pushes the counter on the return stack.
pub spec fn Program.interrupt_effect(self) -> Effect { effect(0, [@counter]) }

pub spec fn Program.interrupt_fault(self, line: LineNumber) -> Fault? {
  @fault_of(:interrupt(line), try @return_stack.problem(@interrupt_effect(), :return_stack))
}

// The program after an interrupt, which ends the word and goes to a handler.
pub spec fn Program.interrupted(self, handler: u32) -> Program {
  Program {
    ..self,
    counter: handler,
    slot: 6,
    return_stack: @return_stack.after(@interrupt_effect()),
  }
}

// The program after its caller has written a word, which is refused if it's outside memory.
pub spec fn Program.written(self, address: Int, value: u32) -> Program {
  if not 0 <= address < @memory.size { return self }
  Program { ..self, memory: @memory.with_item_at(address, value) }
}

// The program after this many operations, or as it was when it halted or faulted.
pub spec fn Program.after(self, operations: Int) -> Program {
  if operations <= 0 { self } else { @after(operations - 1).next() }
}
