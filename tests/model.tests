// A slow, plain version of the processor, which calls none of the package's code.
//
// Its stacks are lists that never move an entry, and it only counts how many would be in registers.
// So if the real machine agrees with it, spilling hasn't changed what was popped.
import stackcpu {
  Config, Counts, Cycle, LineReport, Move, Op, Operation, Problem, Report, StackName, StackShape,
  Transfer,
}

const words_wrap_at = 1 << 32

// In the order of their opcodes, each with what it takes from and leaves on the data stack, and
// then the return stack.
const effects = """
  fetch 0000  nop 0000  halt 0000  exit 0010  jump 0000  call 0001  jump_if_zero 1000
  count_down 0011  literal 0100  load 1100  store 2000  dup 1200  drop 1000  swap 2200  over 2300
  rotate 3300  to_return 1001  from_return 0110  copy_return 0111  increment 1100  decrement 1100
  invert 1100  add 2100  subtract 2100  multiply 2100  bit_and 2100  bit_or 2100  bit_xor 2100
  shift_left 2100  shift_right 2100  equal 2100  less 2100
  """

const effect_words: List<Text> = effects.words().map(word => "{word}")

type PlainStack {
  name: StackName,
  shape: StackShape,
  items: List<Int> = [],
  held: Int = 0,
  deepest: Int = 0,
}

fn PlainStack.push(edit self, value: Int) {
  @items.push(value.floor_mod(words_wrap_at))
  @held += 1
  @deepest = max(@deepest, @items.size)
}

fn PlainStack.pop(edit self) -> Int {
  @held -= 1
  @items.pop() else panic("the model checks for underflow first")
}

fn PlainStack.make(edit self, move: Move) -> Transfer {
  @held += if move == :fill { 1 } else { -1 }
  Transfer { stack: @name, move }
}

fn PlainStack.stall(edit self, taken: Int, left: Int) -> Transfer? fails Problem {
  if @items.size < taken { fail :underflow(@name) }
  if @items.size - taken + left > @shape.max_depth { fail :overflow(@name) }
  if @held < taken { return @make(:fill) }
  if @held - taken + left > @shape.registers { return @make(:spill) }
  none
}

fn PlainStack.background(edit self) -> Transfer? {
  if @shape.registers - @held < @shape.margin { return @make(:spill) }
  if @held < @shape.margin and @held < @items.size { return @make(:fill) }
  none
}

// A handler that hasn't ended. Its base is the return stack's depth before its interrupt.
type Handler { line: Int, base: Int, owed: Int = 0 }

pub type Model {
  pub memory: List<u32>,
  pub counter: Int = 0,
  pub is_halted: Bool = false,
  counts: Counts = Counts {},
  bits: List<Int> = [],         // What's left of the word, from the top bit down.
  fetched: (Int, Int)? = none,  // The last word that was fetched, after its address.
  repeating: Bool,
  values: PlainStack,
  returns: PlainStack,
  handlers: List<u32>,
  mask_address: u32?,
  figures: List<LineReport>,
  waits: Map<Int, Int> = Map(),  // Each line that has a request, and its wait so far.
  begun: List<Handler> = [],
}

pub fn Model.new(words: [u32], config: Config) -> Model {
  Model {
    memory: words,
    repeating: config.repeating,
    values: PlainStack { name: :data_stack, shape: config.data_stack },
    returns: PlainStack { name: :return_stack, shape: config.return_stack },
    handlers: config.handlers,
    mask_address: config.mask_address,
    figures: config.handlers.map(_ => LineReport {}),
  }
}

pub fn Model.report(self) -> Report {
  Report {
    results: @values.items.map(item => u32(item)),
    counts: @counts,
    deepest_data: @values.deepest,
    deepest_return: @returns.deepest,
    lines: @figures,
  }
}

// These two return whether they were accepted.
pub fn Model.write(edit self, address: Int, value: u32) -> Bool {
  edit word = @memory.get(address) else return false
  word = value
  true
}

pub fn Model.raise(edit self, line: Int) -> Bool {
  handler = @handlers.get(line) else return false
  if @memory.get(handler) is none { return false }
  if @mask_address is some(address) and @memory.get(address) is none { return false }
  if @waits.has(line) { @figures[line].missed += 1 } else { @waits[line] = 0 }
  @figures[line].is_waiting = true
  true
}

fn Model.is_enabled(self, line: Int) -> Bool {
  address = @mask_address else return true
  @memory[address] / 2.pow(line) % 2 == 1
}

pub fn Model.most_urgent_due(self) -> Int? {
  @waits.keys().filter(line => @is_enabled(line) and @begun.all(other => line < other.line)).min()
}

fn number_of(bits: [Int]) -> Int {
  var number = 0
  for bit in bits { number = number * 2 + bit }
  number
}

fn bits_of(number: Int) -> List<Int> { List.filled_by(32, i => (number >> (31 - i)) & 1) }

fn signed(value: Int) -> Int {
  if value < 1 << 31 { value } else { value - words_wrap_at }
}

fn Model.opcode(self) -> Int {
  if @bits.size < 5 { 0 } else { number_of(@bits[..5]) }
}

fn Model.op(self) -> Op {
  Op.from_name(effect_words[2 * @opcode()]) else panic("the model has a wrong name")
}

pub fn Model.next_op(self) -> Operation? {
  if @is_halted { return none }
  if @op() == :fetch and @most_urgent_due() is some(line) { return :interrupt(u8(line)) }
  :opcode(@op())
}

pub fn Model.step(edit self) -> Cycle fails Problem {
  cycle = match @next_op() else panic("the model has halted") {
    :opcode(op) => @step_opcode(op)
    :interrupt(line) => @step_interrupt(line)
  }

  for line in @waits.keys() {
    @waits[line] += 1
    @figures[line].longest_wait = max(@figures[line].longest_wait, @waits[line])
  }

  cycle
}

fn Model.step_interrupt(edit self, line: u8) -> Cycle {
  if @returns.stall(0, 1) is some(transfer) {
    @counts.stalls += 1
    return :stalled(:interrupt(line), transfer)
  }

  @waits.swap_remove(line)
  @figures[line].is_waiting = false
  @figures[line].taken += 1
  base = @returns.items.size
  @push_return_address()
  @begun.push(Handler { line, base })
  (@counter, @bits) = (@handlers[line], [])
  @counts.operations += 1
  :ran(:interrupt(line), @background())
}

fn Model.push_return_address(edit self) {
  for edit handler in @begun {
    if @returns.items.size <= handler.base { handler.owed += 1 }
  }

  @returns.push(@counter)
}

fn Model.step_opcode(edit self, op: Op) -> Cycle {
  effect = effect_words[2 * @opcode() + 1].bytes.map(digit => Int(digit - '0'))

  forced = @values.stall(effect[0], effect[1]) else @returns.stall(effect[2], effect[3])
  if forced is some(transfer) {
    @counts.stalls += 1
    return :stalled(:opcode(op), transfer)
  }

  if op is :fetch | :literal and @counter >= @memory.size {
    fail Problem.bad_address(u32(@counter))
  }

  if op is :load | :store and @values.items.last() is some(address) and address >= @memory.size {
    fail Problem.bad_address(u32(address))
  }

  @bits.remove_range(0, min(5, @bits.size))
  @execute(op)
  if op == :fetch { @counts.fetches += 1 } else { @counts.operations += 1 }
  if op is :fetch | :literal | :load | :store { return :ran(:opcode(op), none) }
  :ran(:opcode(op), @background())
}

fn Model.background(edit self) -> Transfer? {
  background = @values.background() else @returns.background()
  if background is not none { @counts.background_transfers += 1 }
  background
}

fn Model.next_word(edit self) -> Int {
  @counter += 1
  @memory[@counter - 1]
}

fn Model.jump_if(edit self, is_taken: Bool) {
  if is_taken {
    @counter = number_of(bits_of(@counter)[..32 - @bits.size] + @bits)
  }

  @bits = []
  if is_taken
      and @repeating
      and @most_urgent_due() is none
      and @fetched is some((address, word))
      and @counter == address
      and @memory[address] == word {
    (@counter, @bits) = (address + 1, bits_of(word))
  }
}

fn Model.execute(edit self, op: Op) {
  match op {
    :fetch => {
      word = @next_word()
      (@fetched, @bits) = ((@counter - 1, word), bits_of(word))
    }
    :nop => {}
    :halt => @is_halted = true
    :exit => {
      (@counter, @bits) = (@returns.pop(), [])
      for edit handler in @begun {
        if @returns.items.size <= handler.base { handler.owed -= 1 }
      }

      // An exit that wasn't owed has ended its handler.
      @begun.retain(handler => handler.owed >= 0)
    }
    :jump => @jump_if(true)
    :call => {
      @push_return_address()
      @jump_if(true)
    }
    :jump_if_zero => @jump_if(@values.pop() == 0)
    :count_down => {
      count = @returns.pop()
      if count != 0 { @returns.push(count - 1) }
      @jump_if(count != 0)
    }
    :literal => @values.push(@next_word())
    :from_return => @values.push(@returns.pop())
    :copy_return => @values.push(@returns.items[@returns.items.size - 1])
    else => @execute_on(op, @values.pop())
  }
}

// Runs an operation whose top operand has been popped.
fn Model.execute_on(edit self, op: Op, b: Int) {
  results: List<Int> = match op {
    :load => [Int(@memory[b])]
    :dup => [b, b]
    :drop => []
    :to_return => {
      @returns.push(b)
      []
    }
    :increment => [b + 1]
    :decrement => [b - 1]
    :invert => [-1 - b]
    else => @results_of_two(op, @values.pop(), b)
  }

  for value in results { @values.push(value) }
}

fn Model.results_of_two(edit self, op: Op, a: Int, b: Int) -> List<Int> {
  match op {
    :store => {
      @memory[b] = u32(a)
      []
    }
    :swap => [b, a]
    :over => [a, b, a]
    :rotate => [a, b, @values.pop()]
    :add => [a + b]
    :subtract => [a - b]
    :multiply => [Int(i128(a) * b % words_wrap_at)]
    :bit_and => [a & b]
    :bit_or => [a | b]
    :bit_xor => [a ^ b]
    :shift_left => [a * 2.pow(b % 32)]
    :shift_right => [a / 2.pow(b % 32)]
    :equal => [Int(a == b)]
    :less => [Int(signed(a) < signed(b))]
    else => panic("{op} doesn't take two operands")
  }
}
