// A two-stack processor that packs six five-bit opcodes into each word, and spills its on-chip
// stacks to memory while the bus is idle.
//
// The bus carries one word in a cycle, and a cycle either runs one operation or stalls. An
// operation that doesn't use the bus leaves it to the background hardware.

pub module

import system
import ./assembler
import ./chip { Chip, Tally }
import ./controller { Controller }
import ./isa { slots_per_word }
import ./line as lines { Line, max_lines }
import ./program { Program }
import ./stack { Stack }

pub type RegisterCount = stack.RegisterCount

pub type Op = isa.Op
pub type Kind = isa.Kind
pub type Slot = isa.Slot
pub type StackShape = stack.StackShape
pub type Move = stack.Move
pub type AssemblyError = assembler.AssemblyError
pub type Mistake = assembler.Mistake
pub type LineNumber = lines.LineNumber
pub type LineReport = lines.LineReport

// The address of each interrupt line's handler, starting with line 0, which is the most urgent.
pub type Handlers = List<u32> where it.size <= max_lines, "a design can have at most 8 lines"

pub data Config {
  data_stack: StackShape = StackShape {},
  return_stack: StackShape = StackShape {},
  handlers: Handlers = [],

  // Line n is enabled while bit n of this word is 1. With no address, every line is enabled.
  mask_address: u32? = none,

  // Whether a jump that's taken to its own word starts that word again with no fetch. It
  // doesn't if memory no longer holds that word, or if a request is due.
  repeating: Bool = false,
}

pub type StackName = data_stack | return_stack

// The bus moved one of a stack's entries.
pub data Transfer { stack: StackName, move: Move }

// What a cycle runs: an opcode from the word, or an interrupt in place of a fetch.
pub type Operation = opcode(Op) | interrupt(LineNumber)

Operation is Shown {
  fn text(self) -> Text {
    match self {
      :opcode(op) => op.name
      :interrupt(line) => "interrupt {line}"
    }
  }
}

// What happened in one cycle.
pub type Cycle =
  | ran(Operation, Transfer?)     // The background hardware may have used the idle bus.
  | stalled(Operation, Transfer)  // The operation had to wait for this transfer.

pub type Problem = bad_address(u32) | underflow(StackName) | overflow(StackName)

// The operation that couldn't run, and why. `address` is that of the last word that was fetched, or
// 0 if none was, since memory has no words or interrupts came first.
pub data Fault { problem: Problem, op: Operation, address: u32, has_fetched: Bool = true }

Fault is Shown {
  fn text(self) -> Text {
    what = match @problem {
      :bad_address(0) => return "{@op} can't run: memory has no words"
      :bad_address(address) => "address {address} is outside memory"
      :underflow(:data_stack) => "the data stack has too few entries"
      :underflow(:return_stack) => "the return stack has too few entries"
      :overflow(:data_stack) => "the data stack would pass its max_depth"
      :overflow(:return_stack) => "the return stack would pass its max_depth"
    }

    when = if @has_fetched { "after word {@address} was fetched" } else { "before the first fetch" }
    "{@op} can't run {when}: {what}"
  }
}

// The program was still running when the caller's max_cycles had been used.
pub data OutOfCycles { max_cycles: Size }

OutOfCycles is Shown {
  fn text(self) -> Text {
    "the program didn't halt within max_cycles, which is {@max_cycles}"
  }
}

// Why something that the caller did between cycles was refused.
pub type Refusal =
  | write_outside_memory(Int)
  | no_such_line(Int)
  | handler_outside_memory(u32)
  | mask_outside_memory(u32)

Refusal is Shown {
  fn text(self) -> Text {
    match self {
      :write_outside_memory(address) => "can't write: address {address} is outside memory"
      :no_such_line(line) => "can't raise line {line}: the design doesn't have it"
      :handler_outside_memory(address) =>
        "can't raise the line: its handler's address, {address}, is outside memory"
      :mask_outside_memory(address) =>
        "can't raise the line: the mask's address, {address}, is outside memory"
    }
  }
}

// Each cycle is counted as one of a fetch, another operation or a stall.
pub data Counts {
  fetches: Int = 0,
  operations: Int = 0,
  stalls: Int = 0,
  background_transfers: Int = 0,  // These take no cycles of their own.
}

pub fn Counts.cycles(self) -> Int { @fetches + @operations + @stalls }

pub data Report {
  results: List<u32>,  // The data stack, from the bottom up.
  counts: Counts,
  deepest_data: Size,
  deepest_return: Size,
  lines: List<LineReport> = [],  // One for each of the design's handlers.
}

pub type Machine {
  pub readonly memory: List<u32>,
  pub readonly counter: u32 = 0,  // The address of the next word or literal to be fetched.
  pub readonly is_halted: Bool = false,
  pub readonly counts: Counts = Counts {},
  word: u32 = 0,
  word_address: u32? = none,
  slot: Int = 0,   // The next slot to run, or 6 if the word is finished.
  queue: u32 = 0,  // The opcodes from that slot on, at the top. Zeros follow them, and so a fetch.
  data_stack: Stack,
  return_stack: Stack,
  lines: List<Line>,
  mask_address: u32?,
  repeating: Bool,
}
  claim @memory.size <= u32.max_value()

  // The queue is just the slots that haven't run yet.
  claim 0 <= @slot <= slots_per_word
  claim @queue == (@word & 0xffff_fffc) <<% (5 * @slot)

  // A word came from memory, and the counter is past it for as long as it's running.
  claim if @word_address is some(address) {
    address < @memory.size and if @slot < slots_per_word { address < @counter }
  }

  claim @counts.fetches >= 0 and @counts.operations >= 0 and @counts.stalls >= 0
  claim @lines.size <= max_lines

  // `raise` has checked that a waiting request's mask can be read.
  claim every line in @lines {
    if line.is_waiting() and @mask_address is some(mask) { mask < @memory.size }
  }

// Packs a program's text into words. README.md describes the notation. One `.zeros` can ask for
// gigabytes, so lower max_words if you don't trust the source.
pub fn assemble(source: Str, max_words: Size = system.default_decode_limit) -> List<u32>
    fails AssemblyError {
  // The words are within the caller's limit, and never too many for a Machine.
  claim if succeeds { result.size <= max_words and result.size <= u32.max_value() }
  claim terminates

  assembler.assemble(source, u32(min(max_words, u32.max_value()))).words
}

// A program's words, and the address of each of its labels, by its name with no colon.
pub data Assembly { words: List<u32>, labels: Map<Text, u32> }

// Does what `assemble` does, and also says where each label is.
pub fn assemble_with_labels(source: Str, max_words: Size = system.default_decode_limit) -> Assembly
    fails AssemblyError {
  claim if succeeds {
    result.words.size <= max_words and result.words.size <= u32.max_value()
  }

  claim terminates

  output = assembler.assemble(source, u32(min(max_words, u32.max_value())))
  labels = output.label_addresses()
  Assembly { words: output.words, labels }
}

// Runs a program until it halts, and raises no lines. To trace it, resume it, interrupt it or read
// its memory, use a Machine.
pub fn run(take words: List<u32>, max_cycles: Size, config: Config = Config {}) -> Report
    fails Fault | OutOfCycles {
  spec start = Chip.start(old words, config)
  spec end = start.after(max_cycles)

  require words.size <= u32.max_value()
  claim never panics except [count, Counts.cycles]
  claim terminates

  // It reports a program that halts in time, and otherwise its fault, or that the cycles ran out.
  claim succeeds == end.program.is_halted
  claim if succeeds { end.is_told_by(result) }
  claim if succeeds {
    result.lines.size == config.handlers.size
      and every line in result.lines { line == LineReport {} }
  }

  claim if start.fault_within(max_cycles) is some(fault) { fails Fault(f) and f == fault }
  claim if fails and start.fault_within(max_cycles) is none { fails OutOfCycles }

  proof controller.stays_quiet(Controller.start(words, config), max_cycles)
  var machine = Machine(words, config)
  machine.run_for(max_cycles)
  if not machine.is_halted { fail OutOfCycles { max_cycles } }
  machine.report()
}

// The words are all of the memory that the program can address, and it starts at the first.
pub inline fn Machine.new(take words: List<u32>, config: Config = Config {}) -> Machine {
  require words.size <= u32.max_value()
  claim result.as_chip() == Chip.start(old words, config)
  claim result.as_controller() == Controller.start(old words, config)

  Machine {
    memory: words,
    data_stack: Stack(config.data_stack),
    return_stack: Stack(config.return_stack),
    lines: config.handlers.map(handler => Line(handler)),
    mask_address: config.mask_address,
    repeating: config.repeating,
  }
}

// Returns the results so far, and what they cost.
pub inline fn Machine.report(self) -> Report {
  claim @as_controller().is_told_by(result)

  Report {
    results: @data_stack.entries(),
    counts: @counts,
    deepest_data: @data_stack.deepest,
    deepest_return: @return_stack.deepest,
    lines: @lines.map(line => line.report(@counts.cycles())),
  }
}

// Writes a word of memory between cycles, with no cycle and no bus. Like a `store`, it doesn't
// change the slots of the word that's running, but does change a literal that hasn't been read yet.
pub fn Machine.write(edit self, address: Int, value: u32) fails Refusal {
  spec before = old self

  claim never panics
  claim succeeds == (0 <= address < before.memory.size)
  claim if fails refusal {
    refusal == :write_outside_memory(address) and identical(self, before)
  }

  claim if succeeds { @memory == before.memory.with_item_at(address, value) }
  claim identical(self, Machine { ..before, memory: @memory })
  claim @as_controller() == before.as_controller().written(address, value)

  if not 0 <= address < @memory.size { fail :write_outside_memory(address) }
  @memory[address] = value
}

// Raises an interrupt line between cycles, with no cycle and no bus. Its request waits until it's
// taken, and raising the line again meanwhile counts as a miss.
pub fn Machine.raise(edit self, line: Int) fails Refusal {
  spec before = old self

  claim never panics except [count, Counts.cycles]
  claim succeeds == before.as_controller().accepts(line)
  claim if fails { identical(self, before) }
  claim @as_controller() == before.as_controller().raised(line)

  if not 0 <= line < @lines.size { fail :no_such_line(line) }
  handler = @lines[line].handler
  if handler >= @memory.size { fail :handler_outside_memory(handler) }
  if @mask_address is some(mask) and mask >= @memory.size { fail :mask_outside_memory(mask) }
  @lines[line].raise(@counts.cycles())
}

// Returns the operation that the next cycle will run, stall on or fault on, or none if the machine
// has halted.
pub fn Machine.next_op(self) -> Operation? {
  claim (result is none) == @is_halted

  if @is_halted { return none }
  if @line_to_take() is some(line) { :interrupt(line) } else { :opcode(@queued_op()) }
}

// Returns the line of the most urgent request that's due, if the next cycle would be a fetch.
inline fn Machine.line_to_take(self) -> LineNumber? {
  proved require not @is_halted
  claim result == @as_controller().line_to_take()

  if @queued_op() != :fetch { return none }
  for number, line in @lines {
    invariant every earlier in 0..number {
      not @lines[earlier].is_being_handled() and not @as_controller().is_due(earlier)
    }

    if line.is_being_handled() { break }
    if line.is_waiting() and @is_enabled(u8(number)) { return u8(number) }
  }

  none
}

fn Machine.is_enabled(self, line: LineNumber) -> Bool {
  proved require line < @lines.size and @lines[line].is_waiting()
  claim result == @as_controller().is_enabled(line)

  mask = @mask_address else return true
  (@memory[mask] >> line) & 1 == 1
}

// The operation in the next slot. After a halt, it's one that never runs.
fn Machine.queued_op(self) -> Op {
  claim result == if @slot < slots_per_word { isa.op_at(@word, @slot) } else { :fetch }

  isa.op_at(@queue, 0)
}

// Runs this many more cycles, or fewer if the machine halts or faults.
pub fn Machine.run_for(edit self, cycles: Size) fails Fault {
  spec start = (old self).as_controller()

  claim never panics except [count, Counts.cycles]
  claim terminates

  // It goes through the same cycles as `step` does, and meets the same fault.
  claim @as_controller() == start.after(cycles)
  claim if succeeds { start.fault_within(cycles) is none }
  claim if fails fault { start.fault_within(cycles) == fault }

  proof if start.is_quiet() { controller.stays_quiet(start, cycles) }

  // Each loop is built twice, with `repeating` as 1 and as 0, so that it costs nothing while it's
  // off.
  if @is_quiet() {
    if @repeating { @run_opcodes<1>(cycles) } else { @run_opcodes<0>(cycles) }
  } else {
    if @repeating { @run_with_lines<1>(cycles) } else { @run_with_lines<0>(cycles) }
  }
}

// This is `run_for` at about half the speed, so it hands over once the lines are quiet.
fn Machine.run_with_lines<repeating>(edit self, cycles: Size) {
  proved require repeating == Int(@repeating)
  spec start = (old self).as_controller()

  claim never panics except [count, Counts.cycles]
  claim terminates
  claim @as_controller() == start.after(cycles)
  claim if succeeds { start.fault_within(cycles) is none }
  claim if fails fault { start.fault_within(cycles) == fault }

  proof if start.cycle() is none { controller.stops_at(start, 0, cycles) }
  if @is_halted { return }
  for done in 0..cycles {
    invariant not @is_halted and @as_controller() == start.after(done)
    invariant start.fault_within(done) is none

    proof if start.after(done).cycle() is none { controller.stops_at(start, done, cycles) }
    match @advance(repeating == 1) {
      :ran(:opcode(:halt), _) => {
        proof controller.stops_at(start, done + 1, cycles)
        break
      }
      :ran(:opcode(:exit), _) if @is_quiet() => {
        left = cycles - done - 1
        proof controller.goes_on_from(start, done + 1, left)
        proof controller.stays_quiet(start.after(done + 1), left)
        return @run_opcodes<repeating>(left)
      }
      else => {}
    }
  }
}

// Whether no request is waiting and no handler is running. Only a raise can end that.
fn Machine.is_quiet(self) -> Bool {
  claim result == @as_controller().is_quiet()

  @lines.all(line => not line.is_waiting() and not line.is_being_handled())
}

// This is `run_for` for a quiet machine, which needn't look at its lines.
fn Machine.run_opcodes<repeating>(edit self, cycles: Size) fails Fault {
  proved require repeating == Int(@repeating)
  spec start = (old self).as_chip()

  claim never panics except [count]
  claim terminates
  claim @as_chip() == start.after(cycles)
  claim if succeeds { start.fault_within(cycles) is none }
  claim if fails fault { start.fault_within(cycles) == fault }

  proof if start.cycle() is none { chip.stops_at(start, 0, cycles) }
  if @is_halted { return }
  for done in 0..cycles {
    invariant not @is_halted and @as_chip() == start.after(done)
    invariant start.fault_within(done) is none

    proof if start.after(done).cycle() is none { chip.stops_at(start, done, cycles) }
    if @advance_quietly(repeating == 1) is :ran(:opcode(:halt), _) {
      proof chip.stops_at(start, done + 1, cycles)
      break
    }
  }
}

// Runs one cycle of a quiet machine.
inline fn Machine.advance_quietly(edit self, repeating: Bool) -> Cycle {
  proved require not @is_halted and repeating == @repeating
  spec before = (old self).as_chip()
  claim if fails fault { before.fault() == fault and identical(self, old self) }
  claim if succeeds { before.cycle() == result and @as_chip() == before.next() }
  claim if succeeds { @is_halted == (result is :ran(:opcode(:halt), _)) }

  proof unfold before.next()
  cycle = @dispatch()
  if repeating and @can_repeat_after(cycle) { @start_word(@word) }
  cycle
}

// Runs one cycle, or returns none if the machine has halted. A fault changes nothing.
pub fn Machine.step(edit self) -> Cycle? fails Fault {
  spec before = old self
  spec is_interrupt = before.next_op() is some(:interrupt(_))
  spec is_repeat = before.as_controller().repeats()

  claim never panics except [count, Counts.cycles]
  claim if fails or before.is_halted { identical(self, before) }
  claim if fails { before.has_problem() }
  claim if succeeds { (result is none) == before.is_halted }

  // `next_op` names what this cycle runs, stalls on or faults on, and nothing if there's no cycle.
  claim if fails fault { before.next_op() == fault.op }
  claim if succeeds and result is some(:ran(op, _) | :stalled(op, _)) { before.next_op() == op }
  claim if succeeds and result is none { before.next_op() is none }

  // An operation does just what it would with no registers, and faults only where it would there.
  claim if fails fault and not is_interrupt { before.as_program().fault() == fault }
  claim if succeeds and result is some(:ran(:opcode(_), _)) {
    not before.as_program().has_stopped()
      and @as_program()
        == if is_repeat { before.as_program().repeated() } else { before.as_program().next() }
  } else if succeeds and result is some(:ran(:interrupt(line), _)) {
    @as_program() == before.as_program().interrupted(before.lines[line].handler)
  } else {
    @as_program() == before.as_program()
  }

  // It stalls, spills, fills and counts just when the rules for the bus say.
  claim if not is_interrupt {
    @as_chip()
      == if is_repeat { before.as_chip().next() } else { before.as_chip().next_without_repeat() }
  }

  claim if not is_interrupt and succeeds { result == before.as_chip().cycle() }
  claim if not is_interrupt { fails == (before.as_chip().fault() is not none) }

  // It takes requests, and ends their handlers, just when the rules for the lines say.
  claim @as_controller() == before.as_controller().next()
  claim if succeeds { result == before.as_controller().cycle() }
  claim if succeeds { before.as_controller().fault() is none }
  claim if fails fault { before.as_controller().fault() == fault }

  // Whatever is spilled or filled, no entry beneath the operation's operands changes.
  claim @data_stack.agrees_with(
    before.data_stack,
    before.data_stack.depth - before.queued_op().data_in,
  )
  claim @return_stack.agrees_with(
    before.return_stack,
    before.return_stack.depth - before.queued_op().return_in,
  )

  // Only a store changes memory, and only at its address.
  claim if succeeds and result is some(:ran(:opcode(:store), _)) {
    @memory == before.memory.with_item_at(before.operand(0), before.operand(1))
  } else {
    @memory == before.memory
  }

  // The bus carries one word at most, and an operation that needs it shares it with nothing.
  claim @entries_moved_since(before) <= 1
  claim if succeeds and result is some(:ran(:opcode(:fetch | :literal | :load | :store), _)) {
    @entries_moved_since(before) == 0
  }

  // It stalls exactly when the registers aren't ready, and each stall brings them one entry closer.
  claim if succeeds and result is some(cycle) {
    match cycle {
      :ran(op, _) => op == before.next_op() and before.transfers_needed() == 0
      :stalled(op, _) => op == before.next_op()
        and @looks_like(before)
        and @transfers_needed() == before.transfers_needed() - 1
    }
  }

  // A jump gets its address from below the slot that it's in, and its condition from a stack.
  claim if succeeds and result is some(:ran(:opcode(op), _)) and op.kind == :jump {
    is_taken = match op {
      :jump_if_zero => before.operand(0) == 0
      :count_down => before.return_stack.entry(before.return_stack.depth - 1) != 0
      else => true
    }

    target = isa.jump_target(before.word, before.slot, before.counter)
    isa.op_at(before.word, before.slot) == op
      and @counter == if is_taken { target + Int(is_repeat) } else { before.counter }
      and @slot == (if is_repeat { 0 } else { slots_per_word })
      and is_repeat
        == (is_taken
          and before.repeating
          and before.word_address == target
          and before.memory[target] == before.word
          and before.as_controller().most_urgent_due() is none)
  }

  // What's reported is what happened.
  claim if succeeds and result is some(:ran(_, transfer)) { @has_made(transfer, before) }
  claim if succeeds and result is some(:stalled(_, transfer)) { @has_made(transfer, before) }
  claim @counts.background_transfers
    == before.counts.background_transfers
      + if succeeds and result is some(:ran(_, _)) { @entries_moved_since(before) } else { 0 }
  claim @counts.fetches
    == before.counts.fetches + Int(succeeds and result is some(:ran(:opcode(:fetch), _)))
  claim @counts.operations
    == before.counts.operations
      + Int(succeeds and result is some(:ran(op, _)) and op != :opcode(:fetch))
  claim @counts.stalls == before.counts.stalls + Int(succeeds and result is some(:stalled(_, _)))
  claim @counts.cycles() == before.counts.cycles() + Int(succeeds and result is not none)
  claim @data_stack.deepest == max(before.data_stack.deepest, @data_stack.depth)
  claim @return_stack.deepest == max(before.return_stack.deepest, @return_stack.depth)

  proof unfold before.as_controller().next()
  proof unfold before.as_chip().next()
  proof unfold before.as_chip().next_without_repeat()
  proof unfold before.as_chip().cycle()
  if @is_halted { return none }
  if @repeating { @advance_repeating() } else { @advance(repeating: false) }
}

// Keeping this out of `step` makes that faster with repeating off.
fn Machine.advance_repeating(edit self) -> Cycle {
  proved require not @is_halted and @repeating

  @advance(repeating: true)
}

// Runs one cycle, which may begin a handler or end some.
inline fn Machine.advance(edit self, repeating: Bool) -> Cycle {
  proved require not @is_halted and repeating == @repeating
  spec before = (old self).as_controller()
  claim if fails fault { before.fault() == fault and identical(self, old self) }
  claim if succeeds {
    before.cycle() == result and @as_controller() == before.next()
  }

  claim if succeeds { @is_halted == (result is :ran(:opcode(:halt), _)) }

  proof unfold before.next()
  if @line_to_take() is some(line) { return @interrupt(line) }
  cycle = @dispatch()
  if cycle is :ran(:opcode(:exit), _) {
    @note_exit()
  } else if cycle is :ran(:opcode(:call), _) {
    @note_call(@return_stack.depth - 1)
  }

  // A request that's due needs the fetch's place, or a one-word loop could keep it waiting forever.
  if repeating and @can_repeat_after(cycle) and @line_to_take() is none { @start_word(@word) }
  cycle
}

// Whether the cycle that has just run jumped to its own word, and memory still holds that word.
// A jump that isn't taken leaves the counter past its word.
inline fn Machine.can_repeat_after(self, cycle: Cycle) -> Bool {
  cycle is :ran(:opcode(:jump | :call | :jump_if_zero | :count_down), _)
    and @word_address == @counter
    and @memory[@counter] == @word
}

// Tells each line of a `call` or an interrupt that found the return stack this deep.
inline fn Machine.note_call(edit self, depth: Size) {
  spec before = (old self).as_controller().lines
  claim @as_controller().lines == before.map(line => line.after_call(depth))
  claim identical(self, Machine { ..old self, lines: @lines })

  for number in 0..@lines.size {
    invariant @lines.size == before.size and every i in 0..@lines.size {
      @lines[i].as_plain() == if i < number { before[i].after_call(depth) } else { before[i] }
    }

    @lines[number].note_call(depth)
  }
}

// Tells each line of an `exit`, which may end its handler.
inline fn Machine.note_exit(edit self) {
  spec before = (old self).as_controller().lines
  claim @as_controller().lines == before.map(line => line.after_exit(@return_stack.depth))
  claim identical(self, Machine { ..old self, lines: @lines })

  for number in 0..@lines.size {
    invariant @lines.size == before.size and every i in 0..@lines.size {
      @lines[i].as_plain()
        == if i < number { before[i].after_exit(@return_stack.depth) } else { before[i] }
    }

    @lines[number].note_exit(@return_stack.depth)
  }
}

// Runs a cycle that calls a line's handler, or stalls for room to do so.
fn Machine.interrupt(edit self, line: LineNumber) -> Cycle {
  proved require not @is_halted and line == @as_controller().line_to_take()
  spec before = (old self).as_controller()
  claim if fails fault { before.fault() == fault and identical(self, old self) }
  claim if succeeds { before.cycle() == result and not @is_halted }
  claim if succeeds { @as_chip() == before.next().chip }
  claim if succeeds { @as_controller() == before.next() }

  operation = Operation.interrupt(line)
  if @return_stack.obstacle(0, 1) is some(obstacle) {
    return @stall(operation, @cure(obstacle, :return_stack, operation))
  }

  @note_call(@return_stack.depth)
  @lines[line].begin_handler(@counts.cycles(), @return_stack.depth)
  @return_stack.push(@counter)
  @finish_word(@lines[line].handler)
  count(edit @counts.operations)
  :ran(operation, @use_idle_bus())
}

// This is twice as fast as `plain_dispatch`. Each arm gets its own copy of `cycle`, with only
// the tests that its operation needs.
inline fn Machine.dispatch(edit self) -> Cycle {
  proved require not @is_halted
  spec before = (old self).as_chip()
  claim same as Machine.plain_dispatch
  claim if fails fault { before.fault() == fault and identical(self, old self) }
  claim if succeeds {
    before.cycle() == result and @as_chip() == before.next_without_repeat()
  }

  claim if succeeds { @is_halted == (result is :ran(:opcode(:halt), _)) }

  match @queued_op() {
    :fetch => @cycle(:fetch)
    :nop => @cycle(:nop)
    :halt => @cycle(:halt)
    :exit => @cycle(:exit)
    :jump => @cycle(:jump)
    :call => @cycle(:call)
    :jump_if_zero => @cycle(:jump_if_zero)
    :count_down => @cycle(:count_down)
    :literal => @cycle(:literal)
    :load => @cycle(:load)
    :store => @cycle(:store)
    :dup => @cycle(:dup)
    :drop => @cycle(:drop)
    :swap => @cycle(:swap)
    :over => @cycle(:over)
    :rotate => @cycle(:rotate)
    :to_return => @cycle(:to_return)
    :from_return => @cycle(:from_return)
    :copy_return => @cycle(:copy_return)
    :increment => @cycle(:increment)
    :decrement => @cycle(:decrement)
    :invert => @cycle(:invert)
    :add => @cycle(:add)
    :subtract => @cycle(:subtract)
    :multiply => @cycle(:multiply)
    :bit_and => @cycle(:bit_and)
    :bit_or => @cycle(:bit_or)
    :bit_xor => @cycle(:bit_xor)
    :shift_left => @cycle(:shift_left)
    :shift_right => @cycle(:shift_right)
    :equal => @cycle(:equal)
    :less => @cycle(:less)
  }
}

fn Machine.plain_dispatch(edit self) -> Cycle {
  proved require not @is_halted

  @cycle(@queued_op())
}

inline fn Machine.cycle(edit self, op: Op) -> Cycle {
  proved require op == @queued_op() and not @is_halted
  spec before = (old self).as_chip()
  claim if fails fault { before.fault() == fault and identical(self, old self) }
  claim if succeeds { before.cycle() == result }
  claim if succeeds { @as_chip() == before.next_without_repeat() }
  claim if succeeds { @is_halted == (result is :ran(:opcode(:halt), _)) }

  if @forced_transfer(op) is some(transfer) { return @stall(:opcode(op), transfer) }
  @execute(op)
  if op == :fetch { count(edit @counts.fetches) } else { count(edit @counts.operations) }
  :ran(:opcode(op), if op.kind == :memory { none } else { @use_idle_bus() })
}

inline fn Machine.stall(edit self, operation: Operation, transfer: Transfer) -> Cycle {
  proved require @can_make(transfer)

  @make(transfer)
  count(edit @counts.stalls)
  :stalled(operation, transfer)
}

inline fn Machine.use_idle_bus(edit self) -> Transfer? {
  transfer = try @background_transfer()
  @make(transfer)
  count(edit @counts.background_transfers)
  transfer
}

// It would take a thousand years of running for this to overflow.
internal fn count(edit total: Int) { total += 1 }

// Returns what the background hardware would do with an idle bus. The data stack goes first.
inline fn Machine.background_transfer(self) -> Transfer? {
  claim result == @as_chip().background_transfer()

  if @data_stack.wanted_move() is some(move) { return Transfer { stack: :data_stack, move } }
  Transfer { stack: :return_stack, move: try @return_stack.wanted_move() }
}

// Returns the transfer that op has to wait for, if there is one. The data stack goes first.
inline fn Machine.forced_transfer(self, op: Op) -> Transfer? {
  proved require op == @queued_op() and not @is_halted
  claim if succeeds { result == @as_chip().forced_transfer() }
  claim if fails fault {
    @as_chip().forced_transfer() is none and @as_program().fault() == fault
  }

  if @data_stack.obstacle(op.data_in, op.data_out) is some(obstacle) {
    return @cure(obstacle, :data_stack, :opcode(op))
  }

  @cure(try @return_stack.obstacle(op.return_in, op.return_out), :return_stack, :opcode(op))
}

inline fn Machine.cure(self, obstacle: stack.Obstacle, name: StackName, op: Operation) -> Transfer {
  match obstacle {
    :registers_full => Transfer { stack: name, move: :spill }
    :registers_empty => Transfer { stack: name, move: :fill }
    :overflow => fail @fault(:overflow(name), op)
    :underflow => fail @fault(:underflow(name), op)
  }
}

inline fn Machine.make(edit self, transfer: Transfer) {
  proved require @can_make(transfer)
  claim @as_chip() == (old self).as_chip().after_transfer(transfer)

  match transfer.stack {
    :data_stack => @data_stack.make(transfer.move)
    :return_stack => @return_stack.make(transfer.move)
  }
}

// Runs an operation whose operands are in the registers, and whose results will fit there.
inline fn Machine.execute(edit self, op: Op) {
  proved require op == @queued_op()
  proved require @data_stack.obstacle(op.data_in, op.data_out) is none
  proved require @return_stack.obstacle(op.return_in, op.return_out) is none
  proved require not @is_halted
  spec before = (old self).as_program()
  claim if fails fault { before.fault() == fault and identical(self, old self) }
  claim if succeeds { before.fault() is none }

  // It leaves what the program would. The search is much shorter when it takes a field at a time.
  claim if succeeds { @memory == before.next().memory }
  claim if succeeds { @counter == before.next().counter }
  claim if succeeds { @is_halted == before.next().is_halted }
  claim if succeeds { @word == before.next().word }
  claim if succeeds { @word_address == before.next().word_address }
  claim if succeeds { @slot == before.next().slot }
  claim if succeeds { @data_stack.as_plain() == before.next().data_stack }
  claim if succeeds { @return_stack.as_plain() == before.next().return_stack }
  claim if succeeds { @as_program() == before.next() }
  claim if succeeds { @as_chip() == (old self).as_chip().after_operation() }

  match op {
    :fetch => return @fetch()
    :jump => return @finish_jump(true)
    :jump_if_zero => return @finish_jump(@data_stack.pop() == 0)
    :call => {
      @return_stack.push(@counter)
      return @finish_jump(true)
    }
    :count_down => {
      left = @return_stack.pop()
      if left > 0 { @return_stack.push(left - 1) }
      return @finish_jump(left > 0)
    }
    :exit => return @finish_word(@return_stack.pop())
    :nop => {}
    :halt => @is_halted = true
    :literal => {
      @check_address(@counter)
      @data_stack.push(@memory[@counter])
      @counter += 1
    }
    :load => {
      @check_address(@data_stack.top())
      @data_stack.replace_top(@memory[@data_stack.top()])
    }
    :store => {
      @check_address(@data_stack.top())
      address = @data_stack.pop()
      @memory[address] = @data_stack.pop()
    }
    :dup => @data_stack.push(@data_stack.top())
    :drop => _ = @data_stack.pop()
    :swap => {
      (b, a) = (@data_stack.pop(), @data_stack.top())
      @data_stack.replace_top(b)
      @data_stack.push(a)
    }
    :over => {
      (b, a) = (@data_stack.pop(), @data_stack.top())
      @data_stack.push(b)
      @data_stack.push(a)
    }
    :rotate => {
      (c, b, a) = (@data_stack.pop(), @data_stack.pop(), @data_stack.top())
      @data_stack.replace_top(b)
      @data_stack.push(c)
      @data_stack.push(a)
    }
    :to_return => @return_stack.push(@data_stack.pop())
    :from_return => @data_stack.push(@return_stack.pop())
    :copy_return => @data_stack.push(@return_stack.top())
    :increment => @data_stack.replace_top(@data_stack.top() +% 1)
    :decrement => @data_stack.replace_top(@data_stack.top() -% 1)
    :invert => @data_stack.replace_top(~@data_stack.top())
    :add => @combine((a, b) => a +% b)
    :subtract => @combine((a, b) => a -% b)
    :multiply => @combine((a, b) => a *% b)
    :bit_and => @combine((a, b) => a & b)
    :bit_or => @combine((a, b) => a | b)
    :bit_xor => @combine((a, b) => a ^ b)
    :shift_left => @combine((a, b) => a <<% (b & 31))
    :shift_right => @combine((a, b) => a >> (b & 31))
    :equal => @combine((a, b) => u32(a == b))
    :less => @combine((a, b) => u32(i32.wrap(a) < i32.wrap(b)))
  }

  @slot += 1
  @queue <<%= isa.opcode_bits
}

inline fn Machine.fetch(edit self) {
  @check_address(@counter)
  @start_word(@memory[@counter])
}

// Goes to slot 0 of the word that's at the counter, whether it was fetched or is repeated.
inline fn Machine.start_word(edit self, word: u32) {
  proved require @counter < @memory.size

  @word = word
  @word_address = @counter
  @counter += 1
  @slot = 0
  @queue = @word & ~isa.address_mask(slots_per_word - 1)
}

// The rest of the word is an address, so it's skipped even if the jump isn't taken.
inline fn Machine.finish_jump(edit self, is_taken: Bool) {
  if is_taken { @counter = isa.jump_target(@word, @slot, @counter) }
  (@slot, @queue) = (slots_per_word, 0)
}

inline fn Machine.finish_word(edit self, next_address: u32) {
  (@counter, @slot, @queue) = (next_address, slots_per_word, 0)
}

// Replaces the top two entries with a function of them. Its second argument was on top.
inline fn Machine.combine(edit self, result_of: pure fn(u32, u32) -> u32) {
  (b, a) = (@data_stack.pop(), @data_stack.top())
  @data_stack.replace_top(result_of(a, b))
}

inline fn Machine.check_address(self, address: u32) {
  if address >= @memory.size { fail @fault(:bad_address(address), :opcode(@queued_op())) }
}

fn Machine.fault(self, problem: Problem, op: Operation) -> Fault {
  Fault { problem, op, address: @word_address else 0, has_fetched: @word_address is not none }
}

// The claims above are written in terms of these definitions, which are never compiled.

// The machine as its program sees it, with no registers.
internal spec fn Machine.as_program(self) -> Program {
  claim result.op() == @queued_op() by { cases @slot }
  claim if @slot < slots_per_word {
    result.jump_target() == isa.jump_target(@word, @slot, @counter)
  } by {
    cases @slot
  }

  Program {
    memory: @memory,
    counter: @counter,
    is_halted: @is_halted,
    word: @word,
    word_address: @word_address,
    slot: @slot,
    data_stack: @data_stack.as_plain(),
    return_stack: @return_stack.as_plain(),
  }
}

// The machine as its designer sees it, with how many entries are in registers but not where.
internal spec fn Machine.as_chip(self) -> Chip {
  Chip {
    program: @as_program(),
    data_registers: @data_stack.as_registers(),
    return_registers: @return_stack.as_registers(),
    repeating: @repeating,
    tally: Tally.of(@counts),
  }
}

// The machine with its lines.
internal spec fn Machine.as_controller(self) -> Controller {
  Controller {
    chip: @as_chip(),
    lines: @lines.map(line => line.as_plain()),
    mask_address: @mask_address,
  }
}

// Whether two machines are the same in all that a program can see.
spec fn Machine.looks_like(self, other: Machine) -> Bool {
  @memory == other.memory
    and @counter == other.counter
    and @is_halted == other.is_halted
    and @word == other.word
    and @word_address == other.word_address
    and @slot == other.slot
    and @queue == other.queue
    and @data_stack.looks_like(other.data_stack)
    and @return_stack.looks_like(other.return_stack)
}

spec fn Machine.entries_moved_since(self, before: Machine) -> Int {
  (@data_stack.in_memory() - before.data_stack.in_memory()).abs()
    + (@return_stack.in_memory() - before.return_stack.in_memory()).abs()
}

// Whether this transfer, and no other, has moved an entry to or from memory.
spec fn Machine.has_made(self, transfer: Transfer?, before: Machine) -> Bool {
  gained = (
    @data_stack.in_memory() - before.data_stack.in_memory(),
    @return_stack.in_memory() - before.return_stack.in_memory(),
  )

  made = transfer else return gained == (0, 0)
  change = if made.move == :spill { 1 } else { -1 }
  gained == if made.stack == :data_stack { (change, 0) } else { (0, change) }
}

spec fn Machine.can_make(self, transfer: Transfer) -> Bool {
  match transfer.stack {
    :data_stack => @data_stack.can_make(transfer.move)
    :return_stack => @return_stack.can_make(transfer.move)
  }
}

// The opcode that asks as much of the stacks as the next operation does. An interrupt is like a
// call.
spec fn Machine.next_demand(self) -> Op {
  if @next_op() is some(:interrupt(_)) { :call } else { @queued_op() }
}

// The entry of the data stack that has n others above it.
spec fn Machine.operand(self, n: Int) -> u32 { @data_stack.entry(@data_stack.depth - 1 - n) }

// Whether the next operation would take a stack past one of its ends, or reach outside memory.
spec fn Machine.has_problem(self) -> Bool {
  op = @next_demand()
  not @data_stack.allows(op.data_in, op.data_out)
    or not @return_stack.allows(op.return_in, op.return_out)
    or (op is :fetch | :literal and @counter >= @memory.size)
    or (op is :load | :store and @operand(0) >= @memory.size)
}

// How many entries have to be moved before the next operation can run.
spec fn Machine.transfers_needed(self) -> Int {
  claim 0 <= result <= 3

  op = @next_demand()
  @data_stack.moves_needed(op.data_in, op.data_out)
    + @return_stack.moves_needed(op.return_in, op.return_out)
}
