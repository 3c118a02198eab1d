// A two-stack processor that packs six five-bit opcodes into each word, and spills its on-chip
// stacks to memory while the bus is idle.
//
// The bus carries one word in a cycle, and a cycle either runs one operation or stalls. An
// operation that doesn't use the bus leaves it to the background hardware.
//
// This file has the calls that users make. Their types and failures are in types.stet and
// errors.stet, and machine/ has the workings of a Machine.

pub module

part types, errors
part machine/loops, machine/cycle, machine/interrupts, machine/bus, machine/opcodes, machine/terms

import system
import ./assembler
import ./chip { Chip, Tally }
import ./controller { Controller }
import ./counting { count }
import ./isa { slots_per_word }
import ./line as lines { Line, max_lines }
import ./program { Program }
import ./stack { Stack }

// These types come from private modules. If they were named in a part, `stet doc` would leave out
// their definitions.

pub type RegisterCount = stack.RegisterCount
pub type Op = isa.Op
pub type Kind = isa.Kind
pub type Slot = isa.Slot
pub type StackShape = stack.StackShape
pub type Move = stack.Move
pub type AssemblyError = assembler.AssemblyError
pub type Mistake = assembler.Mistake
pub type LineNumber = lines.LineNumber
pub type LineReport = lines.LineReport

// Packs a program's text into words. README.md describes the notation. One `.zeros` can ask for
// gigabytes, so lower max_words if you don't trust the source.
pub fn assemble(source: Str, max_words: Size = system.default_decode_limit) -> List<u32>
    fails AssemblyError {
  // The words are within the caller's limit, and never too many for a Machine.
  claim if succeeds { result.size <= max_words and result.size <= u32.max_value() }
  claim terminates

  assembler.assemble(source, max_words).words
}

// Does what `assemble` does, and also says where each label is.
pub fn assemble_with_labels(source: Str, max_words: Size = system.default_decode_limit) -> Assembly
    fails AssemblyError {
  claim if succeeds {
    result.words.size <= max_words and result.words.size <= u32.max_value()
  }

  claim terminates

  output = assembler.assemble(source, max_words)
  labels = output.label_addresses()
  Assembly { words: output.words, labels }
}

// Runs a program until it halts, and raises no lines. To trace it, resume it, interrupt it or read
// its memory, use a Machine.
pub fn run(take words: List<u32>, max_cycles: Size, config: Config = Config {}) -> Report
    fails Fault | OutOfCycles {
  spec start = Chip.start(old words, config)
  spec end = start.after(max_cycles)

  require words.size <= u32.max_value()
  claim never panics except [count, Counts.cycles]
  claim terminates

  // It reports a program that halts in time, and otherwise its fault, or that the cycles ran out.
  claim succeeds == end.program.is_halted
  claim if succeeds { end.is_told_by(result) }
  claim if succeeds {
    result.lines.size == config.handlers.size
      and every line in result.lines { line == LineReport {} }
  }

  claim if start.fault_within(max_cycles) is some(fault) { fails Fault(f) and f == fault }
  claim if fails and start.fault_within(max_cycles) is none { fails OutOfCycles }

  proof controller.stays_quiet(Controller.start(words, config), max_cycles)
  var machine = Machine(words, config)
  machine.run_for(max_cycles)
  if not machine.is_halted { fail OutOfCycles { max_cycles } }
  machine.report()
}

pub type Machine {
  pub readonly memory: List<u32>,
  pub readonly counter: u32 = 0,  // The address of the next word or literal to be fetched.
  pub readonly is_halted: Bool = false,
  pub readonly counts: Counts = Counts {},
  word: u32 = 0,
  word_address: u32? = none,
  slot: Int = 0,   // The next slot to run, or 6 if the word is finished.
  queue: u32 = 0,  // The opcodes from that slot on, at the top. Zeros follow them, and so a fetch.
  data_stack: Stack,
  return_stack: Stack,
  lines: List<Line>,
  mask_address: u32?,
  repeating: Bool,
}
  claim @memory.size <= u32.max_value()

  // The queue is just the slots that haven't run yet.
  claim 0 <= @slot <= slots_per_word
  claim @queue == (@word & ~isa.spare_bits) <<% (isa.opcode_bits * @slot)

  // A word came from memory, and the counter is past it for as long as it's running.
  claim if @word_address is some(address) {
    address < @memory.size and if @slot < slots_per_word { address < @counter }
  }

  claim @counts.fetches >= 0 and @counts.operations >= 0 and @counts.stalls >= 0
  claim @lines.size <= max_lines

  // `raise` has checked that a waiting request's mask can be read.
  claim every line in @lines {
    if line.is_waiting() and @mask_address is some(mask) { mask < @memory.size }
  }

// The words are all of the memory that the program can address, and it starts at the first.
pub inline fn Machine.new(take words: List<u32>, config: Config = Config {}) -> Machine {
  require words.size <= u32.max_value()
  claim result.as_chip() == Chip.start(old words, config)
  claim result.as_controller() == Controller.start(old words, config)

  Machine {
    memory: words,
    data_stack: Stack(config.data_stack),
    return_stack: Stack(config.return_stack),
    lines: config.handlers.map(handler => Line(handler)),
    mask_address: config.mask_address,
    repeating: config.repeating,
  }
}

// Returns the results so far, and what they cost.
pub inline fn Machine.report(self) -> Report {
  claim @as_controller().is_told_by(result)

  Report {
    results: @data_stack.entries(),
    counts: @counts,
    deepest_data: @data_stack.deepest,
    deepest_return: @return_stack.deepest,
    lines: @lines.map(line => line.report(@counts.cycles())),
  }
}

// Returns the operation that the next cycle will run, stall on or fault on, or none if the machine
// has halted.
pub fn Machine.next_op(self) -> Operation? {
  claim (result is none) == @is_halted

  if @is_halted { return none }
  if @line_to_take() is some(line) { :interrupt(line) } else { :opcode(@queued_op()) }
}

// Writes a word of memory between cycles, with no cycle and no bus. Like a `store`, it doesn't
// change the slots of the word that's running, but does change a literal that hasn't been read yet.
pub fn Machine.write(edit self, address: Int, value: u32) fails Refusal {
  spec before = old self

  // Rules 6 and 8 in NOTES.md: it changes only its word, and nothing if it's refused.
  claim never panics
  claim succeeds == (0 <= address < before.memory.size)
  claim if fails refusal {
    refusal == :write_outside_memory(address) and identical(self, before)
  }

  claim if succeeds { @memory == before.memory.with_item_at(address, value) }
  claim identical(self, Machine { ..before, memory: @memory })
  claim @as_controller() == before.as_controller().written(address, value)

  if not 0 <= address < @memory.size { fail :write_outside_memory(address) }
  @memory[address] = value
}

// Raises an interrupt line between cycles, with no cycle and no bus. Its request waits until it's
// taken, and raising the line again meanwhile counts as a miss.
pub fn Machine.raise(edit self, line: Int) fails Refusal {
  spec before = old self

  // Rule 8 in NOTES.md: it changes only its line, and nothing if it's refused.
  claim never panics except [count, Counts.cycles]
  claim succeeds == before.as_controller().accepts(line)
  claim if fails { identical(self, before) }
  claim @as_controller() == before.as_controller().raised(line)

  if not 0 <= line < @lines.size { fail :no_such_line(line) }
  handler = @lines[line].handler
  if handler >= @memory.size { fail :handler_outside_memory(handler) }
  if @mask_address is some(mask) and mask >= @memory.size { fail :mask_outside_memory(mask) }
  @lines[line].raise(@counts.cycles())
}

// Runs this many more cycles, or fewer if the machine halts or faults.
pub fn Machine.run_for(edit self, cycles: Size) fails Fault {
  spec start = (old self).as_controller()

  claim never panics except [count, Counts.cycles]
  claim terminates

  // It goes through the same cycles as `step` does, and meets the same fault.
  claim @as_controller() == start.after(cycles)
  claim if succeeds { start.fault_within(cycles) is none }
  claim if fails fault { start.fault_within(cycles) == fault }

  proof if start.is_quiet() { controller.stays_quiet(start, cycles) }

  // machine/loops.stet says why there are two loops, and machine/cycle.stet why each is built
  // twice.
  if @is_quiet() {
    if @repeating { @run_quiet<1>(cycles) } else { @run_quiet<0>(cycles) }
  } else {
    if @repeating { @run_with_lines<1>(cycles) } else { @run_with_lines<0>(cycles) }
  }
}

// Runs one cycle, or returns none if the machine has halted. A fault changes nothing.
pub fn Machine.step(edit self) -> Cycle? fails Fault {
  spec before = old self

  // These four say all that a cycle does, by controller.stet, chip.stet and program.stet.
  claim @as_controller() == before.as_controller().next()
  claim if succeeds { result == before.as_controller().cycle() }
  claim if succeeds { before.as_controller().fault() is none }
  claim if fails fault { before.as_controller().fault() == fault }

  // The rest give rules from NOTES.md in their own words, and so they check those three files too.

  // Rule 7: the next operation is the one that `next_op` named. It's first because the proofs of
  // the others need it.
  claim if fails fault { before.next_op() == fault.op }
  claim if succeeds and result is some(:ran(op, _) | :stalled(op, _)) { before.next_op() == op }
  claim if succeeds and result is none { before.next_op() is none }

  // Rule 1: spilling changes no result. No entry beneath the operation's operands changes, and a
  // stall changes nothing that the program can see.
  claim @keeps_entries_beneath(before.queued_op(), before)
  claim if succeeds and result is some(:stalled(_, _)) { @looks_like(before) }

  // Rule 2: one word on the bus, and an operation that needs it shares it with nothing.
  claim @entries_moved_since(before) <= 1
  claim if succeeds and result is some(:ran(:opcode(:fetch | :literal | :load | :store), _)) {
    @entries_moved_since(before) == 0
  }

  // Rule 2: no needless stall, and each one brings the registers an entry closer to being ready.
  claim if succeeds and result is some(:ran(_, _)) { before.transfers_needed() == 0 }
  claim if succeeds and result is some(:stalled(_, _)) {
    @transfers_needed() == before.transfers_needed() - 1
  }

  // Rule 3: a short jump replaces only the address bits that fit in its word.
  claim if succeeds and result is some(:ran(:opcode(op), _)) and op.kind == :jump {
    isa.op_at(before.word, before.slot) == op and (@counter, @slot) == before.place_after_jump(op)
  }

  // Rule 4: the figures are exact.
  claim if succeeds and result is some(:ran(_, transfer)) { @has_made(transfer, before) }
  claim if succeeds and result is some(:stalled(_, transfer)) { @has_made(transfer, before) }
  claim @counts.stalls == before.counts.stalls + Int(succeeds and result is some(:stalled(_, _)))
  claim @counts.cycles() == before.counts.cycles() + Int(succeeds and result is not none)
  claim @data_stack.deepest == max(before.data_stack.deepest, @data_stack.depth)
  claim @return_stack.deepest == max(before.return_stack.deepest, @return_stack.depth)

  // Rule 5: no words can crash it or give a made-up answer.
  claim never panics except [count, Counts.cycles]
  claim if fails { before.has_problem() }
  claim if fails or before.is_halted { identical(self, before) }

  // Rule 6: only a store changes memory, and only at its address.
  claim if succeeds and result is some(:ran(:opcode(:store), _)) {
    @memory == before.memory.with_item_at(before.operand(0), before.operand(1))
  } else {
    @memory == before.memory
  }

  proof unfold before.as_controller().next()
  proof unfold before.as_chip().next()
  proof unfold before.as_chip().next_without_repeat()
  proof unfold before.as_chip().cycle()
  if @is_halted { return none }
  if @repeating { @step_while_repeating() } else { @step_with_lines<0>() }
}
