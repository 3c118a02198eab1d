// What a program costs, as README.md's rules for the bus and for repeating give it. A chip only
// counts how many entries are in its registers, since program.stet has the entries themselves.
//
// Like that file, this is only for claims, and has to stay apart from the code that it judges.
import ./program { Effect, PlainStack, Program }
import ./stackcpu { Config, Counts, Cycle, Fault, LineNumber, Move, Report, StackName, Transfer }

pub spec data Registers { size: Int, margin: Int, held: Int = 0 }

// The move that an operation has to wait for. It doesn't wait for an entry that doesn't exist, or
// for room that it may not use.
spec fn Registers.forced_move(self, stack: PlainStack, effect: Effect) -> Move? {
  if @held < effect.taken <= stack.entries.size { return :fill }
  if stack.allows(effect) and @after(effect).held > @size { :spill } else { none }
}

spec fn Registers.background_move(self, stack: PlainStack) -> Move? {
  if @size - @held < @margin { return :spill }
  if @held < @margin and @held < stack.entries.size { :fill } else { none }
}

spec fn Registers.after(self, effect: Effect) -> Registers {
  Registers { ..self, held: @held - effect.taken + effect.left.size }
}

spec fn Registers.after_transfer(self, transfer: Transfer?, name: StackName) -> Registers {
  made = transfer else return self
  if made.stack != name { return self }
  Registers { ..self, held: @held + if made.move == :fill { 1 } else { -1 } }
}

// These are a machine's Counts, with no limit on their size.
pub spec data Tally {
  fetches: Int = 0,
  operations: Int = 0,
  stalls: Int = 0,
  background_transfers: Int = 0,
}

pub spec fn Tally.of(counts: Counts) -> Tally {
  Tally {
    fetches: counts.fetches,
    operations: counts.operations,
    stalls: counts.stalls,
    background_transfers: counts.background_transfers,
  }
}

spec fn Tally.after(self, cycle: Cycle) -> Tally {
  match cycle {
    :stalled(_, _) => Tally { ..self, stalls: @stalls + 1 }
    :ran(op, transfer) => Tally {
      fetches: @fetches + Int(op == :opcode(:fetch)),
      operations: @operations + Int(op != :opcode(:fetch)),
      stalls: @stalls,
      background_transfers: @background_transfers + Int(transfer is not none),
    }
  }
}

pub spec data Chip {
  program: Program,
  data_registers: Registers,
  return_registers: Registers,
  repeating: Bool,
  tally: Tally = Tally {},
}

pub spec fn Chip.start(words: [u32], config: Config) -> Chip {
  (on_data, on_return) = (config.data_stack, config.return_stack)
  Chip {
    program: Program.start(words, config),
    data_registers: Registers { size: on_data.registers, margin: on_data.margin },
    return_registers: Registers { size: on_return.registers, margin: on_return.margin },
    repeating: config.repeating,
  }
}

// The data stack goes first, whether it stalls or faults.
pub spec fn Chip.forced_transfer(self) -> Transfer? {
  (stack, effect) = (@program.data_stack, @program.data_effect())
  if @data_registers.forced_move(stack, effect) is some(move) {
    return Transfer { stack: :data_stack, move }
  }

  if not stack.allows(effect) { return none }
  move = try @return_registers.forced_move(@program.return_stack, @program.return_effect())
  Transfer { stack: :return_stack, move }
}

pub spec fn Chip.background_transfer(self) -> Transfer? {
  if @data_registers.background_move(@program.data_stack) is some(move) {
    return Transfer { stack: :data_stack, move }
  }

  move = try @return_registers.background_move(@program.return_stack)
  Transfer { stack: :return_stack, move }
}

// The chip as its operation leaves it, which is what the background hardware looks at.
pub spec fn Chip.after_operation(self) -> Chip {
  Chip {
    program: @program.next(),
    data_registers: @data_registers.after(@program.data_effect()),
    return_registers: @return_registers.after(@program.return_effect()),
    repeating: @repeating,
    tally: @tally,
  }
}

pub spec fn Chip.after_transfer(self, transfer: Transfer?) -> Chip {
  Chip {
    ..self,
    data_registers: @data_registers.after_transfer(transfer, :data_stack),
    return_registers: @return_registers.after_transfer(transfer, :return_stack),
  }
}

// What happens in the next cycle, which is nothing if the chip has halted or faults there.
pub spec fn Chip.cycle(self) -> Cycle? {
  opaque

  claim if @program.is_halted { result is none }

  if @program.is_halted { return none }
  if @forced_transfer() is some(transfer) { return :stalled(:opcode(@program.op()), transfer) }
  if @program.problem() is not none { return none }
  is_bus_idle = @program.bus_address() is none
  :ran(
    :opcode(@program.op()),
    if is_bus_idle { @after_operation().background_transfer() } else { none },
  )
}

// The fault that's reported in place of the next cycle.
pub spec fn Chip.fault(self) -> Fault? {
  if @cycle() is none { @program.fault() } else { none }
}

// Whether the next cycle runs a jump that starts its word again with no fetch.
pub spec fn Chip.repeats(self) -> Bool {
  @repeating and @cycle() is some(:ran(_, _)) and @program.jumps_to_own_word()
}

// The chip after one more cycle.
pub spec fn Chip.next(self) -> Chip {
  opaque

  claim if not @repeats() { result == @next_without_repeat() }

  plain = @next_without_repeat()
  if @repeats() { Chip { ..plain, program: @program.repeated() } } else { plain }
}

// The chip after one more cycle, if a jump to its own word is like any other.
pub spec fn Chip.next_without_repeat(self) -> Chip {
  opaque

  claim if @cycle() is none { result == self }

  cycle = @cycle() else return self
  moved = match cycle {
    :stalled(_, transfer) => @after_transfer(transfer)
    :ran(_, transfer) => @after_operation().after_transfer(transfer)
  }

  Chip { ..moved, tally: @tally.after(cycle) }
}

// The chip as an interrupt leaves it, which is what the background hardware looks at.
spec fn Chip.after_interrupt(self, handler: u32) -> Chip {
  Chip {
    ..self,
    program: @program.interrupted(handler),
    return_registers: @return_registers.after(@program.interrupt_effect()),
  }
}

// What happens in a cycle that's given to an interrupt, which is nothing if that faults.
pub spec fn Chip.interrupt_cycle(self, line: LineNumber, handler: u32) -> Cycle? {
  if @program.interrupt_fault(line) is not none { return none }
  if @return_registers.forced_move(@program.return_stack, @program.interrupt_effect())
      is some(move) {
    return :stalled(:interrupt(line), Transfer { stack: :return_stack, move })
  }

  :ran(:interrupt(line), @after_interrupt(handler).background_transfer())
}

// The chip after such a cycle.
pub spec fn Chip.next_interrupted(self, line: LineNumber, handler: u32) -> Chip {
  cycle = @interrupt_cycle(line, handler) else return self
  moved = match cycle {
    :stalled(_, transfer) => @after_transfer(transfer)
    :ran(_, transfer) => @after_interrupt(handler).after_transfer(transfer)
  }

  Chip { ..moved, tally: @tally.after(cycle) }
}

// The chip after this many cycles, or as it was when it halted or faulted.
pub spec fn Chip.after(self, cycles: Int) -> Chip {
  if cycles <= 0 { self } else { @after(cycles - 1).next() }
}

// The fault that it meets within this many cycles, if it meets one.
pub spec fn Chip.fault_within(self, cycles: Int) -> Fault? {
  if cycles <= 0 { none } else { @after(cycles - 1).fault() }
}

// How far a program can get in this many cycles. One that repeats does a jump and a fetch at once.
pub spec fn most_steps(cycles: Int, repeating: Bool) -> Int {
  if repeating { 2 * cycles } else { cycles }
}

pub spec fn Chip.is_told_by(self, report: Report) -> Bool {
  report.results == @program.data_stack.entries
    and Tally.of(report.counts) == @tally
    and report.deepest_data == @program.data_stack.deepest
    and report.deepest_return == @program.return_stack.deepest
}

// Once a chip has halted or faulted, more cycles change nothing.
pub proof fn stops_at(chip: Chip, stopped_at: Int, later: Int) {
  require 0 <= stopped_at <= later, chip.after(stopped_at).cycle() is none
  claim chip.after(later) == chip.after(stopped_at)
  claim if stopped_at < later { chip.fault_within(later) == chip.after(stopped_at).fault() }

  if stopped_at < later { stops_at(chip, stopped_at, later - 1) }
}
