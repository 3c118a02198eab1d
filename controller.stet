// When a chip is interrupted, as README.md's rules for the lines give it.
//
// Like chip.stet, this is only for claims, and has to stay apart from the code that it judges.
import ./chip { Chip }
import ./stackcpu { Config, Cycle, Fault, LineNumber, LineReport, Report }

pub spec data PlainLine {
  handler: u32,
  raised_at: Int? = none,  // When the request that's waiting was raised, in cycles.
  base: Int? = none,       // The return stack's depth before the handler that's running began.
  exits_owed: Int = 0,     // How many exits that handler is owed.
  taken: Int = 0,
  missed: Int = 0,
  longest_wait: Int = 0,  // Of the requests that were taken.
}

pub spec fn PlainLine.has_running_handler(self) -> Bool { @base is not none }

pub spec fn PlainLine.raised(self, now: Int) -> PlainLine {
  if @raised_at is none {
    PlainLine { ..self, raised_at: now }
  } else {
    PlainLine { ..self, missed: @missed + 1 }
  }
}

spec fn PlainLine.longest_wait_by(self, now: Int) -> Int {
  raised_at = @raised_at else return @longest_wait
  max(now - raised_at, @longest_wait)
}

pub spec fn PlainLine.begun(self, now: Int, depth: Int) -> PlainLine {
  PlainLine {
    ..self,
    raised_at: none,
    base: depth,
    exits_owed: 0,
    taken: @taken + 1,
    longest_wait: @longest_wait_by(now),
  }
}

// The line after a `call` or an interrupt that found the return stack this deep.
pub spec fn PlainLine.after_call(self, depth: Int) -> PlainLine {
  base = @base else return self
  if depth > base { self } else { PlainLine { ..self, exits_owed: @exits_owed + 1 } }
}

// The line after an `exit` that left the return stack this deep.
pub spec fn PlainLine.after_exit(self, depth: Int) -> PlainLine {
  base = @base else return self
  if depth > base { return self }
  if @exits_owed > 0 { return PlainLine { ..self, exits_owed: @exits_owed - 1 } }
  PlainLine { ..self, base: none }
}

pub spec fn PlainLine.is_told_by(self, report: LineReport, now: Int) -> Bool {
  report.taken == @taken
    and report.missed == @missed
    and report.is_waiting == (@raised_at is not none)
    and report.longest_wait == @longest_wait_by(now)
}

pub spec data Controller { chip: Chip, lines: List<PlainLine>, mask_address: u32? }

pub spec fn Controller.start(words: [u32], config: Config) -> Controller {
  Controller {
    chip: Chip.start(words, config),
    lines: config.handlers.map(handler => PlainLine { handler }),
    mask_address: config.mask_address,
  }
}

// How many cycles have been run.
pub spec fn Controller.now(self) -> Int {
  @chip.tally.fetches + @chip.tally.operations + @chip.tally.stalls
}

// Whether the design has this line, and its handler and any mask are in memory.
pub spec fn Controller.accepts(self, line: Int) -> Bool {
  size = @chip.program.memory.size
  0 <= line < @lines.size
    and @lines[line].handler < size
    and if @mask_address is some(mask) { mask < size }
}

pub spec fn Controller.raised(self, line: Int) -> Controller {
  if not @accepts(line) { return self }
  Controller { ..self, lines: @lines.with_item_at(line, @lines[line].raised(@now())) }
}

pub spec fn Controller.written(self, address: Int, value: u32) -> Controller {
  Controller { ..self, chip: Chip { ..@chip, program: @chip.program.written(address, value) } }
}

pub spec fn Controller.is_enabled(self, line: LineNumber) -> Bool {
  mask = @mask_address else return true
  @chip.program.word_at(mask) / (1 << line) % 2 == 1
}

// Whether a line has a request, is enabled, and is more urgent than each running handler.
pub spec fn Controller.is_due(self, line: Int) -> Bool {
  0 <= line < min(@lines.size, 8)
    and @lines[line].raised_at is not none
    and @is_enabled(u8(line))
    and every other in 0..@lines.size { not @lines[other].has_running_handler() or line < other }
}

pub spec fn Controller.most_urgent_due(self) -> LineNumber? {
  opaque

  claim if result is some(line) {
    @is_due(line) and every other in 0..line { not @is_due(other) }
  }

  claim if result is none {
    every line in 0..8 { not @is_due(line) }
  }

  for line in 0..8 {
    if @is_due(line) { return u8(line) }
  }

  none
}

// The line whose interrupt the next cycle runs, stalls on or faults on, in place of a fetch.
pub spec fn Controller.line_to_take(self) -> LineNumber? {
  if @chip.program.is_halted or @chip.program.op() != :fetch { none } else { @most_urgent_due() }
}

// What happens in the next cycle, which is nothing if the chip has halted or faults there.
pub spec fn Controller.cycle(self) -> Cycle? {
  line = @line_to_take() else return @chip.cycle()
  @chip.interrupt_cycle(line, @lines[line].handler)
}

// The fault that's reported in place of the next cycle.
pub spec fn Controller.fault(self) -> Fault? {
  line = @line_to_take() else return @chip.fault()
  @chip.program.interrupt_fault(line)
}

// Whether the next cycle repeats a word. It doesn't while a request is due, since that could then
// wait forever for a fetch.
pub spec fn Controller.repeats(self) -> Bool { @chip.repeats() and @most_urgent_due() is none }

// The controller after one more cycle.
pub spec fn Controller.next(self) -> Controller {
  opaque

  claim if @cycle() is none { result == self }

  found = @chip.program.return_stack.entries.size
  called = @lines.map(line => line.after_call(found))
  if @line_to_take() is some(line) {
    begun = @lines[line].begun(@now(), found)
    return Controller {
      ..self,
      chip: @chip.next_interrupted(line, @lines[line].handler),
      lines: if @cycle() is some(:ran(_, _)) { called.with_item_at(line, begun) } else { @lines },
    }
  }

  chip = if @repeats() { @chip.next() } else { @chip.next_without_repeat() }
  left = chip.program.return_stack.entries.size
  lines = match @cycle() {
    some(:ran(:opcode(:call), _)) => called
    some(:ran(:opcode(:exit), _)) => @lines.map(line => line.after_exit(left))
    else => @lines
  }

  Controller { ..self, chip, lines }
}

// The controller after this many cycles, or as it was when it halted or faulted.
pub spec fn Controller.after(self, cycles: Int) -> Controller {
  if cycles <= 0 { self } else { @after(cycles - 1).next() }
}

// The fault that it meets within this many cycles, if it meets one.
pub spec fn Controller.fault_within(self, cycles: Int) -> Fault? {
  if cycles <= 0 { none } else { @after(cycles - 1).fault() }
}

pub spec fn Controller.is_told_by(self, report: Report) -> Bool {
  @chip.is_told_by(report)
    and report.lines.size == @lines.size
    and every i in 0..@lines.size { @lines[i].is_told_by(report.lines[i], @now()) }
}

pub spec fn Controller.has_running_handler(self) -> Bool {
  any line in @lines { line.has_running_handler() }
}

pub spec fn Controller.is_quiet(self) -> Bool {
  every line in @lines { line.raised_at is none and not line.has_running_handler() }
}

// With no request and no handler running, a controller is just its chip.
pub proof fn stays_quiet(controller: Controller, cycles: Int) {
  require controller.is_quiet(), cycles >= 0
  claim controller.after(cycles) == Controller { ..controller, chip: controller.chip.after(cycles) }
  claim controller.fault_within(cycles) == controller.chip.fault_within(cycles)

  if cycles > 0 { stays_quiet(controller, cycles - 1) }
}

// Once a controller has halted or faulted, more cycles change nothing.
pub proof fn stops_at(controller: Controller, stopped_at: Int, later: Int) {
  spec stopped = controller.after(stopped_at)

  require 0 <= stopped_at <= later, stopped.cycle() is none

  claim controller.after(later) == stopped
  claim if stopped_at < later { controller.fault_within(later) == stopped.fault() }

  if stopped_at < later { stops_at(controller, stopped_at, later - 1) }
}

// A run can be split in two.
pub proof fn goes_on_from(controller: Controller, first: Int, more: Int) {
  spec middle = controller.after(first)

  require first >= 0, more >= 0

  claim middle.after(more) == controller.after(first + more)
  claim if more > 0 {
    middle.fault_within(more) == controller.fault_within(first + more)
  }

  if more > 0 { goes_on_from(controller, first, more - 1) }
}
