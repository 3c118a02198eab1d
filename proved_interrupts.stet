// The rules about interrupted runs. `step`, `raise` and `write` are proved to follow a Controller,
// so these start from there.
import ./controller { Controller }
import ./proved { has_sound_registers, wait, waits_less }
import ./stackcpu { Config, LineNumber }

// One call that a caller makes. `run_for` is some number of steps.
pub spec type Event = step | raise(Int) | write(Int, u32)

pub spec fn after_event(controller: Controller, event: Event) -> Controller {
  match event {
    :step => controller.next()
    :raise(line) => controller.raised(line)
    :write(address, value) => controller.written(address, value)
  }
}

// A design that's given some words, and all that its caller then does.
pub spec data History { words: List<u32>, config: Config, events: List<Event> }

// The controller after the first n events.
pub spec fn History.at(self, n: Int) -> Controller {
  if n <= 0 { return Controller.start(@words, @config) }
  event = @events.get(n - 1) else return @at(n - 1)
  after_event(@at(n - 1), event)
}

// How many of the first n events raised this line, and weren't refused.
spec fn History.raises(self, line: Int, n: Int) -> Int {
  if n <= 0 { return 0 }
  @raises(line, n - 1) + Int(@events.get(n - 1) == :raise(line) and @at(n - 1).accepts(line))
}

// Each raise that isn't refused is taken once, missed or still waiting.
pub proof fn no_raise_is_lost(history: History, line: Int, n: Int) {
  spec end = history.at(n)

  require 0 <= line < history.config.handlers.size, 0 <= n <= history.events.size

  claim end.lines.size == history.config.handlers.size
  claim history.raises(line, n)
    == end.lines[line].taken + end.lines[line].missed + Int(end.lines[line].raised_at is not none)

  if n > 0 {
    no_raise_is_lost(history, line, n - 1)
    unfold history.at(n - 1).next()
  }
}

// A request that stays the most urgent one due waits at most 25 more cycles.
pub proof fn waits_at_most_25(history: History, line: LineNumber, from: Int, to: Int) {
  require 0 <= from <= to <= history.events.size
  require every n in from..=to { history.at(n).most_urgent_due() == line }
  claim history.at(to).now() - history.at(from).now() <= 25

  gets_closer(history, line, from, to)
}

spec fn is_sound(controller: Controller) -> Bool {
  has_sound_registers(controller.chip) and controller.chip.program.slot >= 0
}

proof fn stays_sound(history: History, n: Int) {
  require 0 <= n <= history.events.size
  claim is_sound(history.at(n))

  if n > 0 {
    stays_sound(history, n - 1)
    next_is_sound(history.at(n - 1))
  }
}

proof fn next_is_sound(controller: Controller) {
  require is_sound(controller)
  claim is_sound(controller.next())

  waits_less(controller.chip)
}

// The most cycles that can pass before an interrupt runs. Each slot that's left may stall three
// times before it runs, and the interrupt may stall once.
spec fn cycles_left(controller: Controller) -> Int {
  chip = controller.chip
  if chip.program.op() != :fetch { return wait(chip) + 1 + 4 * (5 - chip.program.slot) + 1 }
  Int(chip.return_registers.held == chip.return_registers.size)
}

proof fn gets_closer(history: History, line: LineNumber, from: Int, to: Int) {
  spec start = history.at(from)
  spec end = history.at(to)

  require 0 <= from <= to <= history.events.size
  require every n in from..=to { history.at(n).most_urgent_due() == line }

  claim end.now() + cycles_left(end) <= start.now() + cycles_left(start)
  claim 0 <= cycles_left(end) and cycles_left(start) <= 25

  stays_sound(history, to)
  if from < to {
    gets_closer(history, line, from, to - 1)
    match history.events[to - 1] {
      :step => step_gets_closer(history.at(to - 1), line)
      :raise(_) => {}
      :write(address, value) => write_costs_nothing(history.at(to - 1), address, value)
    }
  }
}

proof fn step_gets_closer(controller: Controller, line: LineNumber) {
  spec next = controller.next()

  require is_sound(controller)
  require controller.most_urgent_due() == line, next.most_urgent_due() == line

  claim next.now() + cycles_left(next) <= controller.now() + cycles_left(controller)

  waits_less(controller.chip)
  waits_less(controller.chip.next_without_repeat())
  unfold controller.next()
  unfold controller.chip.next_without_repeat()
  unfold controller.chip.cycle()
  unfold controller.chip.program.op()
}

proof fn write_costs_nothing(controller: Controller, address: Int, value: u32) {
  spec next = controller.written(address, value)

  claim cycles_left(next) == cycles_left(controller)

  unfold controller.chip.program.op()
  unfold next.chip.program.op()
  unfold wait(controller.chip)
  unfold wait(next.chip)
}
