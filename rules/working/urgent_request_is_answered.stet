// The proof of the rule in rules/urgent_request_is_answered.stet.
part of urgent_request_is_answered

spec fn is_well_formed(controller: Controller) -> Bool {
  has_sound_registers(controller.chip) and controller.chip.program.slot >= 0
}

proof fn stays_well_formed(history: History, n: Int) {
  require 0 <= n <= history.events.size
  claim is_well_formed(history.at(n))

  if n > 0 {
    stays_well_formed(history, n - 1)
    next_is_well_formed(history.at(n - 1))
  }
}

proof fn next_is_well_formed(controller: Controller) {
  require is_well_formed(controller)
  claim is_well_formed(controller.next())

  waits_less(controller.chip)
}

// The most cycles that can pass before an interrupt runs. Each slot that's left may stall three
// times before it runs, and the interrupt may stall once.
spec fn cycles_left(controller: Controller) -> Int {
  chip = controller.chip
  if chip.program.op() != :fetch { return wait(chip) + 1 + 4 * (5 - chip.program.slot) + 1 }
  Int(chip.return_registers.held == chip.return_registers.size)
}

proof fn gets_closer(history: History, line: LineNumber, from: Int, to: Int) {
  spec start = history.at(from)
  spec end = history.at(to)

  require 0 <= from <= to <= history.events.size
  require every n in from..=to { history.at(n).most_urgent_due() == line }

  claim end.now() + cycles_left(end) <= start.now() + cycles_left(start)
  claim 0 <= cycles_left(end) and cycles_left(start) <= 25

  stays_well_formed(history, to)
  if from < to {
    gets_closer(history, line, from, to - 1)
    match history.events[to - 1] {
      :step => step_gets_closer(history.at(to - 1), line)
      :raise(_) => {}
      :write(address, value) => write_costs_nothing(history.at(to - 1), address, value)
    }
  }
}

proof fn step_gets_closer(controller: Controller, line: LineNumber) {
  spec next = controller.next()

  require is_well_formed(controller)
  require controller.most_urgent_due() == line, next.most_urgent_due() == line

  claim next.now() + cycles_left(next) <= controller.now() + cycles_left(controller)

  waits_less(controller.chip)
  waits_less(controller.chip.next_without_repeat())
  unfold controller.next()
  unfold controller.chip.next_without_repeat()
  unfold controller.chip.cycle()
  unfold controller.chip.program.op()
}

proof fn write_costs_nothing(controller: Controller, address: Int, value: u32) {
  spec next = controller.written(address, value)

  claim cycles_left(next) == cycles_left(controller)

  unfold controller.chip.program.op()
  unfold next.chip.program.op()
  unfold wait(controller.chip)
  unfold wait(next.chip)
}
