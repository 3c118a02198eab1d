// The second half of rule 11 in NOTES.md: handlers that leave no trace can't change a program's
// results, whenever lines are raised.
//
// `scratch` is the addresses that the handlers may store to, and that the caller may write to.

part working/tidy_handlers_change_no_result

import ../chip { Chip, most_steps }
import ../controller { Controller }
import ../program { Program }
import ../stackcpu { run }
import ./history { History }
import ./working/steps { repeat_is_a_fetch, stops_with_its_program }

pub proof fn tidy_handlers_change_nothing(history: History, scratch: [Int], max_cycles: Size) {
  spec alone = Program.start(history.words, history.config)
  spec n = history.events.size
  spec end = history.at(n)

  require history.words.size <= u32.max_value()

  // The program, when it runs alone, reads nothing in scratch.
  require every k in 0..most_steps(n, history.config.repeating) {
    not reads(alone.after(k), scratch)
  }

  // The handlers are tidy, and have all returned by the time that the program halts.
  require every i in 0..n { is_tidy(history, i, scratch) }
  require end.chip.program.is_halted and not end.has_running_handler()

  // Then it halts when it's run alone too, and with the same results.
  claim alone.after(own_progress(history, n)).is_halted
  claim if run(history.words, max_cycles, history.config) returns report {
    report.results == end.chip.program.data_stack.entries
  }

  keeps_pace(history, scratch, n)
  stops_with_its_program(
    Chip.start(history.words, history.config),
    max_cycles,
    own_progress(history, n),
  )
}

spec fn reads(program: Program, scratch: [Int]) -> Bool {
  not program.is_halted
    and program.op() != :store
    and program.bus_address() is some(address)
    and scratch.has(Int(address))
}

// After n events, this is the program as the outermost handler that's running found it.
spec fn as_found(history: History, n: Int) -> Program {
  if n > 0 and history.at(n - 1).has_running_handler() { return as_found(history, n - 1) }
  history.at(n).chip.program
}

// Whether event i keeps to the bargain. If it's the caller's write, it's to scratch. If it ends the
// outermost handler, that has left both stacks as it found them, and memory too, apart from
// scratch.
spec fn is_tidy(history: History, i: Int, scratch: [Int]) -> Bool {
  if history.events.get(i) is some(:write(address, _)) { return scratch.has(address) }
  if not history.at(i).has_running_handler() or history.at(i + 1).has_running_handler() {
    return true
  }

  has_same_data(history.at(i).chip.program, as_found(history, i), scratch)
}

spec fn has_same_data(a: Program, b: Program, scratch: [Int]) -> Bool {
  a.data_stack.entries == b.data_stack.entries
    and a.return_stack.entries == b.return_stack.entries
    and a.memory.size == b.memory.size
    and every address in 0..a.memory.size {
      scratch.has(address) or a.memory[address] == b.memory[address]
    }
}

// How many opcodes have run outside handlers in the first n events, with the skipped fetches.
spec fn own_progress(history: History, n: Int) -> Int {
  claim result >= 0

  if n <= 0 { return 0 }
  own_progress(history, n - 1)
    + if history.events.get(n - 1) == :step { own_steps(history.at(n - 1)) } else { 0 }
}

spec fn own_steps(controller: Controller) -> Int {
  if runs_own_opcode(controller) { 1 + Int(controller.repeats()) } else { 0 }
}

spec fn runs_own_opcode(controller: Controller) -> Bool {
  not controller.has_running_handler() and controller.cycle() is some(:ran(:opcode(_), _))
}
