// Handlers that leave no trace can't change a program's results, whenever lines are raised.
//
// `scratch` is the addresses that the handlers may store to, and that the caller may write to.
import ./chip { Chip }
import ./controller { Controller }
import ./program { Program }
import ./proved { ends_as_its_program, most_steps, repeat_is_a_fetch, stays_stopped }
import ./proved_interrupts { History }
import ./stackcpu { run }

pub proof fn tidy_handlers_change_nothing(history: History, scratch: [Int], max_cycles: Size) {
  spec alone = Program.start(history.words, history.config)
  spec n = history.events.size
  spec end = history.at(n)

  require history.words.size <= u32.max_value()

  // The program, when it runs alone, reads nothing in scratch.
  require every k in 0..most_steps(n, history.config.repeating) {
    not reads(alone.after(k), scratch)
  }

  // The handlers are tidy, and have all returned by the time that the program halts.
  require every i in 0..n { is_tidy(history, i, scratch) }
  require end.chip.program.is_halted and not is_in_handler(end)

  // Then it halts when it's run alone too, and with the same results.
  claim alone.after(progress(history, n)).is_halted
  claim if run(history.words, max_cycles, history.config) returns report {
    report.results == end.chip.program.data_stack.entries
  }

  keeps_pace(history, scratch, n)
  ends_as_its_program(Chip.start(history.words, history.config), max_cycles)
  steps = most_steps(max_cycles, history.config.repeating)
  stays_stopped(alone, min(progress(history, n), steps), max(progress(history, n), steps))
}

spec fn reads(program: Program, scratch: [Int]) -> Bool {
  not program.is_halted
    and program.op() != :store
    and program.bus_address() is some(address)
    and scratch.has(Int(address))
}

spec fn is_in_handler(controller: Controller) -> Bool {
  any line in controller.lines { line.depth_before is not none }
}

// After n events, this is the program as the outermost handler that's running found it.
spec fn as_found(history: History, n: Int) -> Program {
  if n > 0 and is_in_handler(history.at(n - 1)) { return as_found(history, n - 1) }
  history.at(n).chip.program
}

// Whether event i keeps to the bargain. If it's the caller's write, it's to scratch. If it ends the
// outermost handler, that has left both stacks as it found them, and memory too, apart from
// scratch.
spec fn is_tidy(history: History, i: Int, scratch: [Int]) -> Bool {
  if history.events.get(i) is some(:write(address, _)) { return scratch.has(address) }
  if not is_in_handler(history.at(i)) or is_in_handler(history.at(i + 1)) { return true }
  has_same_data(history.at(i).chip.program, as_found(history, i), scratch)
}

spec fn has_same_data(a: Program, b: Program, scratch: [Int]) -> Bool {
  a.data_stack.entries == b.data_stack.entries
    and a.return_stack.entries == b.return_stack.entries
    and a.memory.size == b.memory.size
    and every address in 0..a.memory.size {
      scratch.has(address) or a.memory[address] == b.memory[address]
    }
}

// The rest of this file is the proof.

// Whether two programs will go on alike, so long as they read nothing in scratch.
spec fn is_like(a: Program, b: Program, scratch: [Int]) -> Bool {
  has_same_data(a, b, scratch)
    and has_same_limits(a, b)
    and a.counter == b.counter
    and a.is_halted == b.is_halted
    and a.op() == b.op()
    and (a.op() == :fetch or (a.word == b.word and a.slot == b.slot))
}

spec fn has_same_limits(a: Program, b: Program) -> Bool {
  a.data_stack.max_depth == b.data_stack.max_depth
    and a.return_stack.max_depth == b.return_stack.max_depth
}

// How many opcodes have run outside handlers in the first n events, with the skipped fetches.
spec fn progress(history: History, n: Int) -> Int {
  claim result >= 0

  if n <= 0 { return 0 }
  progress(history, n - 1)
    + if history.events.get(n - 1) == :step { own_steps(history.at(n - 1)) } else { 0 }
}

spec fn own_steps(controller: Controller) -> Int {
  if runs_own_opcode(controller) { 1 + Int(controller.repeats()) } else { 0 }
}

spec fn runs_own_opcode(controller: Controller) -> Bool {
  not is_in_handler(controller) and controller.cycle() is some(:ran(:opcode(_), _))
}

// Whether a handler found the program just after it was interrupted where `alone` is.
spec fn was_interrupted_at(found: Program, alone: Program, scratch: [Int]) -> Bool {
  alone.op() == :fetch
    and not alone.is_halted
    and has_same_data(found, alone.interrupted(0), scratch)
}

proof fn keeps_pace(history: History, scratch: [Int], n: Int) {
  spec start = Program.start(history.words, history.config)
  spec alone = start.after(progress(history, n))
  spec now = history.at(n)

  require 0 <= n <= history.events.size
  require every k in 0..most_steps(n, history.config.repeating) {
    not reads(start.after(k), scratch)
  }

  require every i in 0..n { is_tidy(history, i, scratch) }

  claim now.chip.repeating == history.config.repeating
  claim progress(history, n) <= most_steps(n, history.config.repeating)
  claim has_same_limits(now.chip.program, alone)
  claim if is_in_handler(now) {
    was_interrupted_at(as_found(history, n), alone, scratch)
  } else {
    is_like(now.chip.program, alone, scratch)
  }

  if n > 0 {
    spec before = history.at(n - 1)
    spec was_alone = start.after(progress(history, n - 1))
    keeps_pace(history, scratch, n - 1)
    keeps_its_design(before)
    match history.events[n - 1] {
      :step => if is_in_handler(before) {
        step_inside(before, as_found(history, n - 1), was_alone, scratch)
      } else {
        unfold start.after(progress(history, n)) 2
        step_outside(before, was_alone, scratch)
      }
      :raise(line) => raise_begins_nothing(before, line)
      :write(_, _) => {}
    }
  }
}

proof fn keeps_its_design(controller: Controller) {
  claim controller.next().chip.repeating == controller.chip.repeating
}

proof fn raise_begins_nothing(controller: Controller, line: Int) {
  spec next = controller.raised(line)

  claim is_in_handler(next) == is_in_handler(controller)
}

proof fn step_outside(controller: Controller, alone: Program, scratch: [Int]) {
  spec next = controller.next()
  spec next_alone = if controller.repeats() {
    alone.next().next()
  } else if runs_own_opcode(controller) {
    alone.next()
  } else {
    alone
  }

  require not is_in_handler(controller), not reads(alone, scratch)
  require if controller.repeats() { not reads(alone.next(), scratch) }
  require is_like(controller.chip.program, alone, scratch)

  claim has_same_limits(next.chip.program, next_alone)
  claim if is_in_handler(next) {
    was_interrupted_at(next.chip.program, next_alone, scratch)
  } else {
    is_like(next.chip.program, next_alone, scratch)
  }

  unfold controller.next()
  if controller.cycle() is not some(:ran(:interrupt(_), _)) { prove not is_in_handler(next) }
  if runs_own_opcode(controller) { stays_like(controller.chip.program, alone, scratch) }
  if controller.repeats() {
    unfold controller.chip.next()
    repeat_is_a_fetch(controller.chip.program)
    stays_like(controller.chip.program.next(), alone.next(), scratch)
  }
}

proof fn step_inside(controller: Controller, found: Program, alone: Program, scratch: [Int]) {
  spec program = controller.chip.program
  spec next = controller.next()

  require is_in_handler(controller), has_same_limits(program, alone)
  require was_interrupted_at(found, alone, scratch)
  require is_in_handler(next) or has_same_data(program, found, scratch)

  claim has_same_limits(next.chip.program, alone)
  claim is_in_handler(next) or is_like(next.chip.program, alone, scratch)

  unfold controller.chip.next()
  unfold controller.chip.next_without_repeat()
  unfold next.chip.program.op()
}

proof fn stays_like(a: Program, b: Program, scratch: [Int]) {
  require is_like(a, b, scratch), not reads(b, scratch), not a.has_stopped()
  claim is_like(a.next(), b.next(), scratch)

  prove a.bus_address() == b.bus_address()
  prove a.data_effect() == b.data_effect()
  prove a.return_effect() == b.return_effect()
  prove not b.has_stopped()

  unfold a.jump_target()
  unfold b.jump_target()
  unfold a.next().op()
  unfold b.next().op()
}
