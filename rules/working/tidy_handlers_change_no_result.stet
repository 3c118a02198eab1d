// The proof of the rule in rules/tidy_handlers_change_no_result.stet.
part of tidy_handlers_change_no_result

// Whether two programs will go on alike, so long as they read nothing in scratch.
spec fn is_like(a: Program, b: Program, scratch: [Int]) -> Bool {
  has_same_data(a, b, scratch)
    and has_same_limits(a, b)
    and a.counter == b.counter
    and a.is_halted == b.is_halted
    and a.op() == b.op()
    and (a.op() == :fetch or (a.word == b.word and a.slot == b.slot))
}

spec fn has_same_limits(a: Program, b: Program) -> Bool {
  a.data_stack.max_depth == b.data_stack.max_depth
    and a.return_stack.max_depth == b.return_stack.max_depth
}

// Whether a handler found the program just after it was interrupted where `alone` is.
spec fn was_interrupted_at(found: Program, alone: Program, scratch: [Int]) -> Bool {
  alone.op() == :fetch
    and not alone.is_halted
    and has_same_data(found, alone.interrupted(0), scratch)
}

proof fn keeps_pace(history: History, scratch: [Int], n: Int) {
  spec start = Program.start(history.words, history.config)
  spec alone = start.after(own_progress(history, n))
  spec now = history.at(n)

  require 0 <= n <= history.events.size
  require every k in 0..most_steps(n, history.config.repeating) {
    not reads(start.after(k), scratch)
  }

  require every i in 0..n { is_tidy(history, i, scratch) }

  claim now.chip.repeating == history.config.repeating
  claim own_progress(history, n) <= most_steps(n, history.config.repeating)
  claim has_same_limits(now.chip.program, alone)
  claim if now.has_running_handler() {
    was_interrupted_at(as_found(history, n), alone, scratch)
  } else {
    is_like(now.chip.program, alone, scratch)
  }

  if n > 0 {
    spec before = history.at(n - 1)
    spec was_alone = start.after(own_progress(history, n - 1))
    keeps_pace(history, scratch, n - 1)
    keeps_its_design(before)
    match history.events[n - 1] {
      :step => if before.has_running_handler() {
        step_inside(before, as_found(history, n - 1), was_alone, scratch)
      } else {
        unfold start.after(own_progress(history, n)) 2
        step_outside(before, was_alone, scratch)
      }
      :raise(line) => raise_begins_nothing(before, line)
      :write(_, _) => {}
    }
  }
}

proof fn keeps_its_design(controller: Controller) {
  claim controller.next().chip.repeating == controller.chip.repeating
}

proof fn raise_begins_nothing(controller: Controller, line: Int) {
  spec next = controller.raised(line)

  claim next.has_running_handler() == controller.has_running_handler()
}

proof fn step_outside(controller: Controller, alone: Program, scratch: [Int]) {
  spec next = controller.next()
  spec next_alone = if controller.repeats() {
    alone.next().next()
  } else if runs_own_opcode(controller) {
    alone.next()
  } else {
    alone
  }

  require not controller.has_running_handler(), not reads(alone, scratch)
  require if controller.repeats() { not reads(alone.next(), scratch) }
  require is_like(controller.chip.program, alone, scratch)

  claim has_same_limits(next.chip.program, next_alone)
  claim if next.has_running_handler() {
    was_interrupted_at(next.chip.program, next_alone, scratch)
  } else {
    is_like(next.chip.program, next_alone, scratch)
  }

  unfold controller.next()
  if controller.cycle() is not some(:ran(:interrupt(_), _)) { prove not next.has_running_handler() }
  if runs_own_opcode(controller) { stays_like(controller.chip.program, alone, scratch) }
  if controller.repeats() {
    unfold controller.chip.next()
    repeat_is_a_fetch(controller.chip.program)
    stays_like(controller.chip.program.next(), alone.next(), scratch)
  }
}

proof fn step_inside(controller: Controller, found: Program, alone: Program, scratch: [Int]) {
  spec program = controller.chip.program
  spec next = controller.next()

  require controller.has_running_handler(), has_same_limits(program, alone)
  require was_interrupted_at(found, alone, scratch)
  require next.has_running_handler() or has_same_data(program, found, scratch)

  claim has_same_limits(next.chip.program, alone)
  claim next.has_running_handler() or is_like(next.chip.program, alone, scratch)

  unfold controller.chip.next()
  unfold controller.chip.next_without_repeat()
  unfold next.chip.program.op()
}

proof fn stays_like(a: Program, b: Program, scratch: [Int]) {
  require is_like(a, b, scratch), not reads(b, scratch), not a.has_stopped()
  claim is_like(a.next(), b.next(), scratch)

  prove a.bus_address() == b.bus_address()
  prove a.data_effect() == b.data_effect()
  prove a.return_effect() == b.return_effect()
  prove not b.has_stopped()

  unfold a.jump_target()
  unfold b.jump_target()
  unfold a.next().op()
  unfold b.next().op()
}
