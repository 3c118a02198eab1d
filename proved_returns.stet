// A handler runs until its own return, wherever it keeps its return address.
//
// This matches each `exit` with the call that it returns from, and doesn't use controller.stet's
// rule for ending a handler. Event `begin` is the handler's interrupt.
import ./controller { Controller }
import ./proved_interrupts { History }
import ./stackcpu { Cycle, LineNumber }

pub proof fn runs_until_its_own_return(history: History, line: LineNumber, begin: Int, n: Int) {
  spec base = depth(history.at(begin))

  require 0 <= begin < n <= history.events.size
  require cycle_of(history, begin) is some(:ran(:interrupt(taken), _)) and taken == line

  // Each `exit` since then has returned from a call or an interrupt, or has left the return stack
  // deeper than the handler found it, as a far jump does while the return address is there.
  require every i in begin + 1..n {
    if exit_depth(history, i) is some(left) {
      unreturned(history, begin, i).has(left) or left > base
    }
  }

  // Then the handler hasn't ended, so neither its own line nor a less urgent one can interrupt it.
  claim is_running(history.at(n), line)
  claim every other in line..8 { not history.at(n).is_due(other) }

  // It does end if it now returns, and all that it called has returned.
  claim if exit_depth(history, n) == base and unreturned(history, begin, n).is_empty() {
    not is_running(history.at(n + 1), line)
  }

  is_owed_its_calls(history, line, begin, n)
  if n < history.events.size { event_keeps_count(history, line, n) }
}

// After n events, this has the depth of the return stack that each call or interrupt since `begin`
// found, unless an `exit` has returned from it by leaving the stack that deep again.
spec fn unreturned(history: History, begin: Int, n: Int) -> List<Int> {
  if n <= max(begin, 0) + 1 { return [] }
  before = unreturned(history, begin, n - 1)
  if cycle_of(history, n - 1) is some(:ran(:opcode(:call) | :interrupt(_), _)) {
    return before + [depth(history.at(n - 1))]
  }

  left = exit_depth(history, n - 1) else return before
  at = before.find(left) else return before
  before.without(at)
}

// The cycle that event i runs, if it runs one.
spec fn cycle_of(history: History, i: Int) -> Cycle? {
  if history.events.get(i) == :step { history.at(i).cycle() } else { none }
}

// How deep event i leaves the return stack, if it runs an `exit`.
spec fn exit_depth(history: History, i: Int) -> Int? {
  if cycle_of(history, i) is some(:ran(:opcode(:exit), _)) {
    depth(history.at(i + 1))
  } else {
    none
  }
}

spec fn depth(controller: Controller) -> Int { controller.chip.program.return_stack.entries.size }

spec fn is_running(controller: Controller, line: Int) -> Bool {
  controller.lines.get(line)?.depth_before is not none
}

// The rest of this file is the proof.

proof fn is_owed_its_calls(history: History, line: LineNumber, begin: Int, n: Int) {
  spec base = depth(history.at(begin))
  spec lines = history.at(n).lines

  require 0 <= begin < n <= history.events.size
  require cycle_of(history, begin) is some(:ran(:interrupt(taken), _)) and taken == line
  require every i in begin + 1..n {
    if exit_depth(history, i) is some(left) {
      unreturned(history, begin, i).has(left) or left > base
    }
  }

  claim line < lines.size and lines[line].depth_before == base
  claim lines[line].exits_owed == unreturned(history, begin, n).count(found => found <= base)

  if n == begin + 1 {
    unfold history.at(begin).next()
  } else {
    is_owed_its_calls(history, line, begin, n - 1)
    event_keeps_count(history, line, n - 1)
  }
}

proof fn event_keeps_count(history: History, line: LineNumber, i: Int) {
  spec before = history.at(i)
  spec after = history.at(i + 1)

  require 0 <= i < history.events.size, line < before.lines.size, is_running(before, line)

  spec was = before.lines[line]
  spec expected = match cycle_of(history, i) {
    some(:ran(:opcode(:call) | :interrupt(_), _)) => was.after_call(depth(before))
    some(:ran(:opcode(:exit), _)) => was.after_exit(depth(after))
    else => was
  }

  claim after.lines.size == before.lines.size
  claim after.lines[line].depth_before == expected.depth_before
  claim after.lines[line].exits_owed == expected.exits_owed

  unfold before.next()
  unfold before.chip.cycle()
}
