// The first half of rule 11 in NOTES.md: a handler runs until its own return, wherever it keeps its
// return address.
//
// This matches each `exit` with the call that it returns from, and doesn't use controller.stet's
// rule for ending a handler. Event `begin` is the handler's interrupt.

part working/handler_runs_until_its_return

import ../controller { Controller }
import ../stackcpu { Cycle, LineNumber }
import ./history { History }

pub proof fn runs_until_its_own_return(history: History, line: LineNumber, begin: Int, n: Int) {
  spec base = depth(history.at(begin))

  require 0 <= begin < n <= history.events.size
  require cycle_of(history, begin) is some(:ran(:interrupt(taken), _)) and taken == line
  require every i in begin + 1..n { is_allowed_inside(history, begin, i) }

  // Then the handler hasn't ended, so neither its own line nor a less urgent one can interrupt it.
  claim line < history.at(n).lines.size and history.at(n).lines[line].has_running_handler()
  claim every other in line..8 { not history.at(n).is_due(other) }

  // It does end if it now returns, and all that it called has returned.
  claim if exit_depth(history, n) == base and unreturned(history, begin, n).is_empty() {
    not history.at(n + 1).lines[line].has_running_handler()
  }

  is_owed_its_calls(history, line, begin, n)
  if n < history.events.size { event_keeps_count(history, line, n) }
}

// If event i runs an `exit`, that has to return from a call or an interrupt, or leave the return
// stack deeper than the handler's base, as a far jump does while the return address is there.
spec fn is_allowed_inside(history: History, begin: Int, i: Int) -> Bool {
  left = exit_depth(history, i) else return true
  unreturned(history, begin, i).has(left) or left > depth(history.at(begin))
}

// After n events, this has the depth of the return stack that each call or interrupt since `begin`
// found, unless an `exit` has returned from it by leaving the stack that deep again.
spec fn unreturned(history: History, begin: Int, n: Int) -> List<Int> {
  if n <= max(begin, 0) + 1 { return [] }
  before = unreturned(history, begin, n - 1)
  if cycle_of(history, n - 1) is some(:ran(:opcode(:call) | :interrupt(_), _)) {
    return before + [depth(history.at(n - 1))]
  }

  left = exit_depth(history, n - 1) else return before
  at = before.find(left) else return before
  before.without(at)
}

// The cycle that event i runs, if it runs one.
spec fn cycle_of(history: History, i: Int) -> Cycle? {
  if history.events.get(i) == :step { history.at(i).cycle() } else { none }
}

// How deep event i leaves the return stack, if it runs an `exit`.
spec fn exit_depth(history: History, i: Int) -> Int? {
  if cycle_of(history, i) is some(:ran(:opcode(:exit), _)) {
    depth(history.at(i + 1))
  } else {
    none
  }
}

spec fn depth(controller: Controller) -> Int { controller.chip.program.return_stack.entries.size }
