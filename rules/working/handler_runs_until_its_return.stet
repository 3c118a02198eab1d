// The proof of the rule in rules/handler_runs_until_its_return.stet.
part of handler_runs_until_its_return

proof fn is_owed_its_calls(history: History, line: LineNumber, begin: Int, n: Int) {
  spec base = depth(history.at(begin))
  spec lines = history.at(n).lines

  require 0 <= begin < n <= history.events.size
  require cycle_of(history, begin) is some(:ran(:interrupt(taken), _)) and taken == line
  require every i in begin + 1..n { is_allowed_inside(history, begin, i) }

  claim line < lines.size and lines[line].base == base
  claim lines[line].exits_owed == unreturned(history, begin, n).count(found => found <= base)

  if n == begin + 1 {
    unfold history.at(begin).next()
  } else {
    is_owed_its_calls(history, line, begin, n - 1)
    event_keeps_count(history, line, n - 1)
  }
}

proof fn event_keeps_count(history: History, line: LineNumber, i: Int) {
  spec before = history.at(i)
  spec after = history.at(i + 1)

  require 0 <= i < history.events.size,
    line < before.lines.size,
    before.lines[line].has_running_handler()

  spec was = before.lines[line]
  spec expected = match cycle_of(history, i) {
    some(:ran(:opcode(:call) | :interrupt(_), _)) => was.after_call(depth(before))
    some(:ran(:opcode(:exit), _)) => was.after_exit(depth(after))
    else => was
  }

  claim after.lines.size == before.lines.size
  claim after.lines[line].base == expected.base
  claim after.lines[line].exits_owed == expected.exits_owed

  unfold before.next()
  unfold before.chip.cycle()
}
