// The proof of the rule in rules/no_raise_is_lost.stet.
part of no_raise_is_lost

proof fn event_is_accounted_for(history: History, line: Int, i: Int) {
  spec before = history.at(i).lines
  spec after = history.at(i + 1).lines

  require 0 <= line < before.size, 0 <= i < history.events.size

  claim after.size == before.size
  claim accounted_for(after[line]) - accounted_for(before[line])
    == raises(history, line, i + 1) - raises(history, line, i)

  unfold history.at(i).next()
}
