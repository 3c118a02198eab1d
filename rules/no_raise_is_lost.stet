// Rule 9 in NOTES.md: each raise that isn't refused is taken once, missed or still waiting.

part working/no_raise_is_lost

import ../controller { PlainLine }
import ./history { History }

pub proof fn no_raise_is_lost(history: History, line: Int, n: Int) {
  spec end = history.at(n)

  require 0 <= line < history.config.handlers.size, 0 <= n <= history.events.size

  claim end.lines.size == history.config.handlers.size
  claim raises(history, line, n) == accounted_for(end.lines[line])

  if n > 0 {
    no_raise_is_lost(history, line, n - 1)
    event_is_accounted_for(history, line, n - 1)
  }
}

// How many of the first n events raised this line, and weren't refused.
spec fn raises(history: History, line: Int, n: Int) -> Int {
  if n <= 0 { return 0 }
  raises(history, line, n - 1)
    + Int(history.events.get(n - 1) == :raise(line) and history.at(n - 1).accepts(line))
}

spec fn accounted_for(line: PlainLine) -> Int {
  line.taken + line.missed + Int(line.raised_at is not none)
}
