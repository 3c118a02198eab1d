// Rule 10 in NOTES.md: a request that stays the most urgent one due waits at most 25 more cycles.

part working/urgent_request_is_answered

import ../controller { Controller }
import ../stackcpu { LineNumber }
import ./history { History }
import ./working/registers { has_sound_registers, wait, waits_less }

pub proof fn waits_at_most_25(history: History, line: LineNumber, from: Int, to: Int) {
  require 0 <= from <= to <= history.events.size
  require every n in from..=to { history.at(n).most_urgent_due() == line }
  claim history.at(to).now() - history.at(from).now() <= 25

  gets_closer(history, line, from, to)
}
