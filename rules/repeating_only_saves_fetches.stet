// Rule 12 in NOTES.md: repeating saves fetches, and changes nothing else about a whole run.

part working/repeating_only_saves_fetches

import ../chip { Chip, Tally }
import ../stackcpu { Config, run }
import ./working/registers { has_sound_registers, waits_less }
import ./working/steps { repeat_is_a_fetch, skipped }

pub proof fn repeating_only_saves_fetches(words: List<u32>, max_cycles: Size, config: Config) {
  spec off = Config { ..config, repeating: false }
  spec on = Config { ..config, repeating: true }

  require words.size <= u32.max_value()

  claim if run(words, max_cycles, off) returns plain {
    run(words, max_cycles, on) returns report
      and report.results == plain.results
      and report.counts.operations == plain.counts.operations
      and report.counts.stalls == plain.counts.stalls
      and report.counts.background_transfers == plain.counts.background_transfers
      and report.deepest_data == plain.deepest_data
      and report.deepest_return == plain.deepest_return
      and report.counts.fetches <= plain.counts.fetches
  }

  halts_alike(Chip.start(words, off), Chip.start(words, on), max_cycles)
}
