// Rule 2 in NOTES.md: a stall always ends.

part working/stalls_end

import ../chip { Chip, most_steps }
import ../program { Program }
import ../stackcpu { Config, run }
import ./working/registers { has_sound_registers, wait, waits_less }
import ./working/steps { ends_as_its_program, follows_its_program, stays_stopped, steps_taken }

// Stalls can't keep a program from its answer: four cycles for each operation or fetch are enough.
pub proof fn four_cycles_each_are_enough(words: List<u32>, max_cycles: Size, config: Config) {
  require words.size <= u32.max_value()

  claim if run(words, max_cycles, config) fails {
    not Program.start(words, config).after(max_cycles / 4).is_halted
  }

  halts_in_time(Chip.start(words, config), max_cycles)
}
