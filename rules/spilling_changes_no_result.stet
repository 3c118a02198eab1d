// Rule 1 in NOTES.md: spilling never changes what a program pops. These are about whole runs, and
// `run` is proved to follow a Chip.

import ../chip { Chip, most_steps }
import ../program { Program }
import ../stackcpu { Config, Fault, run }
import ./working/steps { ends_as_its_program, stops_with_its_program }

// A run's answer is that of the program alone.
pub proof fn results_are_the_programs(words: List<u32>, max_cycles: Size, config: Config) {
  spec end = Program.start(words, config).after(most_steps(max_cycles, config.repeating))

  require words.size <= u32.max_value()

  claim if run(words, max_cycles, config) returns report {
    end.is_halted and report.results == end.data_stack.entries
  }

  claim if run(words, max_cycles, config) fails Fault(fault) { end.fault() == fault }

  ends_as_its_program(Chip.start(words, config), max_cycles)
}

// So two designs that both halt give the same results, whatever their registers and margins, and
// whether or not they repeat.
pub proof fn designs_agree(words: List<u32>, a: Config, b: Config, a_cycles: Size, b_cycles: Size) {
  require words.size <= u32.max_value()
  require a.data_stack.max_depth == b.data_stack.max_depth
  require a.return_stack.max_depth == b.return_stack.max_depth
  claim if run(words, a_cycles, a) returns x and run(words, b_cycles, b) returns y {
    x.results == y.results
      and x.deepest_data == y.deepest_data
      and x.deepest_return == y.deepest_return
  }

  ends_as_its_program(Chip.start(words, a), a_cycles)
  stops_with_its_program(Chip.start(words, b), b_cycles, most_steps(a_cycles, a.repeating))
}
