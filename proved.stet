// The rules about whole runs. `run` is proved to follow a Chip, so these start from there.
import ./chip { Chip }
import ./program { Program }
import ./stackcpu { Config, Fault, run }

// Spilling never changes what a program pops: a run's answer is that of the program alone.
pub proof fn results_are_the_programs(words: List<u32>, max_cycles: Size, config: Config) {
  spec end = Program.start(words, config).after(max_cycles)

  claim if run(words, max_cycles, config) returns report {
    end.is_halted and report.results == end.data_stack.entries
  }

  claim if run(words, max_cycles, config) fails Fault(fault) { end.fault() == fault }

  ends_as_its_program(Chip.start(words, config), max_cycles)
  if max_cycles > 0 {
    ends_as_its_program(Chip.start(words, config), max_cycles - 1)
  }
}

// So two designs that both halt give the same results, whatever their registers and margins.
pub proof fn designs_agree(words: List<u32>, a: Config, b: Config, a_cycles: Size, b_cycles: Size) {
  require a.data_stack.max_depth == b.data_stack.max_depth
  require a.return_stack.max_depth == b.return_stack.max_depth
  claim if run(words, a_cycles, a) returns x and run(words, b_cycles, b) returns y {
    x.results == y.results
      and x.deepest_data == y.deepest_data
      and x.deepest_return == y.deepest_return
  }

  ends_as_its_program(Chip.start(words, a), a_cycles)
  ends_as_its_program(Chip.start(words, b), b_cycles)
  stays_stopped(Program.start(words, a), min(a_cycles, b_cycles), max(a_cycles, b_cycles))
}

// How many operations, fetches included, a chip runs in this many cycles.
spec fn progress(chip: Chip, cycles: Int) -> Int {
  tally = chip.after(cycles).tally
  tally.fetches + tally.operations - chip.tally.fetches - chip.tally.operations
}

proof fn follows_its_program(chip: Chip, cycles: Int) {
  require cycles >= 0
  claim 0 <= progress(chip, cycles) <= cycles
  claim chip.after(cycles).program == chip.program.after(progress(chip, cycles))

  if cycles > 0 {
    follows_its_program(chip, cycles - 1)
    runs_one_operation_or_none(chip.after(cycles - 1))
  }
}

proof fn runs_one_operation_or_none(chip: Chip) {
  spec ran = chip.cycle() is some(:ran(_, _))
  spec tally = chip.next().tally

  claim chip.next().program == if ran { chip.program.next() } else { chip.program }
  claim tally.fetches + tally.operations == chip.tally.fetches + chip.tally.operations + Int(ran)

  unfold chip.next()
  unfold chip.cycle()
}

proof fn ends_as_its_program(chip: Chip, cycles: Int) {
  require cycles >= 0
  claim if chip.after(cycles).program.has_stopped() {
    chip.after(cycles).program == chip.program.after(cycles)
  }

  follows_its_program(chip, cycles)
  stays_stopped(chip.program, progress(chip, cycles), cycles)
}

proof fn stays_stopped(program: Program, stopped_at: Int, later: Int) {
  require 0 <= stopped_at <= later
  claim if program.after(stopped_at).has_stopped() {
    program.after(later) == program.after(stopped_at)
  }

  if stopped_at < later { stays_stopped(program, stopped_at, later - 1) }
}
