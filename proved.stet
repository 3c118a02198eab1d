// The rules about whole runs. `run` is proved to follow a Chip, so these start from there.
import ./chip { Chip, Registers }
import ./program { Effect, Program }
import ./stackcpu { Config, Fault, run }

// Spilling never changes what a program pops: a run's answer is that of the program alone.
pub proof fn results_are_the_programs(words: List<u32>, max_cycles: Size, config: Config) {
  spec end = Program.start(words, config).after(most_steps(max_cycles, config.repeating))

  require words.size <= u32.max_value()

  claim if run(words, max_cycles, config) returns report {
    end.is_halted and report.results == end.data_stack.entries
  }

  claim if run(words, max_cycles, config) fails Fault(fault) { end.fault() == fault }

  ends_as_its_program(Chip.start(words, config), max_cycles)
}

// So two designs that both halt give the same results, whatever their registers and margins, and
// whether or not they repeat.
pub proof fn designs_agree(words: List<u32>, a: Config, b: Config, a_cycles: Size, b_cycles: Size) {
  require words.size <= u32.max_value()
  require a.data_stack.max_depth == b.data_stack.max_depth
  require a.return_stack.max_depth == b.return_stack.max_depth
  claim if run(words, a_cycles, a) returns x and run(words, b_cycles, b) returns y {
    x.results == y.results
      and x.deepest_data == y.deepest_data
      and x.deepest_return == y.deepest_return
  }

  (a_steps, b_steps) = (most_steps(a_cycles, a.repeating), most_steps(b_cycles, b.repeating))
  ends_as_its_program(Chip.start(words, a), a_cycles)
  ends_as_its_program(Chip.start(words, b), b_cycles)
  stays_stopped(Program.start(words, a), min(a_steps, b_steps), max(a_steps, b_steps))
}

// Stalls can't keep a program from its answer: four cycles for each operation or fetch are enough.
pub proof fn four_cycles_each_are_enough(words: List<u32>, max_cycles: Size, config: Config) {
  spec start = Chip.start(words, config)

  require words.size <= u32.max_value()

  claim if run(words, max_cycles, config) fails {
    not Program.start(words, config).after(max_cycles / 4).is_halted
  }

  keeps_going(start, max_cycles)
  follows_its_program(start, max_cycles)
  ends_as_its_program(start, max_cycles)
  stays_stopped(start.program, max_cycles / 4, most_steps(max_cycles, config.repeating))
  if max_cycles / 4 <= progress(start, max_cycles) {
    stays_stopped(start.program, max_cycles / 4, progress(start, max_cycles))
  }
}

// How far a program can get in this many cycles. One that repeats does a jump and a fetch at once.
pub spec fn most_steps(cycles: Int, repeating: Bool) -> Int {
  if repeating { 2 * cycles } else { cycles }
}

// How many fetches a chip skips in this many cycles.
internal spec fn skipped(chip: Chip, cycles: Int) -> Int {
  claim result >= 0

  if cycles <= 0 {
    0
  } else {
    skipped(chip, cycles - 1) + Int(chip.after(cycles - 1).repeats())
  }
}

// How many operations a chip runs in this many cycles, with its fetches and those that it skips.
spec fn progress(chip: Chip, cycles: Int) -> Int {
  tally = chip.after(cycles).tally
  tally.fetches
    + tally.operations
    - chip.tally.fetches
    - chip.tally.operations
    + skipped(chip, cycles)
}

// A word that repeats leaves the program just as a fetch of it would have.
internal proof fn repeat_is_a_fetch(program: Program) {
  require program.jumps_to_own_word(), not program.has_stopped()
  claim program.next().op() == :fetch and not program.next().has_stopped()
  claim program.repeated() == program.next().next()
}

proof fn cycle_follows_its_program(chip: Chip) {
  spec next = chip.next()
  spec has_run = chip.cycle() is some(:ran(_, _))

  claim next.repeating == chip.repeating
  claim next.tally.fetches + next.tally.operations
    == chip.tally.fetches + chip.tally.operations + Int(has_run)
  claim next.program
    == if chip.repeats() {
      chip.program.next().next()
    } else if has_run {
      chip.program.next()
    } else {
      chip.program
    }

  // A repeat is two of the program's steps: the jump, and the fetch that it skips.
  if chip.repeats() { repeat_is_a_fetch(chip.program) }
}

proof fn follows_its_program(chip: Chip, cycles: Int) {
  require cycles >= 0
  claim chip.after(cycles).repeating == chip.repeating
  claim 0 <= progress(chip, cycles) <= most_steps(cycles, chip.repeating)
  claim chip.after(cycles).program == chip.program.after(progress(chip, cycles))

  if cycles > 0 {
    follows_its_program(chip, cycles - 1)
    cycle_follows_its_program(chip.after(cycles - 1))
    unfold chip.program.after(progress(chip, cycles)) 2
  }
}

internal proof fn ends_as_its_program(chip: Chip, cycles: Int) {
  require cycles >= 0
  claim if chip.after(cycles).program.has_stopped() {
    chip.after(cycles).program == chip.program.after(most_steps(cycles, chip.repeating))
  }

  follows_its_program(chip, cycles)

  // Stalls leave the chip behind its program, but that doesn't show once the program has stopped.
  stays_stopped(chip.program, progress(chip, cycles), most_steps(cycles, chip.repeating))
}

internal proof fn stays_stopped(program: Program, stopped_at: Int, later: Int) {
  require 0 <= stopped_at <= later
  claim if program.after(stopped_at).has_stopped() {
    program.after(later) == program.after(stopped_at)
  }

  if stopped_at < later { stays_stopped(program, stopped_at, later - 1) }
}

spec fn is_sound(registers: Registers) -> Bool {
  registers.size >= 3
    and registers.margin <= registers.size
    and 0 <= registers.held <= registers.size
}

internal spec fn has_sound_registers(chip: Chip) -> Bool {
  is_sound(chip.data_registers) and is_sound(chip.return_registers)
}

spec fn moves_needed(registers: Registers, effect: Effect) -> Int {
  missing = effect.taken - registers.held
  max(missing, 0) + max(effect.left.size - missing - registers.size, 0)
}

// How many more cycles the next operation can stall for.
internal spec fn wait(chip: Chip) -> Int {
  opaque

  moves_needed(chip.data_registers, chip.program.data_effect())
    + moves_needed(chip.return_registers, chip.program.return_effect())
}

internal proof fn waits_less(chip: Chip) {
  require has_sound_registers(chip)
  claim 0 <= wait(chip) <= 3
  claim has_sound_registers(chip.next()) and has_sound_registers(chip.next_without_repeat())
  claim if chip.cycle() is some(:stalled(_, _)) { wait(chip.next()) == wait(chip) - 1 }
  claim if chip.cycle() is none { chip.program.has_stopped() }

  unfold chip.next()
  unfold chip.next_without_repeat()
  unfold chip.cycle()
  unfold wait(chip)
  unfold wait(chip.next())
}

proof fn keeps_going(chip: Chip, cycles: Int) {
  spec end = chip.after(cycles)

  require cycles >= 0, has_sound_registers(chip)

  claim has_sound_registers(end)
  claim end.cycle() is none or cycles <= 4 * progress(chip, cycles) + 3 - wait(end)

  if cycles > 0 {
    keeps_going(chip, cycles - 1)
    waits_less(chip.after(cycles - 1))
  }

  waits_less(end)
}
