// Lemmas that several rules share: a chip goes through the same steps as its program.
import ../../chip { Chip, most_steps }
import ../../program { Program }

// How many fetches a chip skips in this many cycles.
pub spec fn skipped(chip: Chip, cycles: Int) -> Int {
  claim result >= 0

  if cycles <= 0 {
    0
  } else {
    skipped(chip, cycles - 1) + Int(chip.after(cycles - 1).repeats())
  }
}

// How many operations a chip runs in this many cycles, with its fetches and those that it skips.
pub spec fn steps_taken(chip: Chip, cycles: Int) -> Int {
  tally = chip.after(cycles).tally
  tally.fetches
    + tally.operations
    - chip.tally.fetches
    - chip.tally.operations
    + skipped(chip, cycles)
}

// A word that repeats leaves the program just as a fetch of it would have.
pub proof fn repeat_is_a_fetch(program: Program) {
  require program.jumps_to_own_word(), not program.has_stopped()
  claim program.next().op() == :fetch and not program.next().has_stopped()
  claim program.repeated() == program.next().next()
}

proof fn cycle_follows_its_program(chip: Chip) {
  spec next = chip.next()
  spec has_run = chip.cycle() is some(:ran(_, _))

  claim next.repeating == chip.repeating
  claim next.tally.fetches + next.tally.operations
    == chip.tally.fetches + chip.tally.operations + Int(has_run)
  claim next.program
    == if chip.repeats() {
      chip.program.next().next()
    } else if has_run {
      chip.program.next()
    } else {
      chip.program
    }

  // A repeat is two of the program's steps: the jump, and the fetch that it skips.
  if chip.repeats() { repeat_is_a_fetch(chip.program) }
}

pub proof fn follows_its_program(chip: Chip, cycles: Int) {
  require cycles >= 0
  claim chip.after(cycles).repeating == chip.repeating
  claim 0 <= steps_taken(chip, cycles) <= most_steps(cycles, chip.repeating)
  claim chip.after(cycles).program == chip.program.after(steps_taken(chip, cycles))

  if cycles > 0 {
    follows_its_program(chip, cycles - 1)
    cycle_follows_its_program(chip.after(cycles - 1))
    unfold chip.program.after(steps_taken(chip, cycles)) 2
  }
}

pub proof fn ends_as_its_program(chip: Chip, cycles: Int) {
  require cycles >= 0
  claim if chip.after(cycles).program.has_stopped() {
    chip.after(cycles).program == chip.program.after(most_steps(cycles, chip.repeating))
  }

  follows_its_program(chip, cycles)

  // Stalls leave the chip behind its program, but that doesn't show once the program has stopped.
  stays_stopped(chip.program, steps_taken(chip, cycles), most_steps(cycles, chip.repeating))
}

pub proof fn stays_stopped(program: Program, stopped_at: Int, later: Int) {
  require 0 <= stopped_at <= later
  claim if program.after(stopped_at).has_stopped() {
    program.after(later) == program.after(stopped_at)
  }

  if stopped_at < later { stays_stopped(program, stopped_at, later - 1) }
}

// A chip that has stopped is where its program is, after any number of steps by which that has too.
pub proof fn stops_with_its_program(chip: Chip, cycles: Int, steps: Int) {
  spec end = chip.after(cycles).program
  spec enough = most_steps(cycles, chip.repeating)

  require cycles >= 0, steps >= 0

  claim if end.has_stopped() and chip.program.after(steps).has_stopped() {
    end == chip.program.after(steps)
  }

  ends_as_its_program(chip, cycles)
  stays_stopped(chip.program, min(steps, enough), max(steps, enough))
}
