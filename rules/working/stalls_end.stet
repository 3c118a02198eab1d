// The proof of the rule in rules/stalls_end.stet.
part of stalls_end

proof fn halts_in_time(chip: Chip, cycles: Int) {
  require cycles >= 0, has_sound_registers(chip)
  claim if chip.program.after(cycles / 4).is_halted { chip.after(cycles).program.is_halted }

  keeps_going(chip, cycles)
  follows_its_program(chip, cycles)
  ends_as_its_program(chip, cycles)
  stays_stopped(chip.program, cycles / 4, most_steps(cycles, chip.repeating))
  if cycles / 4 <= steps_taken(chip, cycles) {
    stays_stopped(chip.program, cycles / 4, steps_taken(chip, cycles))
  }
}

proof fn keeps_going(chip: Chip, cycles: Int) {
  spec end = chip.after(cycles)

  require cycles >= 0, has_sound_registers(chip)

  claim has_sound_registers(end)
  claim end.cycle() is none or cycles <= 4 * steps_taken(chip, cycles) + 3 - wait(end)

  if cycles > 0 {
    keeps_going(chip, cycles - 1)
    waits_less(chip.after(cycles - 1))
  }

  waits_less(end)
}
