// Lemmas that several rules share: the registers stay sound, and each stall shortens the wait.
import ../../chip { Chip, Registers }
import ../../program { Effect }

spec fn is_sound(registers: Registers) -> Bool {
  registers.size >= 3
    and registers.margin <= registers.size
    and 0 <= registers.held <= registers.size
}

pub spec fn has_sound_registers(chip: Chip) -> Bool {
  is_sound(chip.data_registers) and is_sound(chip.return_registers)
}

spec fn moves_needed(registers: Registers, effect: Effect) -> Int {
  missing = effect.taken - registers.held
  max(missing, 0) + max(effect.left.size - missing - registers.size, 0)
}

// How many more cycles the next operation can stall for.
pub spec fn wait(chip: Chip) -> Int {
  opaque

  moves_needed(chip.data_registers, chip.program.data_effect())
    + moves_needed(chip.return_registers, chip.program.return_effect())
}

pub proof fn waits_less(chip: Chip) {
  require has_sound_registers(chip)
  claim 0 <= wait(chip) <= 3
  claim has_sound_registers(chip.next()) and has_sound_registers(chip.next_without_repeat())
  claim if chip.cycle() is some(:stalled(_, _)) { wait(chip.next()) == wait(chip) - 1 }
  claim if chip.cycle() is none { chip.program.has_stopped() }

  unfold chip.next()
  unfold chip.next_without_repeat()
  unfold chip.cycle()
  unfold wait(chip)
  unfold wait(chip.next())
}
