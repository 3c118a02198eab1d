// The proof of the rule in rules/repeating_only_saves_fetches.stet.
part of repeating_only_saves_fetches

// The same chip with repeating off, and so with more fetches behind it.
spec fn with_fetches(chip: Chip, more: Int) -> Chip {
  Chip {
    ..chip,
    repeating: false,
    tally: Tally { ..chip.tally, fetches: chip.tally.fetches + more },
  }
}

proof fn halts_alike(fetching: Chip, repeating: Chip, cycles: Int) {
  spec saved = skipped(repeating, cycles)

  require fetching == with_fetches(repeating, 0), has_sound_registers(repeating), cycles >= 0

  claim if fetching.after(cycles).program.is_halted {
    fetching.after(cycles) == with_fetches(repeating.after(cycles), saved)
  }

  runs_ahead(repeating, cycles)
  if fetching.after(cycles).program.is_halted { chip.stops_at(fetching, cycles, cycles + saved) }
}

// A chip is ahead of one that doesn't repeat by just the fetches that it has skipped.
proof fn runs_ahead(chip: Chip, cycles: Int) {
  spec saved = skipped(chip, cycles)

  require cycles >= 0, has_sound_registers(chip)

  claim has_sound_registers(chip.after(cycles))
  claim with_fetches(chip, 0).after(cycles + saved) == with_fetches(chip.after(cycles), saved)

  if cycles > 0 {
    runs_ahead(chip, cycles - 1)
    waits_less(chip.after(cycles - 1))
    cycle_is_the_same(chip.after(cycles - 1), skipped(chip, cycles - 1))
    if chip.after(cycles - 1).repeats() { fetch_catches_up(chip.after(cycles - 1), saved - 1) }
    unfold with_fetches(chip, 0).after(cycles + saved) 2
  }
}

proof fn cycle_is_the_same(chip: Chip, saved: Int) {
  spec fetching = with_fetches(chip, saved)

  claim fetching.next() == with_fetches(chip.next_without_repeat(), saved)
}

// The fetch that was skipped wouldn't have stalled, or left the bus idle.
proof fn fetch_catches_up(chip: Chip, saved: Int) {
  spec fetching = with_fetches(chip.next_without_repeat(), saved)

  require chip.repeats(), has_sound_registers(chip)

  claim fetching.next() == with_fetches(chip.next(), saved + 1)

  waits_less(chip)
  unfold chip.next()
  repeat_is_a_fetch(chip.program)
  unfold fetching.cycle()
  unfold fetching.next_without_repeat()
}
