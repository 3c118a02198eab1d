// Repeating saves fetches, and changes nothing else about a whole run.
import ./chip { Chip, Tally }
import ./proved { has_sound_registers, repeat_is_a_fetch, skipped, waits_less }
import ./stackcpu { Config, run }

pub proof fn repeating_only_saves_fetches(words: List<u32>, max_cycles: Size, config: Config) {
  spec off = Config { ..config, repeating: false }
  spec on = Config { ..config, repeating: true }

  require words.size <= u32.max_value()

  claim if run(words, max_cycles, off) returns plain {
    run(words, max_cycles, on) returns report
      and report.results == plain.results
      and report.counts.operations == plain.counts.operations
      and report.counts.stalls == plain.counts.stalls
      and report.counts.background_transfers == plain.counts.background_transfers
      and report.deepest_data == plain.deepest_data
      and report.deepest_return == plain.deepest_return
      and report.counts.fetches <= plain.counts.fetches
  }

  (fetching, repeating) = (Chip.start(words, off), Chip.start(words, on))
  runs_ahead(repeating, max_cycles)
  if fetching.after(max_cycles).program.is_halted {
    chip.stops_at(fetching, max_cycles, max_cycles + skipped(repeating, max_cycles))
  }
}

// The same chip with repeating off, and so with more fetches behind it.
spec fn with_fetches(chip: Chip, more: Int) -> Chip {
  Chip {
    ..chip,
    repeating: false,
    tally: Tally { ..chip.tally, fetches: chip.tally.fetches + more },
  }
}

// A chip is ahead of one that doesn't repeat by just the fetches that it has skipped.
proof fn runs_ahead(chip: Chip, cycles: Int) {
  spec saved = skipped(chip, cycles)

  require cycles >= 0, has_sound_registers(chip)

  claim has_sound_registers(chip.after(cycles))
  claim with_fetches(chip, 0).after(cycles + saved) == with_fetches(chip.after(cycles), saved)

  if cycles > 0 {
    runs_ahead(chip, cycles - 1)
    waits_less(chip.after(cycles - 1))
    cycle_is_the_same(chip.after(cycles - 1), skipped(chip, cycles - 1))
    if chip.after(cycles - 1).repeats() { fetch_catches_up(chip.after(cycles - 1), saved - 1) }
    unfold with_fetches(chip, 0).after(cycles + saved) 2
  }
}

proof fn cycle_is_the_same(chip: Chip, saved: Int) {
  spec fetching = with_fetches(chip, saved)

  claim fetching.next() == with_fetches(chip.next_without_repeat(), saved)
}

// The fetch that was skipped wouldn't have stalled, or left the bus idle.
proof fn fetch_catches_up(chip: Chip, saved: Int) {
  spec fetching = with_fetches(chip.next_without_repeat(), saved)

  require chip.repeats(), has_sound_registers(chip)

  claim fetching.next() == with_fetches(chip.next(), saved + 1)

  waits_less(chip)
  unfold chip.next()
  repeat_is_a_fetch(chip.program)
  unfold fetching.cycle()
  unfold fetching.next_without_repeat()
}
