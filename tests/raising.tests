// Which raises are refused, and which are missed.
import stackcpu { Config, Machine, Refusal }
import ./rig { figures }

fn five_and_halt(config: Config) -> Machine {
  Machine(stackcpu.assemble("5 halt", max_words: 2), config)
}

test "a line that's missing, or whose handler or mask is outside memory, is refused" {
  (config, line, expected) = each(
    (Config {}, 0, Refusal.no_such_line(0)),
    (Config { handlers: [0, 2] }, 1, Refusal.handler_outside_memory(2)),
    (Config { handlers: [0], mask_address: 2 }, 0, Refusal.mask_outside_memory(2)),
    (Config { handlers: [0, 2] }, 2, Refusal.no_such_line(2)),
    (Config { handlers: [0, 2] }, -1, Refusal.no_such_line(-1)),
    (Config { handlers: [3], mask_address: 2 }, 0, Refusal.handler_outside_memory(3)),
  )

  var machine = five_and_halt(config)
  expect machine.raise(line) fails refusal and refusal == expected
  expect machine == five_and_halt(config)
}

test "another line's bad handler doesn't stop a raise" {
  var machine = five_and_halt(Config { handlers: [0, 2] })
  machine.raise(0)
  expect machine.report().lines == [figures(0, 0, true, 0), figures(0, 0, false, 0)]
}

test "a refusal says what's wrong" {
  (refusal, text) = each(
    (Refusal.no_such_line(8), "line 8: the design doesn't have it"),
    (:handler_outside_memory(2), "the line: its handler's address, 2, is outside memory"),
    (:mask_outside_memory(3), "the line: the mask's address, 3, is outside memory"),
  )

  expect "{refusal}" == "can't raise {text}"
}

test "a second raise is missed, and the first goes on waiting, even after a halt" {
  var machine = five_and_halt(Config { handlers: [0, 0] })
  machine.run_for(1)
  machine.raise(0)
  machine.run_for(1)
  machine.raise(0)
  expect machine.report().lines[0] == figures(0, 1, true, 1)

  machine.run_for(100)
  for line in [0, 1] { machine.raise(line) }
  machine.run_for(100)
  expect machine.step() is none and machine.counts.cycles() == 3
  expect machine.report().lines == [figures(0, 2, true, 2), figures(0, 0, true, 0)]
}

test "a whole run in one call raises no lines, so their addresses don't matter" {
  words = stackcpu.assemble("5 halt", max_words: 2)
  plain = stackcpu.run(words, 100)
  expect plain.lines == []
  expect stackcpu.run(words, 100, Config { handlers: [0, 9], mask_address: 9 })
    == stackcpu.Report { ..plain, lines: [figures(0, 0, false, 0), figures(0, 0, false, 0)] }
}

test "a design has at most 8 lines" {
  expect stackcpu.Handlers.of(List.filled(8, u32(0))) is not none
  expect stackcpu.Handlers.of(List.filled(9, u32(0))) is none
}
