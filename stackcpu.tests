// The public calls. tests/ has the rest, by behavior.
import ./tests/packing { word }
import ./tests/rig { no_background }

test "the defaults are those in README.md" {
  shape = StackShape { registers: 8, margin: 2, max_depth: 1024 }
  expect Config {} == Config { data_stack: shape, return_stack: shape }
}

test "README.md's example" {
  words = assemble("1 2 3 4 5 add add add add halt", max_words: 100)
  (registers, margin, cycles, stalls) = each((4, 0, 14, 2), (4, 2, 13, 1), (8, 2, 12, 0))
  report = run(words, 1000, Config { data_stack: StackShape { registers, margin } })
  expect report.results == [15] and report.deepest_data == 5
  expect report.counts.cycles() == cycles and report.counts.stalls == stalls
}

test "an operation's text is its name, or names the interrupt's line" {
  expect "{Operation.opcode(:jump_if_zero)}" == "jump_if_zero"
  expect "{Operation.interrupt(7)}" == "interrupt 7"
}

test "running out of cycles names the limit" {
  error = OutOfCycles { max_cycles: 5 }
  expect "{error}" == "the program didn't halt within max_cycles, which is 5"
}

test "a program has to halt within its cycles" {
  words = [word([:nop, :halt])]
  expect run(words, 3).counts.cycles() == 3
  expect run(words, 2) fails OutOfCycles { max_cycles: 2 }
  expect run(words, 0) fails OutOfCycles { max_cycles: 0 }
}

test "a machine can be paused after any cycle, even in a stall" {
  words = [word([:literal, :dup, :dup, :dup, :add, :add]), 5, word([:add, :halt])]
  config = Config { data_stack: no_background }
  var machine = Machine(words, config)
  machine.run_for(each(0..14))
  machine.run_for(100)
  expect machine.report() == run(words, 100, config)
}

test "a machine that has halted has no next operation" {
  words = [u32(0x1580_0000)]  // This is `halt`, and then `add`.
  var machine = Machine(words), told: List<Operation?> = [machine.next_op()]
  for _ in 0..3 {
    _ = machine.step()
    told.push(machine.next_op())
  }

  expect told == [:opcode(:fetch), :opcode(:halt), none, none]

  var unwatched = Machine(words)
  unwatched.run_for(10)
  expect unwatched.next_op() is none
}

test "after a fault, the next operation is still the one that faulted" {
  var machine = Machine(assemble("add halt", max_words: 100))
  _ = machine.step()
  expect machine.step() fails Fault { problem: :underflow(:data_stack), op: :opcode(:add), .. }
  expect not machine.is_halted and machine.next_op() == :opcode(:add)
}
