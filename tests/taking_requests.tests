// When a request is taken, and what its interrupt does.
import stackcpu { Config, Fault, StackShape }
import ./rig { Rig, figures, machine_for, no_background, return_spill }

const sum_with_tick = "1 2 fetch add halt tick: 9 drop exit"

test "an interrupt takes the place of a fetch" {
  var rig = Rig(sum_with_tick, ["tick"])
  rig.raise_at(2, 0)
  rig.run_to(3)
  expect rig.machine.next_op() == :interrupt(0)
  rig.expect_halt(11, [3], [figures(1, 0, false, 1)])

  names = rig.trace.map(cycle => if cycle is :ran(op, none) { "{op}" } else { "a transfer" })
  expect names.join(", ")
    == "fetch, literal, literal, interrupt 0, fetch, literal, drop, exit, fetch, add, halt"

  report = rig.machine.report()
  expect report.counts == stackcpu.Counts { fetches: 3, operations: 8 }
  expect report.deepest_data == 3 and report.deepest_return == 1
}

test "a request that comes after the last fetch just waits" {
  var rig = Rig(sum_with_tick, ["tick"])
  rig.raise_at(4, 0)
  rig.expect_halt(6, [3], [figures(0, 0, true, 2)])
  expect rig.machine.next_op() is none
}

const fast_and_slow = "nop fetch halt fast: 10 exit slow: 20 fetch 21 exit"

test "a more urgent line interrupts a handler" {
  var rig = Rig(fast_and_slow, ["fast", "slow"])
  rig.raise_at(1, 1)
  rig.raise_at(4, 0)
  rig.expect_halt(14, [20, 10, 21], [figures(1, 0, false, 1), figures(1, 0, false, 1)])
  expect rig.interrupts() == [(3, 1), (6, 0)] and rig.machine.report().deepest_return == 2
}

test "a less urgent line waits for the exit" {
  var rig = Rig(fast_and_slow, ["fast", "slow"])
  rig.raise_at(1, 1)
  rig.raise_at(1, 0)
  rig.expect_halt(14, [10, 20, 21], [figures(1, 0, false, 1), figures(1, 0, false, 5)])
  expect rig.interrupts() == [(3, 0), (7, 1)]
}

test "a request waits until its line is enabled" {
  source = "nop fetch 1 literal mask store fetch halt tick: 7 exit mask: .word 0"
  var rig = Rig(source, ["tick"])
  rig.raise_at(0, 0)
  rig.raise_at(3, 0)
  rig.expect_halt(12, [7], [figures(1, 1, false, 6)])
  expect rig.trace[5] == :ran(:opcode(:store), none) and rig.interrupts() == [(7, 0)]
  expect rig.machine.memory[7] == 1
}

// All eight lines have the same handler, and have been raised at 0.
fn all_raised(mask: u32) -> Rig {
  var rig = Rig("halt tick: exit mask: .word {mask}", ["tick"; 8])
  for line in 0..8 { rig.raise_at(0, line) }
  rig
}

test "eight requests are taken in order of urgency" {
  var rig = all_raised(mask: 255)
  rig.expect_halt(26, [], List.filled_by(8, line => figures(1, 0, false, 3 * line)))
  expect rig.interrupts() == List.filled_by(8, line => (3 * line + 1, line))
}

test "the least urgent request is taken if the others are disabled" {
  var rig = all_raised(mask: 128)
  rig.expect_halt(5, [], List.filled(7, figures(0, 0, true, 5)) + [figures(1, 0, false, 0)])
  expect rig.interrupts() == [(1, 7)]
}

// Line 0 has been raised at 7, with three entries on the return stack.
fn three_deep(return_stack: StackShape) -> Rig {
  source = "1 to_return 2 to_return 3 to_return halt tick: exit"
  var rig = Rig(source, ["tick"], Config { return_stack })
  rig.raise_at(7, 0)
  rig
}

test "an interrupt stalls for a spill" {
  var rig = three_deep(no_background)
  rig.expect_halt(13, [], [figures(1, 0, false, 1)])
  expect rig.trace[7..9] == [:stalled(:interrupt(0), return_spill), :ran(:interrupt(0), none)]
  expect rig.machine.counts.stalls == 1
}

test "an interrupt leaves the bus to the background hardware" {
  var rig = three_deep(StackShape { registers: 4, margin: 1 })
  rig.expect_halt(12, [], [figures(1, 0, false, 0)])
  expect rig.trace[7] == :ran(:interrupt(0), return_spill) and rig.machine.counts.stalls == 0
}

test "an interrupt that overflows is a fault, and its request is still waiting" {
  before = three_deep(StackShape { registers: 3, margin: 0, max_depth: 3 }).machine
  expected = Fault { problem: :overflow(:return_stack), op: :interrupt(0), address: 0 }
  var machine = copy before
  expect machine.step() fails fault and fault == expected
  expect machine.run_for(10) fails again and again == expected
  expect machine == before and machine.report().lines == [figures(0, 0, true, 0)]
  expect machine.next_op() == :interrupt(0)
  expect "{expected}"
    == "interrupt 0 can't run after word 0 was fetched: the return stack would pass its max_depth"
}

test "the program goes on if the line of an interrupt that faulted is then disabled" {
  config = Config { return_stack: StackShape { max_depth: 0 } }
  var rig = Rig("5 fetch halt tick: exit mask: .word 1", ["tick"], config)
  rig.raise_at(1, 0)
  expect rig.run_to(100) fails Fault { problem: :overflow(:return_stack), op: :interrupt(0), .. }
  expect rig.machine.counts.cycles() == 2

  mask_address = rig.machine.memory.size - 1
  rig.machine.write(mask_address, 0)
  rig.expect_halt(4, [5], [figures(0, 0, true, 3)])
}

test "an interrupt that faults before any fetch doesn't say that a word was fetched" {
  config = Config { return_stack: StackShape { max_depth: 1 } }
  var machine = machine_for(fast_and_slow, ["fast", "slow"], config)
  machine.raise(1)
  expect machine.step() == :ran(:interrupt(1), none)
  machine.raise(0)
  expect machine.step() fails fault
    and not fault.has_fetched
    and "{fault}"
      == "interrupt 0 can't run before the first fetch: the return stack would pass its max_depth"
}

test "a stall decides nothing, so a more urgent request or a new mask can overtake it" {
  source = "1 to_return 2 to_return 3 to_return halt fast: exit slow: exit mask: .word 3"
  var rig = Rig(source, ["fast", "slow"], Config { return_stack: no_background })
  rig.raise_at(7, 1)
  rig.run_to(8)
  expect rig.trace[7] == :stalled(:interrupt(1), return_spill)

  rig.machine.raise(0)
  expect rig.machine.next_op() == :interrupt(0)
  rig.machine.write(rig.machine.memory.size - 1, 0)
  expect rig.machine.next_op() == :opcode(:fetch)
  rig.expect_halt(10, [], [figures(0, 0, true, 2), figures(0, 0, true, 3)])
}

test "an interrupt can take the place of a fetch that faulted" {
  var machine = machine_for("jump end tick: halt end:", ["tick"])
  expect machine.run_for(10) fails Fault { problem: :bad_address(2), .. }
  machine.raise(0)
  machine.run_for(10)
  expect machine.is_halted and machine.report().lines == [figures(1, 0, false, 0)]
}

test "a controller adds up the bytes that it receives" {
  source = """
    idle:    literal done load jump_if_zero idle
             literal sum load halt
    receive: literal port load literal sum load add literal sum store exit
    port: .word 0
    sum:  .word 0
    done: .word 0
    """

  labels = stackcpu.assemble_with_labels(source, max_words: 100).labels
  expect ["idle", "receive", "port", "sum", "done"].map(name => labels[name]) == [0, 4, 9, 10, 11]

  var rig = Rig(source, ["receive"])
  for (cycles, byte) in [(50, u32(3)), (100, 4), (150, 5)] {
    rig.raise_at(cycles, 0)
    rig.machine.write(labels["port"], byte)
  }

  rig.run_to(200)
  rig.machine.write(labels["done"], 1)
  rig.expect_halt(209, [12], [figures(3, 0, false, 3)])
  expect rig.interrupts() == [(53, 0), (104, 0), (151, 0)]
}
