// Raises lines between cycles. The tests that name a case are the ticket's.
import stackcpu { Config, Fault, Machine, Refusal, StackShape }
import ./rig { Rig, figures, machine_for, no_background, return_spill }

const sum_with_tick = "1 2 fetch add halt tick: 9 drop exit"

test "case 1: an interrupt takes the place of a fetch" {
  var rig = Rig(sum_with_tick, ["tick"])
  rig.raise_at(2, 0)
  rig.run_to(3)
  expect rig.machine.next_op() == :interrupt(0)
  rig.expect_halt(11, [3], [figures(1, 0, false, 1)])

  names = rig.trace.map(cycle => if cycle is :ran(op, none) { "{op}" } else { "a transfer" })
  expect names.join(", ")
    == "fetch, literal, literal, interrupt 0, fetch, literal, drop, exit, fetch, add, halt"

  report = rig.machine.report()
  expect report.counts == stackcpu.Counts { fetches: 3, operations: 8 }
  expect report.deepest_data == 3 and report.deepest_return == 1
}

test "case 1: a request that comes after the last fetch just waits" {
  var rig = Rig(sum_with_tick, ["tick"])
  rig.raise_at(4, 0)
  rig.expect_halt(6, [3], [figures(0, 0, true, 2)])
  expect rig.machine.next_op() is none
}

const fast_and_slow = "nop fetch halt fast: 10 exit slow: 20 fetch 21 exit"

test "case 2: a more urgent line interrupts a handler" {
  var rig = Rig(fast_and_slow, ["fast", "slow"])
  rig.raise_at(1, 1)
  rig.raise_at(4, 0)
  rig.expect_halt(14, [20, 10, 21], [figures(1, 0, false, 1), figures(1, 0, false, 1)])
  expect rig.interrupts() == [(3, 1), (6, 0)] and rig.machine.report().deepest_return == 2
}

test "case 2: a less urgent line waits for the exit" {
  var rig = Rig(fast_and_slow, ["fast", "slow"])
  rig.raise_at(1, 1)
  rig.raise_at(1, 0)
  rig.expect_halt(14, [10, 20, 21], [figures(1, 0, false, 1), figures(1, 0, false, 5)])
  expect rig.interrupts() == [(3, 0), (7, 1)]
}

test "case 3: a request waits until its line is enabled" {
  source = "nop fetch 1 literal mask store fetch halt tick: 7 exit mask: .word 0"
  var rig = Rig(source, ["tick"])
  rig.raise_at(0, 0)
  rig.raise_at(3, 0)
  rig.expect_halt(12, [7], [figures(1, 1, false, 6)])
  expect rig.trace[5] == :ran(:opcode(:store), none) and rig.interrupts() == [(7, 0)]
  expect rig.machine.memory[7] == 1
}

test "case 4: a subroutine's exit doesn't end the handler" {
  var rig = Rig("nop fetch halt tick: call sub 2 exit sub: 1 exit", ["tick"])
  rig.raise_at(1, 0)
  rig.raise_at(3, 0)
  rig.expect_halt(22, [1, 2, 1, 2], [figures(2, 0, false, 8)])
  expect rig.interrupts() == [(3, 0), (12, 0)]
}

// Line 0 has been raised at 7, with three entries on the return stack.
fn three_deep(return_stack: StackShape) -> Rig {
  source = "1 to_return 2 to_return 3 to_return halt tick: exit"
  var rig = Rig(source, ["tick"], Config { return_stack })
  rig.raise_at(7, 0)
  rig
}

test "case 5: an interrupt stalls for a spill" {
  var rig = three_deep(no_background)
  rig.expect_halt(13, [], [figures(1, 0, false, 1)])
  expect rig.trace[7..9] == [:stalled(:interrupt(0), return_spill), :ran(:interrupt(0), none)]
  expect rig.machine.counts.stalls == 1
}

test "case 5: an interrupt leaves the bus to the background hardware" {
  var rig = three_deep(StackShape { registers: 4, margin: 1 })
  rig.expect_halt(12, [], [figures(1, 0, false, 0)])
  expect rig.trace[7] == :ran(:interrupt(0), return_spill) and rig.machine.counts.stalls == 0
}

test "case 5: an interrupt that overflows is a fault, and its request is still waiting" {
  before = three_deep(StackShape { registers: 3, margin: 0, max_depth: 3 }).machine
  expected = Fault { problem: :overflow(:return_stack), op: :interrupt(0), address: 0 }
  var machine = copy before
  expect machine.step() fails fault and fault == expected
  expect machine.run_for(10) fails again and again == expected
  expect machine == before and machine.report().lines == [figures(0, 0, true, 0)]
  expect machine.next_op() == :interrupt(0)
  expect "{expected}"
    == "interrupt 0 can't run after word 0 was fetched: the return stack would pass its max_depth"
}

test "an interrupt that faults before any fetch doesn't say that a word was fetched" {
  config = Config { return_stack: StackShape { max_depth: 1 } }
  var machine = machine_for(fast_and_slow, ["fast", "slow"], config)
  machine.raise(1)
  expect machine.step() == :ran(:interrupt(1), none)
  machine.raise(0)
  expect machine.step() fails fault
    and not fault.has_fetched
    and "{fault}"
      == "interrupt 0 can't run before the first fetch: the return stack would pass its max_depth"
}

test "a stall decides nothing, so a more urgent request or a new mask can overtake it" {
  source = "1 to_return 2 to_return 3 to_return halt fast: exit slow: exit mask: .word 3"
  var rig = Rig(source, ["fast", "slow"], Config { return_stack: no_background })
  rig.raise_at(7, 1)
  rig.run_to(8)
  expect rig.trace[7] == :stalled(:interrupt(1), return_spill)

  rig.machine.raise(0)
  expect rig.machine.next_op() == :interrupt(0)
  rig.machine.write(rig.machine.memory.size - 1, 0)
  expect rig.machine.next_op() == :opcode(:fetch)
  rig.expect_halt(10, [], [figures(0, 0, true, 2), figures(0, 0, true, 3)])
}

test "one exit ends every handler that it leaves the return stack shallow enough for" {
  source = "nop fetch halt fast: from_return drop exit slow: 20 exit"
  var rig = Rig(source, ["fast", "slow"])
  rig.raise_at(2, 1)
  rig.raise_at(3, 0)
  rig.raise_at(4, 1)
  rig.expect_halt(14, [20], [figures(1, 0, false, 0), figures(2, 0, false, 4)])
  expect rig.interrupts() == [(3, 1), (4, 0), (9, 1)]
}

test "a handler that drops its return address and jumps away hasn't ended" {
  source = "nop fetch back: halt tick: from_return drop jump back"
  var rig = Rig(source, ["tick"])
  rig.raise_at(1, 0)
  rig.raise_at(3, 0)
  rig.expect_halt(9, [], [figures(1, 0, true, 6)])
}

test "a handler whose return address is off R isn't ended by a more urgent one's exit" {
  source = """
          7 fetch nop fetch halt
    tick: exit
    slow: from_return swap literal saved store
          fetch literal saved load swap to_return exit
    saved: .word 0
    """

  var rig = Rig(source, ["tick", "slow"])
  rig.raise_at(2, 1)
  rig.raise_at(8, 0)
  rig.raise_at(8, 1)
  rig.expect_halt(33, [7], [figures(1, 0, false, 0), figures(2, 0, false, 9)])
  expect rig.interrupts() == [(3, 1), (9, 0), (18, 1)]
}

test "a handler whose return address is off R isn't ended by its subroutine's exit" {
  source = """
            7 fetch nop fetch halt
    tick:   from_return literal saved store call helper
            literal saved load to_return exit
    helper: exit
    saved:  .word 0
    """

  var rig = Rig(source, ["tick"])
  rig.raise_at(2, 0)
  rig.raise_at(3, 0)
  rig.expect_halt(32, [7], [figures(2, 0, false, 12)])
  expect rig.interrupts() == [(3, 0), (16, 0)]
}

test "a handler can be owed two exits at once" {
  source = """
           nop fetch halt
    tick:  from_return call outer 2 swap to_return exit
    outer: from_return call inner fetch to_return exit
    inner: exit
    """

  var rig = Rig(source, ["tick"])
  rig.raise_at(1, 0)
  rig.raise_at(3, 0)
  rig.expect_halt(40, [2, 2], [figures(2, 0, false, 17)])
  expect rig.interrupts() == [(3, 0), (21, 0)]
}

test "a handler that returns to another task ends there" {
  source = """
    first:  jump first
    second: jump second
    tick:   from_return literal other load to_return literal other store exit
    other:  .word second
    """

  var rig = Rig(source, ["tick"])
  rig.raise_at(2, 0)
  rig.raise_at(3, 0)
  rig.run_to(12)
  expect rig.machine.counter == 1
  rig.run_to(22)
  expect rig.machine.counter == 0 and rig.machine.report().lines == [figures(2, 0, false, 9)]
  expect rig.interrupts() == [(3, 0), (13, 0)]
}

// Line 0's handler, `tick`, has been raised at 1, and again at 3, just after its interrupt.
fn raised_twice(source: Str) -> Rig {
  var rig = Rig(source, ["tick"])
  rig.raise_at(1, 0)
  rig.raise_at(3, 0)
  rig
}

const restart = "nop fetch back: call sub fetch halt sub: exit tick: from_return drop"

test "a handler that jumps away isn't ended by the exit of the program's subroutine" {
  var rig = raised_twice("{restart} jump back")
  rig.expect_halt(14, [], [figures(1, 0, true, 11)])
  expect rig.interrupts() == [(3, 0)]
}

test "a handler ends if it restarts the program by an exit" {
  var rig = raised_twice("{restart} literal back to_return exit")
  rig.expect_halt(23, [], [figures(2, 0, false, 6)])
  expect rig.interrupts() == [(3, 0), (10, 0)]
}

test "a far jump ends a handler whose return address is off R" {
  var rig = raised_twice("nop fetch halt tick: from_return literal far to_return exit far: halt")
  rig.run_to(8)
  expect rig.trace[7] == :ran(:opcode(:exit), none) and rig.machine.next_op() == :interrupt(0)
}

test "a far jump pays an exit that's owed, so the subroutine's return ends the handler" {
  source = """
          nop fetch halt
    tick: from_return call sub halt
    sub:  from_return literal far to_return exit
    far:  to_return exit
    """

  var rig = raised_twice(source)
  rig.run_to(15)
  expect rig.trace[13] == :ran(:opcode(:exit), none) and rig.interrupts() == [(3, 0), (15, 0)]
}

test "a call that never returns stays owed, if the return address was off R" {
  off = "nop fetch halt tick: from_return call away away: from_return drop to_return exit"
  var rig = raised_twice(off)
  rig.expect_halt(13, [], [figures(1, 0, true, 10)])

  rig = raised_twice("nop fetch halt tick: call away away: from_return drop exit")
  rig.expect_halt(18, [], [figures(2, 0, false, 6)])
}

test "one exit can end one handler and pay another" {
  source = "nop fetch halt fast: exit slow: from_return fetch to_return exit"
  var rig = Rig(source, ["fast", "slow"])
  rig.raise_at(2, 1)
  rig.raise_at(5, 0)
  rig.raise_at(6, 0)
  rig.raise_at(6, 1)
  rig.expect_halt(22, [], [figures(2, 0, false, 2), figures(2, 0, false, 8)])
  expect rig.interrupts() == [(3, 1), (6, 0), (9, 0), (15, 1)]
}

test "a call or an interrupt that stalls first is still owed just one exit" {
  // `slow` empties R, and then fills its registers with all but the return address.
  source = """
          1 to_return 2 to_return 3 to_return halt
    fast: exit
    slow: from_return from_return from_return from_return to_return to_return
          to_return call fast to_return exit
    """

  (inner, stalled) = each(("call fast", stackcpu.Operation.opcode(:call)), ("fetch", :interrupt(0)))

  config = Config { return_stack: no_background }
  var rig = Rig(source.replace("call fast", inner), ["fast", "slow"], config)
  rig.raise_at(7, 1)
  rig.raise_at(9, 1)
  rig.run_to(19)
  if stalled is :interrupt(line) { rig.machine.raise(line) }
  rig.run_to(26)
  expect rig.trace[19] == :stalled(stalled, return_spill)
  expect rig.trace[25] == :ran(:opcode(:exit), none) and rig.machine.next_op() == :interrupt(1)
}

test "an interrupt can take the place of a fetch that faulted" {
  var machine = machine_for("jump end tick: halt end:", ["tick"])
  expect machine.run_for(10) fails Fault { problem: :bad_address(2), .. }
  machine.raise(0)
  machine.run_for(10)
  expect machine.is_halted and machine.report().lines == [figures(1, 0, false, 0)]
}

test "case 7: a controller adds up the bytes that it receives" {
  source = """
    idle:    literal done load jump_if_zero idle
             literal sum load halt
    receive: literal port load literal sum load add literal sum store exit
    port: .word 0
    sum:  .word 0
    done: .word 0
    """

  labels = stackcpu.assemble_with_labels(source, max_words: 100).labels
  expect ["idle", "receive", "port", "sum", "done"].map(name => labels[name]) == [0, 4, 9, 10, 11]

  var rig = Rig(source, ["receive"])
  for (cycles, byte) in [(50, u32(3)), (100, 4), (150, 5)] {
    rig.raise_at(cycles, 0)
    rig.machine.write(labels["port"], byte)
  }

  rig.run_to(200)
  rig.machine.write(labels["done"], 1)
  rig.expect_halt(209, [12], [figures(3, 0, false, 3)])
  expect rig.interrupts() == [(53, 0), (104, 0), (151, 0)]
}

fn five_and_halt(config: Config) -> Machine {
  Machine(stackcpu.assemble("5 halt", max_words: 2), config)
}

test "case 6: a line that's missing, or whose handler or mask is outside memory, is refused" {
  (config, line, expected) = each(
    (Config {}, 0, Refusal.no_such_line(0)),
    (Config { handlers: [0, 2] }, 1, Refusal.handler_outside_memory(2)),
    (Config { handlers: [0], mask_address: 2 }, 0, Refusal.mask_outside_memory(2)),
    (Config { handlers: [0, 2] }, 2, Refusal.no_such_line(2)),
    (Config { handlers: [0, 2] }, -1, Refusal.no_such_line(-1)),
    (Config { handlers: [3], mask_address: 2 }, 0, Refusal.handler_outside_memory(3)),
  )

  var machine = five_and_halt(config)
  expect machine.raise(line) fails refusal and refusal == expected
  expect machine == five_and_halt(config)
}

test "case 6: another line's bad handler doesn't stop a raise" {
  var machine = five_and_halt(Config { handlers: [0, 2] })
  machine.raise(0)
  expect machine.report().lines == [figures(0, 0, true, 0), figures(0, 0, false, 0)]
}

test "a refusal says what's wrong" {
  (refusal, text) = each(
    (Refusal.no_such_line(8), "line 8: the design doesn't have it"),
    (:handler_outside_memory(2), "the line: its handler's address, 2, is outside memory"),
    (:mask_outside_memory(3), "the line: the mask's address, 3, is outside memory"),
  )

  expect "{refusal}" == "can't raise {text}"
}

test "a second raise is missed, and the first goes on waiting, even after a halt" {
  var machine = five_and_halt(Config { handlers: [0, 0] })
  machine.run_for(1)
  machine.raise(0)
  machine.run_for(1)
  machine.raise(0)
  expect machine.report().lines[0] == figures(0, 1, true, 1)

  machine.run_for(100)
  for line in [0, 1] { machine.raise(line) }
  machine.run_for(100)
  expect machine.step() is none and machine.counts.cycles() == 3
  expect machine.report().lines == [figures(0, 2, true, 2), figures(0, 0, true, 0)]
}

test "a whole run in one call raises no lines, so their addresses don't matter" {
  words = stackcpu.assemble("5 halt", max_words: 2)
  plain = stackcpu.run(words, 100)
  expect plain.lines == []
  expect stackcpu.run(words, 100, Config { handlers: [0, 9], mask_address: 9 })
    == stackcpu.Report { ..plain, lines: [figures(0, 0, false, 0), figures(0, 0, false, 0)] }
}

test "a design has at most 8 lines" {
  expect stackcpu.Handlers.of(List.filled(8, u32(0))) is not none
  expect stackcpu.Handlers.of(List.filled(9, u32(0))) is none
}
