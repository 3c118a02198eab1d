// Which `exit` ends a handler.
import stackcpu { Config }
import ./rig { Rig, figures, no_background, return_spill }

test "a subroutine's exit doesn't end the handler" {
  var rig = Rig("nop fetch halt tick: call sub 2 exit sub: 1 exit", ["tick"])
  rig.raise_at(1, 0)
  rig.raise_at(3, 0)
  rig.expect_halt(22, [1, 2, 1, 2], [figures(2, 0, false, 8)])
  expect rig.interrupts() == [(3, 0), (12, 0)]
}

test "one exit ends every handler that it leaves the return stack shallow enough for" {
  source = "nop fetch halt fast: from_return drop exit slow: 20 exit"
  var rig = Rig(source, ["fast", "slow"])
  rig.raise_at(2, 1)
  rig.raise_at(3, 0)
  rig.raise_at(4, 1)
  rig.expect_halt(14, [20], [figures(1, 0, false, 0), figures(2, 0, false, 4)])
  expect rig.interrupts() == [(3, 1), (4, 0), (9, 1)]
}

test "a handler that drops its return address and jumps away hasn't ended" {
  source = "nop fetch back: halt tick: from_return drop jump back"
  var rig = Rig(source, ["tick"])
  rig.raise_at(1, 0)
  rig.raise_at(3, 0)
  rig.expect_halt(9, [], [figures(1, 0, true, 6)])
}

test "a handler whose return address is off R isn't ended by a more urgent one's exit" {
  source = """
          7 fetch nop fetch halt
    tick: exit
    slow: from_return swap literal saved store
          fetch literal saved load swap to_return exit
    saved: .word 0
    """

  var rig = Rig(source, ["tick", "slow"])
  rig.raise_at(2, 1)
  rig.raise_at(8, 0)
  rig.raise_at(8, 1)
  rig.expect_halt(33, [7], [figures(1, 0, false, 0), figures(2, 0, false, 9)])
  expect rig.interrupts() == [(3, 1), (9, 0), (18, 1)]
}

test "a handler whose return address is off R isn't ended by its subroutine's exit" {
  source = """
            7 fetch nop fetch halt
    tick:   from_return literal saved store call helper
            literal saved load to_return exit
    helper: exit
    saved:  .word 0
    """

  var rig = Rig(source, ["tick"])
  rig.raise_at(2, 0)
  rig.raise_at(3, 0)
  rig.expect_halt(32, [7], [figures(2, 0, false, 12)])
  expect rig.interrupts() == [(3, 0), (16, 0)]
}

test "a handler can be owed two exits at once" {
  source = """
           nop fetch halt
    tick:  from_return call outer 2 swap to_return exit
    outer: from_return call inner fetch to_return exit
    inner: exit
    """

  var rig = Rig(source, ["tick"])
  rig.raise_at(1, 0)
  rig.raise_at(3, 0)
  rig.expect_halt(40, [2, 2], [figures(2, 0, false, 17)])
  expect rig.interrupts() == [(3, 0), (21, 0)]
}

test "a handler that returns to another task ends there" {
  source = """
    first:  jump first
    second: jump second
    tick:   from_return literal other load to_return literal other store exit
    other:  .word second
    """

  var rig = Rig(source, ["tick"])
  rig.raise_at(2, 0)
  rig.raise_at(3, 0)
  rig.run_to(12)
  expect rig.machine.counter == 1
  rig.run_to(22)
  expect rig.machine.counter == 0 and rig.machine.report().lines == [figures(2, 0, false, 9)]
  expect rig.interrupts() == [(3, 0), (13, 0)]
}

// Line 0's handler, `tick`, has been raised at 1, and again at 3, just after its interrupt.
fn raised_twice(source: Str) -> Rig {
  var rig = Rig(source, ["tick"])
  rig.raise_at(1, 0)
  rig.raise_at(3, 0)
  rig
}

const restart = "nop fetch back: call sub fetch halt sub: exit tick: from_return drop"

test "a handler that jumps away isn't ended by the exit of the program's subroutine" {
  var rig = raised_twice("{restart} jump back")
  rig.expect_halt(14, [], [figures(1, 0, true, 11)])
  expect rig.interrupts() == [(3, 0)]
}

test "a handler ends if it restarts the program by an exit" {
  var rig = raised_twice("{restart} literal back to_return exit")
  rig.expect_halt(23, [], [figures(2, 0, false, 6)])
  expect rig.interrupts() == [(3, 0), (10, 0)]
}

test "a far jump ends a handler whose return address is off R" {
  var rig = raised_twice("nop fetch halt tick: from_return literal far to_return exit far: halt")
  rig.run_to(8)
  expect rig.trace[7] == :ran(:opcode(:exit), none) and rig.machine.next_op() == :interrupt(0)
}

test "a far jump pays an exit that's owed, so the subroutine's return ends the handler" {
  source = """
          nop fetch halt
    tick: from_return call sub halt
    sub:  from_return literal far to_return exit
    far:  to_return exit
    """

  var rig = raised_twice(source)
  rig.run_to(15)
  expect rig.trace[13] == :ran(:opcode(:exit), none) and rig.interrupts() == [(3, 0), (15, 0)]
}

test "a call that never returns stays owed, if the return address was off R" {
  off = "nop fetch halt tick: from_return call away away: from_return drop to_return exit"
  var rig = raised_twice(off)
  rig.expect_halt(13, [], [figures(1, 0, true, 10)])

  rig = raised_twice("nop fetch halt tick: call away away: from_return drop exit")
  rig.expect_halt(18, [], [figures(2, 0, false, 6)])
}

test "one exit can end one handler and pay another" {
  source = "nop fetch halt fast: exit slow: from_return fetch to_return exit"
  var rig = Rig(source, ["fast", "slow"])
  rig.raise_at(2, 1)
  rig.raise_at(5, 0)
  rig.raise_at(6, 0)
  rig.raise_at(6, 1)
  rig.expect_halt(22, [], [figures(2, 0, false, 2), figures(2, 0, false, 8)])
  expect rig.interrupts() == [(3, 1), (6, 0), (9, 0), (15, 1)]
}

test "a call or an interrupt that stalls first is still owed just one exit" {
  // `slow` empties R, and then fills its registers with all but the return address.
  source = """
          1 to_return 2 to_return 3 to_return halt
    fast: exit
    slow: from_return from_return from_return from_return to_return to_return
          to_return call fast to_return exit
    """

  (inner, stalled) = each(("call fast", stackcpu.Operation.opcode(:call)), ("fetch", :interrupt(0)))

  config = Config { return_stack: no_background }
  var rig = Rig(source.replace("call fast", inner), ["fast", "slow"], config)
  rig.raise_at(7, 1)
  rig.raise_at(9, 1)
  rig.run_to(19)
  if stalled is :interrupt(line) { rig.machine.raise(line) }
  rig.run_to(26)
  expect rig.trace[19] == :stalled(stalled, return_spill)
  expect rig.trace[25] == :ran(:opcode(:exit), none) and rig.machine.next_op() == :interrupt(1)
}
