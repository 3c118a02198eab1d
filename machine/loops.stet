// The two loops behind `run_for`. A machine is quiet while no request is waiting and no handler is
// running. cycle.stet explains the type argument, `repeating`.
part of stackcpu

// This loop looks at the lines in each cycle, and hands over to `run_quiet` as soon as it can.
fn Machine.run_with_lines<repeating>(edit self, cycles: Size) {
  proved require repeating == Int(@repeating)
  spec start = (old self).as_controller()

  claim never panics except [count, Counts.cycles]
  claim terminates
  claim @as_controller() == start.after(cycles)
  claim if succeeds { start.fault_within(cycles) is none }
  claim if fails fault { start.fault_within(cycles) == fault }

  proof if start.cycle() is none { controller.stops_at(start, 0, cycles) }
  if @is_halted { return }
  for done in 0..cycles {
    invariant not @is_halted and @as_controller() == start.after(done)
    invariant start.fault_within(done) is none

    proof if start.after(done).cycle() is none { controller.stops_at(start, done, cycles) }
    match @step_with_lines<repeating>() {
      :ran(:opcode(:halt), _) => {
        proof controller.stops_at(start, done + 1, cycles)
        break
      }
      :ran(:opcode(:exit), _) if @is_quiet() => {
        left = cycles - done - 1
        proof controller.goes_on_from(start, done + 1, left)
        proof controller.stays_quiet(start.after(done + 1), left)
        return @run_quiet<repeating>(left)
      }
      else => {}
    }
  }
}

// This is the same loop for a quiet machine, which needn't look at its lines. It's here for speed:
// with only the other, `run` took 21 to 31% more instructions, even for a design with no lines.
fn Machine.run_quiet<repeating>(edit self, cycles: Size) fails Fault {
  proved require repeating == Int(@repeating)
  spec start = (old self).as_chip()

  claim never panics except [count]
  claim terminates
  claim @as_chip() == start.after(cycles)
  claim if succeeds { start.fault_within(cycles) is none }
  claim if fails fault { start.fault_within(cycles) == fault }

  proof if start.cycle() is none { chip.stops_at(start, 0, cycles) }
  if @is_halted { return }
  for done in 0..cycles {
    invariant not @is_halted and @as_chip() == start.after(done)
    invariant start.fault_within(done) is none

    proof if start.after(done).cycle() is none { chip.stops_at(start, done, cycles) }
    if @step_quiet<repeating>() is :ran(:opcode(:halt), _) {
      proof chip.stops_at(start, done + 1, cycles)
      break
    }
  }
}
