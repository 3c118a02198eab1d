// Which request is taken, what its interrupt does, and what the lines are told of calls and exits.
part of stackcpu

// Whether no request is waiting and no handler is running. Only a raise can end that.
fn Machine.is_quiet(self) -> Bool {
  claim result == @as_controller().is_quiet()

  @lines.all(line => not line.is_waiting() and not line.has_running_handler())
}

// Returns the line of the most urgent request that's due, if the next cycle would be a fetch.
inline fn Machine.line_to_take(self) -> LineNumber? {
  proved require not @is_halted
  claim result == @as_controller().line_to_take()

  if @queued_op() != :fetch { return none }
  for number, line in @lines {
    invariant every earlier in 0..number {
      not @lines[earlier].has_running_handler() and not @as_controller().is_due(earlier)
    }

    if line.has_running_handler() { break }
    if line.is_waiting() and @is_enabled(u8(number)) { return u8(number) }
  }

  none
}

fn Machine.is_enabled(self, line: LineNumber) -> Bool {
  proved require line < @lines.size and @lines[line].is_waiting()
  claim result == @as_controller().is_enabled(line)

  mask = @mask_address else return true
  (@memory[mask] >> line) & 1 == 1
}

// Runs a cycle that calls a line's handler, or stalls for room to do so.
fn Machine.interrupt(edit self, line: LineNumber) -> Cycle {
  proved require not @is_halted and line == @as_controller().line_to_take()
  spec before = (old self).as_controller()
  claim if fails fault { before.fault() == fault and identical(self, old self) }
  claim if succeeds { before.cycle() == result and not @is_halted }
  claim if succeeds { @as_chip() == before.next().chip }
  claim if succeeds { @as_controller() == before.next() }

  operation = Operation.interrupt(line)
  if @return_stack.obstacle(0, 1) is some(obstacle) {
    return @stall(operation, @cure(obstacle, :return_stack, operation))
  }

  @note_call(@return_stack.depth)
  @lines[line].begin_handler(@counts.cycles(), @return_stack.depth)
  @return_stack.push(@counter)
  @end_word(@lines[line].handler)
  count(edit @counts.operations)
  :ran(operation, @use_idle_bus())
}

// Tells each line of a `call` or an interrupt that found the return stack this deep.
inline fn Machine.note_call(edit self, depth: Size) {
  spec before = (old self).as_controller().lines
  claim @as_controller().lines == before.map(line => line.after_call(depth))
  claim identical(self, Machine { ..old self, lines: @lines })

  for number in 0..@lines.size {
    invariant @lines.size == before.size and every i in 0..@lines.size {
      @lines[i].as_plain() == if i < number { before[i].after_call(depth) } else { before[i] }
    }

    @lines[number].note_call(depth)
  }
}

// Tells each line of an `exit`, which may end its handler.
inline fn Machine.note_exit(edit self) {
  spec before = (old self).as_controller().lines
  claim @as_controller().lines == before.map(line => line.after_exit(@return_stack.depth))
  claim identical(self, Machine { ..old self, lines: @lines })

  for number in 0..@lines.size {
    invariant @lines.size == before.size and every i in 0..@lines.size {
      @lines[i].as_plain()
        == if i < number { before[i].after_exit(@return_stack.depth) } else { before[i] }
    }

    @lines[number].note_exit(@return_stack.depth)
  }
}
