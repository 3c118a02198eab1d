// Spills and fills: those that an operation stalls for, and those that use an idle bus.
part of stackcpu

// Returns the transfer that op has to wait for, if there is one. The data stack goes first.
inline fn Machine.forced_transfer(self, op: Op) -> Transfer? {
  proved require op == @queued_op() and not @is_halted
  claim if succeeds { result == @as_chip().forced_transfer() }
  claim if fails fault {
    @as_chip().forced_transfer() is none and @as_program().fault() == fault
  }

  if @data_stack.obstacle(op.data_in, op.data_out) is some(obstacle) {
    return @cure(obstacle, :data_stack, :opcode(op))
  }

  @cure(try @return_stack.obstacle(op.return_in, op.return_out), :return_stack, :opcode(op))
}

inline fn Machine.cure(self, obstacle: stack.Obstacle, name: StackName, op: Operation) -> Transfer {
  match obstacle {
    :registers_full => Transfer { stack: name, move: :spill }
    :registers_empty => Transfer { stack: name, move: :fill }
    :overflow => fail @fault(:overflow(name), op)
    :underflow => fail @fault(:underflow(name), op)
  }
}

inline fn Machine.stall(edit self, operation: Operation, transfer: Transfer) -> Cycle {
  proved require @can_make(transfer)

  @make(transfer)
  count(edit @counts.stalls)
  :stalled(operation, transfer)
}

inline fn Machine.use_idle_bus(edit self) -> Transfer? {
  transfer = try @background_transfer()
  @make(transfer)
  count(edit @counts.background_transfers)
  transfer
}

// Returns what the background hardware would do with an idle bus. The data stack goes first.
inline fn Machine.background_transfer(self) -> Transfer? {
  claim result == @as_chip().background_transfer()

  if @data_stack.wanted_move() is some(move) { return Transfer { stack: :data_stack, move } }
  Transfer { stack: :return_stack, move: try @return_stack.wanted_move() }
}

inline fn Machine.make(edit self, transfer: Transfer) {
  proved require @can_make(transfer)
  claim @as_chip() == (old self).as_chip().after_transfer(transfer)

  match transfer.stack {
    :data_stack => @data_stack.make(transfer.move)
    :return_stack => @return_stack.make(transfer.move)
  }
}
