// When entries are spilled and filled, and when that stalls the program.
import stackcpu { Config, Counts, Cycle, Machine, StackShape }
import ./packing { word }
import ./rig { Rig, cycles_of, data_fill, data_spill, machine_for, no_background, return_spill }

const eager = StackShape { registers: 3, margin: 1 }

test "full registers stall a push, and empty ones stall a pop" {
  words = [word([:literal, :dup, :dup, :dup, :add, :add]), 5, word([:add, :halt])]
  var machine = Machine(words, Config { data_stack: no_background })
  expect cycles_of(edit machine).filter(cycle => cycle is :stalled(_, _))
    == [:stalled(:opcode(:dup), data_spill), :stalled(:opcode(:add), data_fill)]

  report = machine.report()
  expect report.results == [20] and report.counts.stalls == 2 and report.deepest_data == 4
}

test "an operation stalls once for each entry that has to be moved" {
  source = "1 2 3 4 5 6 drop drop drop rotate halt"
  var rig = Rig(source, config: Config { data_stack: no_background })
  expect rig.next_cycles(100)
    == "fetch, literal, literal, literal, stall, literal, stall, literal, stall, literal, "
      + "fetch, drop, drop, drop, stall, stall, stall, rotate, halt"
  rig.expect_halt(19, [2, 3, 1])
  expect rig.machine.counts == Counts { fetches: 2, operations: 11, stalls: 6 }
}

test "idle cycles spill and fill ahead of need" {
  words = [word([:literal, :dup, :dup, :dup, :drop, :drop]), 5, word([:drop, :halt])]
  var machine = Machine(words, Config { data_stack: eager })
  expect cycles_of(edit machine) == [
    :ran(:opcode(:fetch), none),
    :ran(:opcode(:literal), none),
    :ran(:opcode(:dup), none),
    :ran(:opcode(:dup), data_spill),
    :ran(:opcode(:dup), data_spill),
    :ran(:opcode(:drop), none),
    :ran(:opcode(:drop), data_fill),
    :ran(:opcode(:fetch), none),
    :ran(:opcode(:drop), data_fill),
    :ran(:opcode(:halt), none),
  ]

  expect machine.counts == Counts { fetches: 2, operations: 8, background_transfers: 4 }
}

test "a waiting spill gives way to fetches and memory operations, until a push has no room" {
  words = [word([:literal; 3]), 0, 0, 0, word([:load, :literal, :store, :halt]), 1]
  var machine = Machine(words, Config { data_stack: eager })
  expect cycles_of(edit machine)[3..] == [
    :ran(:opcode(:literal), none),  // The registers are full from here on.
    :ran(:opcode(:fetch), none),
    :ran(:opcode(:load), none),
    :stalled(:opcode(:literal), data_spill),
    :ran(:opcode(:literal), none),
    :ran(:opcode(:store), none),
    :ran(:opcode(:halt), none),
  ]
}

// Runs a program with 4 data registers, and returns the cycles in which an entry was moved.
fn transfers_in(source: Str, margin: Size) -> List<Cycle> {
  config = Config { data_stack: StackShape { registers: 4, margin } }
  var machine = machine_for(source, config: config)
  cycles_of(edit machine).filter(cycle => cycle is not :ran(_, none))
}

test "a margin can spill entries that a store then has to wait for" {
  source = "7 0 8 0 nop nop store store halt"
  expect transfers_in(source, margin: 0) == []
  expect transfers_in(source, margin: 2) == [
    :ran(:opcode(:nop), data_spill),
    :ran(:opcode(:nop), data_spill),
    :stalled(:opcode(:store), data_fill),
    :stalled(:opcode(:store), data_fill),
  ]
}

test "a margin can fill a register that a literal then has to wait for" {
  source = "1 2 3 4 0 store drop 6 7 8 halt"
  expect transfers_in(source, margin: 0) == [:stalled(:opcode(:literal), data_spill)]
  expect transfers_in(source, margin: 2) == [
    :stalled(:opcode(:literal), data_spill),
    :ran(:opcode(:drop), data_fill),
    :stalled(:opcode(:literal), data_spill),
    :ran(:opcode(:halt), data_spill),
  ]
}

test "when both stacks want the idle bus, the data stack has it first" {
  // Each stack wants a spill as soon as it holds three entries.
  shape = StackShape { registers: 4, margin: 2 }
  first = word([:literal, :to_return, :literal, :to_return])
  second = word([:literal, :literal, :literal, :literal, :to_return, :halt])
  words = [first, 1, 2, second, 3, 4, 5, 6]
  var machine = Machine(words, Config { data_stack: shape, return_stack: shape })
  expect cycles_of(edit machine).last_items(2)
    == [:ran(:opcode(:to_return), data_spill), :ran(:opcode(:halt), return_spill)]
}
