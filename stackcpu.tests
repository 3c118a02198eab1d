// Packs a word by hand. If it has a jump, `address` goes in the bits below that.
fn word(ops: [Op], address: u32 = 0) -> u32 {
  var bits = address
  for slot, op in ops { bits |= u32(Int(op) << (27 - 5 * slot)) }
  bits
}

fn cycles_of(edit machine: Machine) -> List<Cycle> {
  var cycles = List<Cycle>()
  while machine.step() is some(cycle) { cycles.push(cycle) }
  cycles
}

fn results_of(words: [u32]) -> List<u32> { run(words, 100_000).results }

// Pushes the inputs, runs the operations, and returns the data stack.
fn after(inputs: [u32], ops: [Op]) -> List<u32> {
  results_of(inputs.flat_map(input => [word([:literal]), input]) + [word(ops), word([:halt])])
}

const minus_one: u32 = 0xffff_ffff

test "the stack operations" {
  expect after([1, 2], [:dup]) == [1, 2, 2]
  expect after([1, 2], [:drop]) == [1]
  expect after([1, 2], [:swap]) == [2, 1]
  expect after([1, 2], [:over]) == [1, 2, 1]
  expect after([1, 2, 3], [:rotate]) == [2, 3, 1]
  expect after([1, 2], [:to_return, :nop]) == [1]
  expect after([1, 2], [:to_return, :copy_return, :swap, :from_return]) == [2, 1, 2]
}

test "arithmetic wraps, less is signed, and a shift uses five bits of its count" {
  expect after([minus_one], [:increment]) == [0] and after([0], [:decrement]) == [minus_one]
  expect after([5], [:invert]) == [0xffff_fffa]
  expect after([minus_one, 3], [:add]) == [2] and after([2, 3], [:subtract]) == [minus_one]
  expect after([0x1_0001, 0x3_0000], [:multiply]) == [0x3_0000]
  expect after([12, 10], [:bit_and]) == [8] and after([12, 10], [:bit_or]) == [14]
  expect after([12, 10], [:bit_xor]) == [6]
  expect after([3, 31], [:shift_left]) == [0x8000_0000] and after([3, 33], [:shift_left]) == [6]
  expect after([minus_one, 28], [:shift_right]) == [15] and after([7, 32], [:shift_right]) == [7]
  expect after([4, 4], [:equal]) == [1] and after([4, 5], [:equal]) == [0]
  expect after([minus_one, 0], [:less]) == [1] and after([0, minus_one], [:less]) == [0]
  expect after([4, 4], [:less]) == [0]
}

test "a store can be loaded, and doesn't change the word that's running" {
  expect results_of([word([:literal, :literal, :store, :literal, :load, :halt]), 77, 0, 0]) == [77]
}

test "six operations share one fetch, and empty slots and spare bits cost nothing" {
  var machine = Machine([word([:nop; 6], 0b11), word([:nop]), word([:halt])])
  _ = cycles_of(edit machine)
  expect machine.counts == Counts { fetches: 3, operations: 8 }
  expect machine.step() is none and machine.counts.cycles() == 11
}

test "a call comes back to the word after its literals" {
  expect results_of([word([:literal, :call], 3), 21, word([:halt]), word([:dup, :add, :exit])])
    == [42]
}

test "jump_if_zero never runs its address as operations" {
  flag = each(u32(0), 9)
  words = [word([:literal, :jump_if_zero], 4), flag, word([:literal, :halt]), 1]
  expect results_of(words + [word([:literal, :halt]), 2]) == if flag == 0 { [2] } else { [1] }
}

test "count_down runs a loop once more than its count, and then drops it" {
  words = [word([:literal, :to_return]), 3, word([:copy_return, :count_down], 2)]
  expect results_of(words + [word([:halt])]) == [3, 2, 1, 0]
  expect results_of(words + [word([:exit])]) fails Fault { problem: :underflow(:return_stack), .. }
}

test "a short jump at the end of a page lands in the next one" {
  var words = List.filled(8, word([:halt]))
  words[0] = word([:jump], 3)
  words[3] = word([:nop, :nop, :nop, :nop, :nop, :jump], 0b10)
  var machine = Machine(words)
  _ = cycles_of(edit machine)
  expect machine.word_address == 0b110
}

test "the defaults are those in README.md" {
  shape = StackShape { registers: 8, margin: 2, max_depth: 1024 }
  expect Config {} == Config { data_stack: shape, return_stack: shape }
}

test "README.md's example" {
  words = assemble("1 2 3 4 5 add add add add halt", max_words: 100)
  report = run(words, 1000, Config { data_stack: StackShape { registers: 4 } })
  expect report.results == [15] and report.deepest_data == 5
  expect report.counts.cycles() == 13 and report.counts.stalls == 1
}

const no_background = StackShape { registers: 3, margin: 0 }
const eager = StackShape { registers: 3, margin: 1 }
const data_spill = Transfer { stack: :data_stack, move: :spill }
const data_fill = Transfer { stack: :data_stack, move: :fill }

test "full registers stall a push, and empty ones stall a pop" {
  words = [word([:literal, :dup, :dup, :dup, :add, :add]), 5, word([:add, :halt])]
  var machine = Machine(words, Config { data_stack: no_background })
  expect cycles_of(edit machine).filter(cycle => cycle is :stalled(_, _))
    == [:stalled(:opcode(:dup), data_spill), :stalled(:opcode(:add), data_fill)]

  report = machine.report()
  expect report.results == [20] and report.counts.stalls == 2 and report.deepest_data == 4
}

test "idle cycles spill and fill ahead of need" {
  words = [word([:literal, :dup, :dup, :dup, :drop, :drop]), 5, word([:drop, :halt])]
  var machine = Machine(words, Config { data_stack: eager })
  expect cycles_of(edit machine) == [
    :ran(:opcode(:fetch), none),
    :ran(:opcode(:literal), none),
    :ran(:opcode(:dup), none),
    :ran(:opcode(:dup), data_spill),
    :ran(:opcode(:dup), data_spill),
    :ran(:opcode(:drop), none),
    :ran(:opcode(:drop), data_fill),
    :ran(:opcode(:fetch), none),
    :ran(:opcode(:drop), data_fill),
    :ran(:opcode(:halt), none),
  ]

  expect machine.counts == Counts { fetches: 2, operations: 8, background_transfers: 4 }
}

test "a waiting spill gives way to fetches and memory operations, until a push has no room" {
  words = [word([:literal; 3]), 0, 0, 0, word([:load, :literal, :store, :halt]), 1]
  var machine = Machine(words, Config { data_stack: eager })
  expect cycles_of(edit machine)[3..] == [
    :ran(:opcode(:literal), none),  // The registers are full from here on.
    :ran(:opcode(:fetch), none),
    :ran(:opcode(:load), none),
    :stalled(:opcode(:literal), data_spill),
    :ran(:opcode(:literal), none),
    :ran(:opcode(:store), none),
    :ran(:opcode(:halt), none),
  ]
}

// Runs a program with 4 data registers, and returns the cycles in which an entry was moved.
fn transfers_in(source: Str, margin: Size) -> List<Cycle> {
  config = Config { data_stack: StackShape { registers: 4, margin } }
  var machine = Machine(assemble(source, max_words: 100), config)
  cycles_of(edit machine).filter(cycle => cycle is not :ran(_, none))
}

test "a margin can spill entries that a store then has to wait for" {
  source = "7 0 8 0 nop nop store store halt"
  expect transfers_in(source, margin: 0) == []
  expect transfers_in(source, margin: 2) == [
    :ran(:opcode(:nop), data_spill),
    :ran(:opcode(:nop), data_spill),
    :stalled(:opcode(:store), data_fill),
    :stalled(:opcode(:store), data_fill),
  ]
}

test "a margin can fill a register that a literal then has to wait for" {
  source = "1 2 3 4 0 store drop 6 7 8 halt"
  expect transfers_in(source, margin: 0) == [:stalled(:opcode(:literal), data_spill)]
  expect transfers_in(source, margin: 2) == [
    :stalled(:opcode(:literal), data_spill),
    :ran(:opcode(:drop), data_fill),
    :stalled(:opcode(:literal), data_spill),
    :ran(:opcode(:halt), data_spill),
  ]
}

test "when both stacks want the idle bus, the data stack has it first" {
  // Each stack wants a spill as soon as it holds three entries.
  shape = StackShape { registers: 4, margin: 2 }
  first = word([:literal, :to_return, :literal, :to_return])
  second = word([:literal, :literal, :literal, :literal, :to_return, :halt])
  words = [first, 1, 2, second, 3, 4, 5, 6]
  var machine = Machine(words, Config { data_stack: shape, return_stack: shape })
  expect cycles_of(edit machine).last_items(2) == [
    :ran(:opcode(:to_return), data_spill),
    :ran(:opcode(:halt), Transfer { stack: :return_stack, move: :spill }),
  ]
}

test "an address outside memory is a fault" {
  expect results_of([]) fails Fault {
    problem: :bad_address(0),
    op: :opcode(:fetch),
    address: 0,
    has_fetched: false,
  }

  expect results_of([word([:jump], 9)]) fails Fault {
    problem: :bad_address(9),
    op: :opcode(:fetch),
    ..,
  }

  expect results_of([word([:literal])]) fails Fault {
    problem: :bad_address(1),
    op: :opcode(:literal),
    ..,
  }

  expect after([4], [:load]) fails Fault {
    problem: :bad_address(4),
    op: :opcode(:load),
    address: 2,
    has_fetched: true,
  }

  expect after([1, 6], [:store]) fails Fault {
    problem: :bad_address(6),
    op: :opcode(:store),
    address: 4,
    has_fetched: true,
  }
}

test "a stack that underflows or overflows is a fault" {
  expect after([1], [:add]) fails Fault { problem: :underflow(:data_stack), .. }
  expect results_of([word([:call], 0)]) fails Fault { problem: :overflow(:return_stack), .. }
  expect results_of([word([:literal, :jump], 0), 1]) fails Fault {
    problem: :overflow(:data_stack),
    ..,
  }
}

test "a fault says what went wrong" {
  (op, problem, what) = each(
    (Op.add, Problem.underflow(:data_stack), "the data stack has too few entries"),
    (:exit, :underflow(:return_stack), "the return stack has too few entries"),
    (:dup, :overflow(:data_stack), "the data stack would pass its max_depth"),
    (:call, :overflow(:return_stack), "the return stack would pass its max_depth"),
    (:load, :bad_address(9), "address 9 is outside memory"),
  )

  fault = Fault { problem, op: :opcode(op), address: 2 }
  expect "{fault}" == "{op.name} can't run after word 2 was fetched: {what}"
}

test "an operation's text is its name, or names the interrupt's line" {
  expect "{Operation.opcode(:jump_if_zero)}" == "jump_if_zero"
  expect "{Operation.interrupt(7)}" == "interrupt 7"
}

test "running out of cycles names the limit" {
  error = OutOfCycles { max_cycles: 5 }
  expect "{error}" == "the program didn't halt within max_cycles, which is 5"
}

test "an empty memory's fault doesn't say that a word was fetched" {
  expect results_of([]) fails Fault(fault) and "{fault}" == "fetch can't run: memory has no words"
}

test "a fault's text names the last word that was fetched, if there was one" (words: List<u32>) {
  var machine = Machine(words), fetched: u32? = none
  for _ in 0..50 {
    counter = machine.counter
    cycle = machine.step() catch fault {
      (_, rest) = "{fault}".cut_text("after word ")
      expect rest.map(text => "{text.cut(' ').0}") == fetched.map(address => "{address}")
      return
    }

    if cycle is some(:ran(:opcode(:fetch), _)) { fetched = counter }
  }
}

test "a program has to halt within its cycles" {
  words = [word([:nop, :halt])]
  expect run(words, 3).counts.cycles() == 3
  expect run(words, 2) fails OutOfCycles { max_cycles: 2 }
  expect run(words, 0) fails OutOfCycles { max_cycles: 0 }
}

test "a machine can be paused after any cycle, even in a stall" {
  words = [word([:literal, :dup, :dup, :dup, :add, :add]), 5, word([:add, :halt])]
  config = Config { data_stack: no_background }
  var machine = Machine(words, config)
  machine.run_for(each(0..14))
  machine.run_for(100)
  expect machine.report() == run(words, 100, config)
}

test "a machine that has halted has no next operation" {
  words = [u32(0x1580_0000)]  // This is `halt`, and then `add`.
  var machine = Machine(words), told: List<Operation?> = [machine.next_op()]
  for _ in 0..3 {
    _ = machine.step()
    told.push(machine.next_op())
  }

  expect told == [:opcode(:fetch), :opcode(:halt), none, none]

  var unwatched = Machine(words)
  unwatched.run_for(10)
  expect unwatched.next_op() is none
}

test "after a fault, the next operation is still the one that faulted" {
  var machine = Machine(assemble("add halt", max_words: 100))
  _ = machine.step()
  expect machine.step() fails Fault { problem: :underflow(:data_stack), op: :opcode(:add), .. }
  expect not machine.is_halted and machine.next_op() == :opcode(:add)
}
