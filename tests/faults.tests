// What's a fault, and what its text says.
import stackcpu { Config, Fault, Machine, Op, Problem, StackShape }
import ./packing { after, results_of, word }
import ./rig { Rig, data_spill, no_background }

test "an address outside memory is a fault" {
  expect results_of([]) fails Fault {
    problem: :bad_address(0),
    op: :opcode(:fetch),
    address: 0,
    has_fetched: false,
  }

  expect results_of([word([:jump], 9)]) fails Fault {
    problem: :bad_address(9),
    op: :opcode(:fetch),
    ..,
  }

  expect results_of([word([:literal])]) fails Fault {
    problem: :bad_address(1),
    op: :opcode(:literal),
    ..,
  }

  expect after([4], [:load]) fails Fault {
    problem: :bad_address(4),
    op: :opcode(:load),
    address: 2,
    has_fetched: true,
  }

  expect after([1, 6], [:store]) fails Fault {
    problem: :bad_address(6),
    op: :opcode(:store),
    address: 4,
    has_fetched: true,
  }
}

test "a stack that underflows or overflows is a fault" {
  expect after([1], [:add]) fails Fault { problem: :underflow(:data_stack), .. }
  expect results_of([word([:call], 0)]) fails Fault { problem: :overflow(:return_stack), .. }
  expect results_of([word([:literal, :jump], 0), 1]) fails Fault {
    problem: :overflow(:data_stack),
    ..,
  }
}

test "a stall for the data stack is counted, though the return stack then faults" {
  var rig = Rig("1 2 3 from_return", config: Config { data_stack: no_background })
  expect rig.run_to(100) fails Fault { problem: :underflow(:return_stack), .. }
  expect rig.trace.last() == :stalled(:opcode(:from_return), data_spill)
  expect rig.machine.counts.cycles() == 5 and rig.machine.counts.stalls == 1
}

test "if both stacks have a problem, the fault names the data stack, with no stall first" {
  config = Config { data_stack: StackShape { ..no_background, max_depth: 3 } }
  var rig = Rig("1 2 3 from_return", config: config)
  expect rig.run_to(100) fails Fault { problem: :overflow(:data_stack), .. }
  expect rig.machine.counts.cycles() == 4 and rig.machine.counts.stalls == 0
}

test "a fault says what went wrong" {
  (op, problem, what) = each(
    (Op.add, Problem.underflow(:data_stack), "the data stack has too few entries"),
    (:exit, :underflow(:return_stack), "the return stack has too few entries"),
    (:dup, :overflow(:data_stack), "the data stack would pass its max_depth"),
    (:call, :overflow(:return_stack), "the return stack would pass its max_depth"),
    (:load, :bad_address(9), "address 9 is outside memory"),
  )

  fault = Fault { problem, op: :opcode(op), address: 2 }
  expect "{fault}" == "{op.name} can't run after word 2 was fetched: {what}"
}

test "an empty memory's fault doesn't say that a word was fetched" {
  expect results_of([]) fails Fault(fault) and "{fault}" == "fetch can't run: memory has no words"
}

test "a fault's text names the last word that was fetched, if there was one" (words: List<u32>) {
  var machine = Machine(words), fetched: u32? = none
  for _ in 0..50 {
    counter = machine.counter
    cycle = machine.step() catch fault {
      (_, rest) = "{fault}".cut_text("after word ")
      expect rest.map(text => "{text.cut(' ').0}") == fetched.map(address => "{address}")
      return
    }

    if cycle is some(:ran(:opcode(:fetch), _)) { fetched = counter }
  }
}
