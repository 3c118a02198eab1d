// What's a fault, and what its text says.
import stackcpu { Fault, Machine, Op, Problem }
import ./packing { after, results_of, word }

test "an address outside memory is a fault" {
  expect results_of([]) fails Fault {
    problem: :bad_address(0),
    op: :opcode(:fetch),
    address: 0,
    has_fetched: false,
  }

  expect results_of([word([:jump], 9)]) fails Fault {
    problem: :bad_address(9),
    op: :opcode(:fetch),
    ..,
  }

  expect results_of([word([:literal])]) fails Fault {
    problem: :bad_address(1),
    op: :opcode(:literal),
    ..,
  }

  expect after([4], [:load]) fails Fault {
    problem: :bad_address(4),
    op: :opcode(:load),
    address: 2,
    has_fetched: true,
  }

  expect after([1, 6], [:store]) fails Fault {
    problem: :bad_address(6),
    op: :opcode(:store),
    address: 4,
    has_fetched: true,
  }
}

test "a stack that underflows or overflows is a fault" {
  expect after([1], [:add]) fails Fault { problem: :underflow(:data_stack), .. }
  expect results_of([word([:call], 0)]) fails Fault { problem: :overflow(:return_stack), .. }
  expect results_of([word([:literal, :jump], 0), 1]) fails Fault {
    problem: :overflow(:data_stack),
    ..,
  }
}

test "a fault says what went wrong" {
  (op, problem, what) = each(
    (Op.add, Problem.underflow(:data_stack), "the data stack has too few entries"),
    (:exit, :underflow(:return_stack), "the return stack has too few entries"),
    (:dup, :overflow(:data_stack), "the data stack would pass its max_depth"),
    (:call, :overflow(:return_stack), "the return stack would pass its max_depth"),
    (:load, :bad_address(9), "address 9 is outside memory"),
  )

  fault = Fault { problem, op: :opcode(op), address: 2 }
  expect "{fault}" == "{op.name} can't run after word 2 was fetched: {what}"
}

test "an empty memory's fault doesn't say that a word was fetched" {
  expect results_of([]) fails Fault(fault) and "{fault}" == "fetch can't run: memory has no words"
}

test "a fault's text names the last word that was fetched, if there was one" (words: List<u32>) {
  var machine = Machine(words), fetched: u32? = none
  for _ in 0..50 {
    counter = machine.counter
    cycle = machine.step() catch fault {
      (_, rest) = "{fault}".cut_text("after word ")
      expect rest.map(text => "{text.cut(' ').0}") == fetched.map(address => "{address}")
      return
    }

    if cycle is some(:ran(:opcode(:fetch), _)) { fetched = counter }
  }
}
