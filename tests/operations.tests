// What each operation does.
import stackcpu { Counts, Fault, Machine }
import ./packing { after, results_of, word }
import ./rig { cycles_of }

const minus_one: u32 = 0xffff_ffff

test "the stack operations" {
  expect after([1, 2], [:dup]) == [1, 2, 2]
  expect after([1, 2], [:drop]) == [1]
  expect after([1, 2], [:swap]) == [2, 1]
  expect after([1, 2], [:over]) == [1, 2, 1]
  expect after([1, 2, 3], [:rotate]) == [2, 3, 1]
  expect after([1, 2], [:to_return, :nop]) == [1]
  expect after([1, 2], [:to_return, :copy_return, :swap, :from_return]) == [2, 1, 2]
}

test "arithmetic wraps, less is signed, and a shift uses five bits of its count" {
  expect after([minus_one], [:increment]) == [0] and after([0], [:decrement]) == [minus_one]
  expect after([5], [:invert]) == [0xffff_fffa]
  expect after([minus_one, 3], [:add]) == [2] and after([2, 3], [:subtract]) == [minus_one]
  expect after([0x1_0001, 0x3_0000], [:multiply]) == [0x3_0000]
  expect after([12, 10], [:bit_and]) == [8] and after([12, 10], [:bit_or]) == [14]
  expect after([12, 10], [:bit_xor]) == [6]
  expect after([3, 31], [:shift_left]) == [0x8000_0000] and after([3, 33], [:shift_left]) == [6]
  expect after([minus_one, 28], [:shift_right]) == [15] and after([7, 32], [:shift_right]) == [7]
  expect after([4, 4], [:equal]) == [1] and after([4, 5], [:equal]) == [0]
  expect after([minus_one, 0], [:less]) == [1] and after([0, minus_one], [:less]) == [0]
  expect after([4, 4], [:less]) == [0]
}

test "a store can be loaded, and doesn't change the word that's running" {
  expect results_of([word([:literal, :literal, :store, :literal, :load, :halt]), 77, 0, 0]) == [77]
}

test "six operations share one fetch, and empty slots and spare bits cost nothing" {
  var machine = Machine([word([:nop; 6], 0b11), word([:nop]), word([:halt])])
  _ = cycles_of(edit machine)
  expect machine.counts == Counts { fetches: 3, operations: 8 }
  expect machine.step() is none and machine.counts.cycles() == 11
}

test "a call comes back to the word after its literals" {
  expect results_of([word([:literal, :call], 3), 21, word([:halt]), word([:dup, :add, :exit])])
    == [42]
}

test "jump_if_zero never runs its address as operations" {
  flag = each(u32(0), 9)
  words = [word([:literal, :jump_if_zero], 4), flag, word([:literal, :halt]), 1]
  expect results_of(words + [word([:literal, :halt]), 2]) == if flag == 0 { [2] } else { [1] }
}

test "count_down runs a loop once more than its count, and then drops it" {
  words = [word([:literal, :to_return]), 3, word([:copy_return, :count_down], 2)]
  expect results_of(words + [word([:halt])]) == [3, 2, 1, 0]
  expect results_of(words + [word([:exit])]) fails Fault { problem: :underflow(:return_stack), .. }
}

test "a short jump at the end of a page lands in the next one" {
  var words = List.filled(8, word([:halt]))
  words[0] = word([:jump], 3)
  words[3] = word([:nop, :nop, :nop, :nop, :nop, :jump], 0b10)
  var machine = Machine(words)
  _ = cycles_of(edit machine)
  expect machine.counter == 0b110 + 1  // It's just past the word that halted.
}
