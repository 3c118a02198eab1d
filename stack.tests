test "the oldest entry is spilled first, and comes back last" {
  var stack = Stack(StackShape { registers: 3, margin: 0 })
  for value in [u32(10), 20, 30] { stack.push(value) }
  expect stack.obstacle(0, 1) == :registers_full
  stack.make(:spill)
  stack.push(40)
  expect stack.spilled == [10] and stack.entries() == [10, 20, 30, 40]

  expect [stack.pop(), stack.pop(), stack.pop()] == [40, 30, 20]
  expect stack.obstacle(1, 0) == :registers_empty
  stack.make(:fill)
  expect stack.pop() == 10 and stack.deepest == 4
}

test "an obstacle that no move can cure is told apart from one that a move can" {
  var stack = Stack(StackShape { registers: 3, margin: 0, max_depth: 3 })
  expect stack.obstacle(1, 0) == :underflow
  for value in [u32(1), 2, 3] { stack.push(value) }
  expect stack.obstacle(0, 1) == :overflow
  expect stack.obstacle(3, 3) is none
}

test "entries survive many trips around the ring" {
  var stack = Stack(StackShape { registers: each(3, 8, 63, 64), margin: 0 })
  for value in 0..1000 {
    if stack.obstacle(0, 1) == :registers_full { stack.make(:spill) }
    stack.push(u32(value))
  }

  for value in reverse 0..1000 {
    if stack.obstacle(1, 0) == :registers_empty { stack.make(:fill) }
    expect stack.pop() == value
  }
}

test "the background hardware keeps a margin at each end of the registers" {
  var stack = Stack(StackShape { registers: 6, margin: 2 })
  expect stack.wanted_move() is none  // There's nothing to fill it from.
  for value in 0..4 { stack.push(u32(value)) }
  expect stack.wanted_move() is none
  stack.push(4)
  expect stack.wanted_move() == :spill
  stack.make(:spill)
  for _ in 0..2 { _ = stack.pop() }
  expect stack.wanted_move() is none
  _ = stack.pop()
  expect stack.wanted_move() == :fill
}

type Step = push(u32) | pop | spill | fill

test "it pops what a list does, whenever entries are moved" (steps: List<Step>) {
  registers = each(3, 4, 64)
  var stack = Stack(StackShape { registers, margin: 0, max_depth: steps.size })
  var list = List<u32>(), deepest = 0
  for step in steps {
    match step {
      :push(value) => if stack.held() < registers {
        stack.push(value)
        list.push(value)
      }
      :pop => if stack.held() > 0 { expect stack.pop() == list.pop() }
      :spill => if stack.held() > 0 { stack.make(:spill) }
      :fill => if stack.held() < min(registers, stack.depth) { stack.make(:fill) }
    }

    deepest = max(deepest, list.size)
    expect stack.entries() == list and stack.deepest == deepest
  }
}
