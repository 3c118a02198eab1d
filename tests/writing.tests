// Writes to a machine's memory between its cycles.
import stackcpu { Counts, Refusal }
import ./rig { Rig, machine_for }

test "a write changes a literal that hasn't been read, but not the word that's running" {
  var rig = Rig("5 halt")
  rig.run_to(1)
  rig.machine.write(0, 0)
  rig.machine.write(1, 6)
  expect rig.machine.memory == [0, 6] and rig.machine.counts == Counts { fetches: 1 }
  rig.expect_halt(3, [6])
}

test "a write outside memory is refused, and changes nothing" {
  address = each(2, -1, 1 << 32, Int.min_value(), Int.max_value())
  var machine = machine_for("5 halt")
  expect machine.write(address, 7) fails Refusal.write_outside_memory(named) and named == address
  expect machine == machine_for("5 halt")
  expect "{Refusal.write_outside_memory(2)}" == "can't write: address 2 is outside memory"
}

test "a write after a halt changes memory, and the machine stays halted" {
  var machine = machine_for("5 halt")
  machine.run_for(100)
  machine.write(1, 6)
  expect machine.memory[1] == 6 and machine.step() is none and machine.report().results == [5]
}
