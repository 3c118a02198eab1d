// What the tests of a running machine share.
import random
import stackcpu { Config, Cycle, Fault, LineReport, Machine, StackShape, Transfer }

// With no margin, the background hardware is off, so every move is a stall.
pub const no_background = StackShape { registers: 3, margin: 0 }

pub const data_spill = Transfer { stack: :data_stack, move: :spill }
pub const data_fill = Transfer { stack: :data_stack, move: :fill }
pub const return_spill = Transfer { stack: :return_stack, move: :spill }

// One line's part of a report.
pub fn figures(taken: Int, missed: Int, is_waiting: Bool, longest_wait: Int) -> LineReport {
  LineReport { taken, missed, is_waiting, longest_wait }
}

// If it may overflow, one shape in four is shallow enough that it soon does.
pub fn any_shape(edit rng: random.Rng, may_overflow: Bool = true) -> StackShape {
  registers = [3, 3, 4, 4, 5, 8, 63, 64][rng.below(8)]
  max_depth = if may_overflow and rng.below(4) == 0 { rng.below(40) } else { 1000 }
  StackShape { registers, margin: rng.below(registers / 2 + 1), max_depth }
}

// `handlers` has the label of each line's handler. The label `mask`, if there is one, is the mask.
pub fn machine_for(source: Str, handlers: [Str] = [], config: Config = Config {}) -> Machine {
  assembly = stackcpu.assemble_with_labels(source, max_words: 100)
  with_lines = Config {
    ..config,
    handlers: handlers.map(name => assembly.labels[name]),
    mask_address: assembly.labels.get("mask"),
  }

  Machine(assembly.words, with_lines)
}

// Steps through this many cycles, or up to a halt or a fault, and shows each one to `watch`.
// `run_for` has to meet the same fault, and leave a copy of the machine just the same.
pub fn run_both_ways(edit machine: Machine, cycles: Size, watch: fn(Machine, Cycle)) fails Fault {
  var unwatched = copy machine, unwatched_fault: Fault? = none
  unwatched.run_for(cycles) catch fault { unwatched_fault = fault }
  for _ in 0..cycles {
    cycle = machine.step() catch fault {
      expect unwatched_fault == fault and unwatched == machine
      fail fault
    }

    watch(machine, cycle else break)
  }

  expect unwatched_fault is none and unwatched == machine
}

// Runs a short program to its halt, and returns its cycles.
pub fn cycles_of(edit machine: Machine) -> List<Cycle> {
  var cycles = List<Cycle>()
  run_both_ways(edit machine, 1000, (_, cycle) => cycles.push(cycle))
  expect machine.is_halted
  cycles
}

// A machine that's always run both ways, and the cycles that it has been through.
pub data Rig { machine: Machine, trace: List<Cycle> = [] }

pub fn Rig.new(source: Str, handlers: [Str] = [], config: Config = Config {}) -> Rig {
  Rig { machine: machine_for(source, handlers, config) }
}

// Runs until there have been this many cycles in all, or the machine halts.
pub fn Rig.run_to(edit self, cycles: Size) {
  run_both_ways(edit @machine, cycles - @trace.size, (_, cycle) => @trace.push(cycle))
  expect @machine.counts.cycles() == @trace.size
}

// Runs up to this many more cycles, and returns their names.
pub fn Rig.next_cycles(edit self, cycles: Size) -> Text {
  start = @trace.size
  @run_to(start + cycles)
  @trace[start..].map(cycle => if cycle is :ran(op, _) { "{op}" } else { "stall" }).join(", ")
}

pub fn Rig.raise_at(edit self, cycles: Size, line: Int) {
  @run_to(cycles)
  @machine.raise(line)
}

// Runs to the halt, which has to come after this many cycles in all.
pub fn Rig.expect_halt(edit self, cycles: Int, results: [u32], lines: [LineReport] = []) {
  @run_to(1000)
  report = @machine.report()
  expect @machine.is_halted and @trace.size == cycles
  expect report.results == results and report.lines == lines
}

// Returns each interrupt that ran, as its cycle counting from 1, and its line.
pub fn Rig.interrupts(self) -> List<(Int, Int)> {
  var found = List<(Int, Int)>()
  for i, cycle in @trace {
    if cycle is :ran(:interrupt(line), _) { found.push((i + 1, line)) }
  }

  found
}
