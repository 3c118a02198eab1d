// Times the processor on three kinds of work, a step at a time and with interrupts, and the
// assembler on a long source.
import stackcpu { Config, Machine, StackShape }

// Arithmetic that stays in the registers.
const xorshift = """
  1 9999999 to_return
  again:
    dup 13 shift_left bit_xor dup 17 shift_right bit_xor dup 5 shift_left bit_xor
    count_down again
  halt
  """

// Calls, with both stacks rising and falling.
const fibonacci = """
  34 call fibonacci halt
  fibonacci: dup 2 less jump_if_zero recurse exit
  recurse: decrement dup call fibonacci swap decrement call fibonacci add exit
  """

// Twenty million entries are pushed, and so spilled, and then they're added up.
const deep_sum = """
  0 19999999 to_return
  push: copy_return count_down push
  19999999 to_return
  sum: add count_down sum
  halt
  """

fn time_run(name: Str, source: Str, shape: StackShape, repeating: Bool = false) {
  words = stackcpu.assemble(source)
  config = Config { data_stack: shape, return_stack: shape, repeating }
  start = Clock.monotonic()
  report = stackcpu.run(words, 1 << 40, config)
  print_rate(name, report, Clock.monotonic() - start)
}

fn time_steps(name: Str, source: Str, repeating: Bool = false) {
  var machine = Machine(stackcpu.assemble(source), Config { repeating })
  start = Clock.monotonic()
  while machine.step() is not none {}
  print_rate(name, machine.report(), Clock.monotonic() - start)
}

// All eight lines are raised after each `gap` cycles. A line that's masked waits throughout.
fn time_interrupts(gap: Size, mask: u32) {
  assembly = stackcpu.assemble_with_labels("{fibonacci} tick: exit mask: .word {mask}")
  config = Config {
    handlers: List.filled(8, assembly.labels["tick"]),
    mask_address: assembly.labels["mask"],
  }

  var machine = Machine(assembly.words, config)
  start = Clock.monotonic()
  while not machine.is_halted {
    for line in 0..8 { machine.raise(line) }
    machine.run_for(gap)
  }

  name = "fibonacci, raised every {gap} cycles, mask 0x{mask.hex(2)}"
  print_rate(name, machine.report(), Clock.monotonic() - start)
}

fn print_rate(name: Str, report: stackcpu.Report, elapsed: Duration) {
  cycles = report.counts.cycles()
  rate = F64(cycles) / elapsed.float_seconds() / 1e6
  Console.print("{name}: {report.results} in {cycles} cycles, {rate.to_fixed(0)} million a second")
}

// Each jump skips one word from a late slot, so moving one can put others out of reach.
fn time_assembly(blocks: Size) {
  var source = ""
  for block in 0..blocks {
    source.add("{"nop ".repeat(3 + block % 3)} jump block{block} .word 0 block{block}:\n")
  }

  start = Clock.monotonic()
  words = stackcpu.assemble(source)
  Console.print("assembly: {blocks} jumps into {words.size} words in {Clock.monotonic() - start}")
}

fn main() {
  time_run("xorshift", xorshift, StackShape {})
  time_run("fibonacci", fibonacci, StackShape {})
  time_run("fibonacci, 3 registers", fibonacci, StackShape { registers: 3, margin: 0 })
  time_run("deep sum", deep_sum, StackShape { max_depth: 1 << 30 })
  time_run("deep sum, repeating", deep_sum, StackShape { max_depth: 1 << 30 }, repeating: true)
  time_steps("fibonacci, by steps", fibonacci)
  time_steps("fibonacci, by steps, repeating", fibonacci, repeating: true)
  time_interrupts(100, mask: 0xff)
  time_interrupts(1_000_000, mask: 0xff)
  time_interrupts(1_000_000, mask: 0x7f)
  time_assembly(1_000_000)
}
