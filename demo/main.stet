// A program that uses the package. It watches the bus through a short run, and then compares a few
// designs of the processor on a longer one.
import stackcpu { Config, Cycle, Machine, StackShape, Transfer }

const sum_of_five = "1 2 3 4 5 add add add add halt"

const fibonacci = """
  20 call fibonacci
  halt

  fibonacci:                       ; n -- the nth Fibonacci number
    dup 2 less jump_if_zero recurse
    exit
  recurse:
    decrement dup call fibonacci
    swap decrement call fibonacci
    add exit
  """

fn design(registers: stackcpu.RegisterCount, margin: Size) -> Config {
  shape = StackShape { registers, margin }
  Config { data_stack: shape, return_stack: shape }
}

fn transfer_text(transfer: Transfer) -> Text { "{transfer.move} {transfer.stack}" }

fn cycle_text(cycle: Cycle) -> Text {
  (work, bus): (Text, Text) = match cycle {
    :stalled(op, transfer) => ("({op} stalls)", "{transfer_text(transfer)}, forced")
    :ran(op, some(transfer)) => ("{op}", "{transfer_text(transfer)}, in the background")
    :ran(:opcode(op), none) if op.kind == :memory => ("{op}", "{op}")
    :ran(op, none) => ("{op}", "idle")
  }

  "{work.pad_end(18)}{bus}"
}

fn trace_sum() {
  Console.print("{sum_of_five}, with 4 registers\n\ncycle  processor         bus")
  var machine = Machine(stackcpu.assemble(sum_of_five), design(4, 2))
  while machine.step() is some(cycle) {
    Console.print("{"{machine.counts.cycles()}".pad_start(5)}  {cycle_text(cycle)}")
  }

  Console.print("\nresults: {machine.report().results}")
}

fn compare_designs() {
  words = stackcpu.assemble(fibonacci)
  Console.print("\nfibonacci(20), in {words.size} words\n")
  print_row(["registers", "margin", "result", "cycles", "stalls", "background", "deepest"])
  for (registers, margin) in [(4, 0), (4, 1), (4, 2), (8, 0), (8, 2), (32, 2)] {
    report = stackcpu.run(copy words, max_cycles: 1_000_000, config: design(registers, margin))
    counts = report.counts
    print_row([
      "{registers}",
      "{margin}",
      "{report.results[0]}",
      "{counts.cycles()}",
      "{counts.stalls}",
      "{counts.background_transfers}",
      "{report.deepest_data}+{report.deepest_return}",
    ])
  }
}

fn print_row(cells: [Text]) {
  Console.print(cells.map(cell => cell.pad_start(10)).join(" "))
}

fn main() {
  trace_sum()
  compare_designs()
}
