// When a one-word loop repeats, and what that saves.
import stackcpu { Config, Counts, Fault, Op, StackShape }
import ./rig { Rig, figures }

const on = Config { repeating: true }
const off = Config {}
const halt_word: u32 = 0x1000_0000

fn report_of(source: Str, config: Config) -> stackcpu.Report {
  var rig = Rig(source, config: config)
  rig.run_to(1000)
  report = stackcpu.run(stackcpu.assemble(source, max_words: 100), 1000, config)
  expect rig.machine.is_halted and rig.machine.report() == report
  report
}

// Returns a whole run's results, cycles and fetches.
fn totals(source: Str, config: Config) -> (List<u32>, Int, Int) {
  report = report_of(source, config)
  (report.results, report.counts.cycles(), report.counts.fetches)
}

const count_to_four = "0 3 to_return again: increment count_down again halt"

test "a one-word loop is fetched once" {
  expect totals(count_to_four, on) == ([4], 15, 3)
  expect totals(count_to_four, off) == ([4], 18, 6)
  expect report_of(count_to_four, on).counts == Counts { fetches: 3, operations: 12 }
}

test "after a jump that repeats, the counter is past the word and slot 0 is next" {
  (config, counter, next) = each((on, 4, Op.increment), (off, 3, Op.fetch))
  var rig = Rig(count_to_four, config: config)
  expect rig.next_cycles(7) == "fetch, literal, literal, to_return, fetch, increment, count_down"
  expect rig.machine.counter == counter and rig.machine.next_op() == :opcode(next)
}

test "a literal is read each time round" {
  source = "0 2 to_return again: 5 add count_down again halt"
  expect totals(source, on) == ([15], 16, 3) and totals(source, off) == ([15], 18, 5)

  var rig = Rig(source, config: on)
  rig.run_to(8)
  rig.machine.write(4, 100)
  rig.run_to(100)
  expect rig.machine.report().results == [205] and rig.machine.counts.fetches == 3
}

test "a loop of two words, and an exit to its own word, are fetched" {
  config = each(on, off)
  two_words = "0 2 to_return again: increment fetch increment count_down again halt"
  expect totals(two_words, config) == ([6], 21, 8)
  exits = "literal end to_return literal back to_return back: exit end: halt"
  expect totals(exits, config) == ([], 11, 4)
}

test "a jump that repeats leaves the bus to the background hardware" {
  source = "5 to_return again: copy_return count_down again halt"
  expect totals(source, on) == ([5, 4, 3, 2, 1, 0], 18, 3)
  expect totals(source, off) == ([5, 4, 3, 2, 1, 0], 23, 8)

  (shape, cycles, stalls, transfers) = each(
    (StackShape { registers: 3, margin: 0 }, 21, 3, 0),
    (StackShape { registers: 4, margin: 2 }, 18, 0, 4),
  )

  counts = report_of(source, Config { ..on, data_stack: shape }).counts
  expect counts.cycles() == cycles and counts.stalls == stalls
  expect counts.background_transfers == transfers
}

test "a word that was stored over is fetched" {
  var rig = Rig("again: 0x10000000 literal again store jump again", config: on)
  expect rig.next_cycles(100) == "fetch, literal, literal, store, jump, fetch, halt"
}

test "storing the same word back costs no fetch" {
  source = "2 to_return again: literal again load literal again store count_down again halt"
  expect totals(source, on) == ([], 21, 3) and totals(source, off) == ([], 23, 5)
}

test "a write over the word is seen by the next jump" {
  var rig = Rig("spin: jump spin", config: on)
  expect rig.next_cycles(3) == "fetch, jump, jump"
  rig.machine.write(0, halt_word)
  expect rig.next_cycles(100) == "jump, fetch, halt"
}

test "a call that repeats overflows after its one fetch" {
  var rig =
    Rig("again: call again", config: Config { ..on, return_stack: StackShape { max_depth: 2 } })
  expected = Fault { problem: :overflow(:return_stack), op: :opcode(:call), address: 0 }
  var from_start = copy rig
  expect rig.next_cycles(3) == "fetch, call, call"
  expect rig.run_to(4) fails fault and fault == expected
  expect from_start.run_to(100) fails again and again == expected
  expect from_start == rig
}

const full_loop = "again: increment increment increment increment increment count_down again"

fn counts_of(source: Str, config: Config) -> Counts {
  stackcpu.run(stackcpu.assemble(source, max_words: 100), 10_000, config).counts
}

test "a loop that its address splits saves nothing, until it's moved" {
  (start, cycles_on, cycles_off) = each(
    ("0 999 to_return", 8006, 8006),
    ("nop fetch 0 999 to_return", 6009, 7008),
    ("0 999 to_return .zeros 1", 6008, 7007),
  )

  source = "{start} {full_loop} halt"
  expect counts_of(source, on).cycles() == cycles_on
  expect counts_of(source, off).cycles() == cycles_off
}

test "a loop of six operations is split at one address in four, and one more for each literal" {
  (literals, gap) = (each(0..=4), each(0..8))
  body = "7 ".repeat(literals) + "nop ".repeat(5 - literals)
  source = "1 to_return .zeros {gap} again: {body} count_down again end: halt"
  labels = stackcpu.assemble_with_labels(source, max_words: 100).labels
  is_split = labels["again"] % 4 + literals >= 3
  expect labels["end"] - labels["again"] == 1 + literals + Int(is_split)
  expect (counts_of(source, on).fetches == counts_of(source, off).fetches) == is_split
}

test "jump_if_zero repeats only while it's taken" {
  source = "1 0 0 again: jump_if_zero again halt"
  expect totals(source, on) == ([], 10, 3) and totals(source, off) == ([], 12, 5)
}

test "a jump to an equal word at another address is fetched" {
  var rig = Rig("jump spin spin: jump spin", config: on)
  expect rig.machine.memory[0] == rig.machine.memory[1]
  expect rig.next_cycles(5) == "fetch, jump, fetch, jump, jump"
}

test "a word that has changed only in its last bit is fetched" {
  var rig = Rig("spin: nop jump spin", config: on)
  rig.run_to(3)
  rig.machine.write(0, rig.machine.memory[0] | 1)
  expect rig.next_cycles(3) == "nop, jump, fetch"
}

test "a request that's due is taken after the next jump, and then the loop repeats again" {
  var rig = Rig("spin: nop jump spin tick: exit", ["tick"], on)
  expect rig.next_cycles(3) == "fetch, nop, jump"
  rig.machine.raise(0)
  expect rig.machine.next_op() == :opcode(:nop)
  expect rig.next_cycles(10) == "nop, jump, interrupt 0, fetch, exit, fetch, nop, jump, nop, jump"
  expect rig.machine.report().lines == [figures(1, 0, false, 2)]
}

test "a word repeats while a request is disabled" {
  var rig = Rig("spin: jump spin tick: halt mask: .word 0", ["tick"], on)
  rig.machine.raise(0)
  expect rig.next_cycles(4) == "fetch, jump, jump, jump"
  rig.machine.write(2, 1)
  expect rig.next_cycles(100) == "jump, interrupt 0, fetch, halt"
}

test "a handler's loop repeats while it holds a request off" {
  var rig = Rig("halt tick: 1 to_return again: count_down again exit", ["tick"], on)
  rig.machine.raise(0)
  expect rig.next_cycles(1) == "interrupt 0"
  rig.machine.raise(0)
  expect rig.next_cycles(9)
    == "fetch, literal, to_return, fetch, count_down, count_down, fetch, exit, interrupt 0"
}

test "repeating moves the interrupts of a handler that's owed an exit, and saves only fetches" {
  source = """
           0 3 to_return
    again: increment count_down again
           halt
    tick:  from_return call sub to_return exit
    sub:   2 to_return
    wait:  count_down wait
           exit
    """

  (config, first, cycles, fetches) = each((on, 10, 48, 14), (off, 8, 54, 20))
  var rig = Rig(source, ["tick"], config)
  rig.raise_at(7, 0)
  rig.raise_at(11, 0)
  rig.expect_halt(cycles, [4], [figures(2, 0, false, 14)])
  expect rig.interrupts() == [(first, 0), (26, 0)]
  expect rig.machine.counts.fetches == fetches and rig.machine.counts.operations == 34
}
