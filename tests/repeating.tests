// Repeats one-word loops. The tests that name a case are the ticket's.
import stackcpu { Config, Counts, Cycle, Fault, LineReport, Machine, Op, StackShape }

const on = Config { repeating: true }
const off = Config {}
const halt_word: u32 = 0x1000_0000

// The label `tick`, if there is one, is line 0's handler, and `mask` is the mask.
fn machine_for(source: Str, config: Config) -> Machine {
  assembly = stackcpu.assemble_with_labels(source, max_words: 100)
  handlers: List<u32> = if assembly.labels.get("tick") is some(tick) { [tick] } else { [] }
  Machine(assembly.words, Config { ..config, handlers, mask_address: assembly.labels.get("mask") })
}

fn name_of(cycle: Cycle) -> Text {
  match cycle {
    :ran(op, _) => "{op}"
    :stalled(_, _) => "stall"
  }
}

// Runs more cycles, both one at a time and at full speed, and returns their names.
fn trace(edit machine: Machine, cycles: Size) -> Text {
  var unwatched = copy machine, names = List<Text>()
  unwatched.run_for(cycles)
  while names.size < cycles and machine.step() is some(cycle) { names.push(name_of(cycle)) }
  expect unwatched == machine
  names.join(", ")
}

fn report_of(source: Str, config: Config) -> stackcpu.Report {
  var machine = machine_for(source, config)
  _ = trace(edit machine, 1000)
  report = stackcpu.run(stackcpu.assemble(source, max_words: 100), 1000, config)
  expect machine.is_halted and machine.report() == report
  report
}

// Returns a whole run's results, cycles and fetches.
fn figures(source: Str, config: Config) -> (List<u32>, Int, Int) {
  report = report_of(source, config)
  (report.results, report.counts.cycles(), report.counts.fetches)
}

const count_to_four = "0 3 to_return again: increment count_down again halt"

test "case 1: a one-word loop is fetched once" {
  expect figures(count_to_four, on) == ([4], 15, 3)
  expect figures(count_to_four, off) == ([4], 18, 6)
  expect report_of(count_to_four, on).counts == Counts { fetches: 3, operations: 12 }
}

test "case 1: after the jump, the counter is past the word and slot 0 is next" {
  (config, counter, next) = each((on, 4, Op.increment), (off, 3, Op.fetch))
  var machine = machine_for(count_to_four, config)
  expect trace(edit machine, 7)
    == "fetch, literal, literal, to_return, fetch, increment, count_down"
  expect machine.counter == counter and machine.next_op() == :opcode(next)
}

test "case 2: a literal is read each time round" {
  source = "0 2 to_return again: 5 add count_down again halt"
  expect figures(source, on) == ([15], 16, 3) and figures(source, off) == ([15], 18, 5)

  var machine = machine_for(source, on)
  _ = trace(edit machine, 8)
  machine.write(4, 100)
  _ = trace(edit machine, 100)
  expect machine.report().results == [205] and machine.counts.fetches == 3
}

test "case 3: a loop of two words, and an exit to its own word, are fetched" {
  config = each(on, off)
  two_words = "0 2 to_return again: increment fetch increment count_down again halt"
  expect figures(two_words, config) == ([6], 21, 8)
  exits = "literal end to_return literal back to_return back: exit end: halt"
  expect figures(exits, config) == ([], 11, 4)
}

test "case 4: a jump that repeats leaves the bus to the background hardware" {
  source = "5 to_return again: copy_return count_down again halt"
  expect figures(source, on) == ([5, 4, 3, 2, 1, 0], 18, 3)
  expect figures(source, off) == ([5, 4, 3, 2, 1, 0], 23, 8)

  (shape, cycles, stalls, transfers) = each(
    (StackShape { registers: 3, margin: 0 }, 21, 3, 0),
    (StackShape { registers: 4, margin: 2 }, 18, 0, 4),
  )

  counts = report_of(source, Config { ..on, data_stack: shape }).counts
  expect counts.cycles() == cycles and counts.stalls == stalls
  expect counts.background_transfers == transfers
}

test "case 5: a word that was stored over is fetched" {
  var machine = machine_for("again: 0x10000000 literal again store jump again", on)
  expect trace(edit machine, 100) == "fetch, literal, literal, store, jump, fetch, halt"
}

test "case 5: storing the same word back costs no fetch" {
  source = "2 to_return again: literal again load literal again store count_down again halt"
  expect figures(source, on) == ([], 21, 3) and figures(source, off) == ([], 23, 5)
}

test "case 6: a write over the word is seen by the next jump" {
  var machine = machine_for("spin: jump spin", on)
  expect trace(edit machine, 3) == "fetch, jump, jump"
  machine.write(0, halt_word)
  expect trace(edit machine, 100) == "jump, fetch, halt"
}

test "case 7: a call that repeats overflows after its one fetch" {
  var machine =
    machine_for("again: call again", Config { ..on, return_stack: StackShape { max_depth: 2 } })

  var unwatched = copy machine
  expected = Fault { problem: :overflow(:return_stack), op: :opcode(:call), address: 0 }
  expect trace(edit machine, 3) == "fetch, call, call"
  expect machine.step() fails fault and fault == expected
  expect unwatched.run_for(100) fails again and again == expected
  expect unwatched == machine
}

const full_loop = "again: increment increment increment increment increment count_down again"

fn counts_of(source: Str, config: Config) -> Counts {
  stackcpu.run(stackcpu.assemble(source, max_words: 100), 10_000, config).counts
}

test "a loop that its address splits saves nothing, until it's moved" {
  (start, cycles_on, cycles_off) = each(
    ("0 999 to_return", 8006, 8006),
    ("nop fetch 0 999 to_return", 6009, 7008),
    ("0 999 to_return .zeros 1", 6008, 7007),
  )

  source = "{start} {full_loop} halt"
  expect counts_of(source, on).cycles() == cycles_on
  expect counts_of(source, off).cycles() == cycles_off
}

test "a loop of six operations is split at one address in four, and one more for each literal" {
  (literals, gap) = (each(0..=4), each(0..8))
  body = "7 ".repeat(literals) + "nop ".repeat(5 - literals)
  source = "1 to_return .zeros {gap} again: {body} count_down again end: halt"
  labels = stackcpu.assemble_with_labels(source, max_words: 100).labels
  is_split = labels["again"] % 4 + literals >= 3
  expect labels["end"] - labels["again"] == 1 + literals + Int(is_split)
  expect (counts_of(source, on).fetches == counts_of(source, off).fetches) == is_split
}

test "jump_if_zero repeats only while it's taken" {
  source = "1 0 0 again: jump_if_zero again halt"
  expect figures(source, on) == ([], 10, 3) and figures(source, off) == ([], 12, 5)
}

test "a jump to an equal word at another address is fetched" {
  var machine = machine_for("jump spin spin: jump spin", on)
  expect machine.memory[0] == machine.memory[1]
  expect trace(edit machine, 5) == "fetch, jump, fetch, jump, jump"
}

test "a word that has changed only in its last bit is fetched" {
  var machine = machine_for("spin: nop jump spin", on)
  _ = trace(edit machine, 3)
  machine.write(0, machine.memory[0] | 1)
  expect trace(edit machine, 3) == "nop, jump, fetch"
}

test "a request that's due is taken after the next jump, and then the loop repeats again" {
  var machine = machine_for("spin: nop jump spin tick: exit", on)
  expect trace(edit machine, 3) == "fetch, nop, jump"
  machine.raise(0)
  expect machine.next_op() == :opcode(:nop)
  expect trace(edit machine, 10)
    == "nop, jump, interrupt 0, fetch, exit, fetch, nop, jump, nop, jump"
  expect machine.report().lines == [LineReport { taken: 1, longest_wait: 2 }]
}

test "a word repeats while a request is disabled" {
  var machine = machine_for("spin: jump spin tick: halt mask: .word 0", on)
  machine.raise(0)
  expect trace(edit machine, 4) == "fetch, jump, jump, jump"
  machine.write(2, 1)
  expect trace(edit machine, 100) == "jump, interrupt 0, fetch, halt"
}

test "a handler's loop repeats while it holds a request off" {
  var machine = machine_for("halt tick: 1 to_return again: count_down again exit", on)
  machine.raise(0)
  expect trace(edit machine, 1) == "interrupt 0"
  machine.raise(0)
  expect trace(edit machine, 9)
    == "fetch, literal, to_return, fetch, count_down, count_down, fetch, exit, interrupt 0"
}
