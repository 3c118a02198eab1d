// Runs generated programs on the real machine and on the plain model, and compares every cycle.
import random
import stackcpu { Config, Cycle, Machine, Op, Problem }
import ./model { Model }
import ./rig { any_shape, run_both_ways }

type Outcome = cycle(Cycle) | fault(Problem)

fn model_outcome(edit model: Model) -> Outcome {
  :cycle(model.step() catch problem { return :fault(problem) })
}

// Takes the model through the cycle that the machine has just been through.
fn follow(machine: Machine, edit model: Model, outcome: Outcome) -> Outcome {
  expect outcome == model_outcome(edit model)
  expect machine.report() == model.report() and machine.counter == model.counter
  expect machine.next_op() == model.next_op()
  outcome
}

// Returns what happened in each cycle, once the two have agreed on it.
fn compare(words: [u32], config: Config, max_cycles: Size) -> List<Outcome> {
  var machine = Machine(words, config), model = Model(words, config)
  compare_cycles(edit machine, edit model, max_cycles)
}

fn compare_cycles(edit machine: Machine, edit model: Model, max_cycles: Size) -> List<Outcome> {
  var outcomes = List<Outcome>()
  run_both_ways(edit machine, max_cycles, (stepped, cycle) => {
    outcomes.push(follow(stepped, edit model, :cycle(cycle)))
  }) catch fault {
    outcomes.push(follow(machine, edit model, :fault(fault.problem)))
  }

  expect machine.memory == model.memory and machine.is_halted == model.is_halted
  outcomes
}

// Random words fault within a few cycles. These first stock both stacks, and keep their literals
// and jumps inside memory.
fn lively_program(edit rng: random.Rng) -> List<u32> {
  size = 128
  stocked_size = rng.below(60)

  // A run of one operation drains or floods a stack, which an even mix seldom does.
  favorite = [Op.from_return, :to_return, :add, :rotate, :over, :store][rng.below(6)]
  var words = List<u32>()
  stocking: List<Op> = [:literal, :dup, :to_return, :literal, :literal, :dup]
  while words.size < size {
    var bits = 0, literals = List<u32>()
    for slot in 0..6 {
      var op = if rng.below(3) == 0 { favorite } else { Op.all[rng.below(32)] }
      if words.size < stocked_size { op = stocking[slot] }
      if op is :halt | :fetch | :exit and rng.below(4) > 0 { op = :literal }
      bits |= Int(op) << (27 - 5 * slot)
      if op == :literal { literals.push(u32(rng.below(size))) }
      if op is :jump | :call | :jump_if_zero | :count_down {
        bits |= rng.between(words.size, size) % (1 << (27 - 5 * slot))
        break
      }
    }

    words.push(u32(bits))
    words.extend(literals)
  }

  words
}

fn compare_lively(seed: Int, repeating: Bool = false) -> List<Outcome> {
  var rng = random.new(seed)
  config = Config { data_stack: any_shape(edit rng), return_stack: any_shape(edit rng), repeating }
  compare(lively_program(edit rng), config, 400)
}

test "any words run as they do on the model" (words: List<u32>, config: Config) {
  _ = compare(words, config, 200)
}

test "lively programs run as they do on the model" (seed: Int, repeating: Bool) {
  _ = compare_lively(seed, repeating)
}

test "the lively programs reach every operation, transfer and fault" {
  var seen = Set<Text>()
  for seed in 0..300 {
    for outcome in compare_lively(seed) {
      match outcome {
        :cycle(:ran(op, background)) => {
          seen.add("{op}")
          if background is some(transfer) { seen.add("background {transfer}") }
        }
        :cycle(:stalled(_, transfer)) => seen.add("forced {transfer}")
        :fault(:bad_address(_)) => seen.add("bad address")
        :fault(problem) => seen.add("{problem}")
      }
    }
  }

  // There are 32 operations, 4 transfers that can each be forced or not, and 5 faults.
  expect seen.size == 32 + 8 + 5
}

// What a caller does between cycles.
type Event = run(u8) | raise(Int) | write(Int, u32)

// Compares the two through some events, going on after a halt or a fault, and returns the outcomes.
fn compare_events(words: [u32], config: Config, events: [Event]) -> List<Outcome> {
  var machine = Machine(words, config), model = Model(words, config), outcomes = List<Outcome>()
  var raises = List.filled(config.handlers.size, 0)
  for event in events {
    before = copy machine
    var is_accepted = true
    match event {
      :run(cycles) => outcomes.append(compare_cycles(edit machine, edit model, cycles))
      :raise(line) => {
        machine.raise(line) catch _ { is_accepted = false }
        expect is_accepted == model.raise(line)
        if is_accepted { raises[line] += 1 }
      }
      :write(address, value) => {
        machine.write(address, value) catch _ { is_accepted = false }
        expect is_accepted == model.write(address, value)
      }
    }

    expect is_accepted or machine == before
    expect machine.report() == model.report() and machine.next_op() == model.next_op()
    expect machine.memory == model.memory
    expect raises
      == machine.report().lines.map(line => line.taken + line.missed + Int(line.is_waiting))
  }

  outcomes
}

test "any words run as they do on the model, through any events" (
  words: List<u32>,
  config: Config,
  events: List<Event>,
) {
  _ = compare_events(words, config, events)
}

// Some of these handlers meddle with the return stack.
const short_handlers: List<Text> = [
  "exit",
  "nop fetch nop fetch exit",
  "from_return drop exit",
  "from_return from_return fetch to_return to_return exit",
  "copy_return to_return exit",
]

// These call or jump while their return address is off it, so some end early, or never.
const calling_handlers: List<Text> = [
  "from_return call sub to_return exit sub: exit",
  "from_return from_return call sub to_return to_return exit sub: exit",
  "from_return call away away: from_return drop to_return exit",
  "from_return literal far to_return exit far: to_return exit",
]

// The words after a lively program are handlers, which are drawn from these sources.
fn compare_interrupted(seed: Int, sources: [Text], repeating: Bool = false) -> List<Outcome> {
  var rng = random.new(seed), words = lively_program(edit rng)

  // A lively program soon faults, so half of them start with a loop that keeps the registers full.
  if rng.below(2) == 0 {
    busy = stackcpu.assemble("again: 0 to_return 0 0 fetch call again", max_words: 5)
    words[..busy.size].copy_from(busy)
  }

  var handlers = List<u32>()
  for _ in 0..min(rng.below(16), 8) {
    handlers.push(u32(if rng.below(8) == 0 { rng.below(words.size + 20) } else { words.size }))
    source = ".zeros {words.size} {sources[rng.below(sources.size)]}"
    words.extend(stackcpu.assemble(source, max_words: 200)[words.size..])
  }

  mask_address = u32(rng.below(words.size + 2))
  config = Config {
    data_stack: any_shape(edit rng),
    return_stack: any_shape(edit rng),
    handlers,
    mask_address: if rng.below(2) == 0 { mask_address } else { none },
    repeating,
  }

  // Short gaps make handlers nest, and long ones give the least urgent lines a turn.
  gap = [3, 6, 20][rng.below(3)]
  events: List<Event> = List.filled_by(150, _ => match rng.below(10) {
    0 => :write(mask_address, u32(rng.below(1 << 32)))
    1 => :write(rng.below(words.size + 2) - 1, u32(rng.below(words.size)))
    2..=4 => :raise(rng.below(config.handlers.size + 2) - 1)
    else => :run(u8(rng.below(gap)))
  })

  compare_events(words, config, events)
}

test "interrupted programs run as they do on the model" (seed: Int, repeating: Bool) {
  _ = compare_interrupted(seed, short_handlers, repeating)
}

test "handlers that call are owed exits as they are on the model" (seed: Int, repeating: Bool) {
  _ = compare_interrupted(seed, short_handlers + calling_handlers, repeating)
}

test "the interrupted programs take and stall on every line, and move entries in the background" {
  var seen = Set<Text>()
  for seed in 0..300 {
    for outcome in compare_interrupted(seed, short_handlers) {
      match outcome {
        :cycle(:ran(:interrupt(line), none)) => seen.add("ran {line}")
        :cycle(:ran(:interrupt(_), some(transfer))) => seen.add("background {transfer.stack}")
        :cycle(:stalled(:interrupt(line), _)) => seen.add("stalled {line}")
        else => {}
      }
    }
  }

  expect seen.size == 8 + 8 + 2
}

// Lively programs seldom jump to their own word. Each of these is a loop of one word that ends, and
// leaves the return stack as it was. `@` stands for a name of its own.
const loops: List<Text> = [
  "3 to_return @: count_down @",
  "5 to_return @: copy_return count_down @",
  "2 to_return @: 7 add count_down @",
  "4 to_return 1 2 3 4 5 @: add count_down @",
  "1 0 0 0 @: jump_if_zero @",
  "9 to_return @: nop nop nop nop nop count_down @",
  "2 to_return @: literal @ load literal @ store count_down @",
  "2 to_return @: 0 literal @ store count_down @ from_return drop",
  "@: 0 literal @ store jump @",
  "@: 0 literal @ store call @ from_return drop",
]

fn looping_source(edit rng: random.Rng) -> Text {
  var source = "1\n"
  for i in 0..rng.below(8) {
    source.add(loops[rng.below(loops.size)].replace("@", "loop{i}") + "\n")
  }

  source
}

test "one-word loops run as they do on the model, through writes and raises" (seed: Int) {
  var rng = random.new(seed)
  ending = ["spin: jump spin", "spin: call spin", "spin: 0 jump_if_zero spin"][rng.below(3)]
  assembly = stackcpu.assemble_with_labels(
    "{looping_source(edit rng)} {ending} fast: exit slow: {loops[0].replace("@", "inner")} exit"
      + " mask: .word 3",
    max_words: 1000,
  )

  (words, labels) = (assembly.words, assembly.labels)
  config = Config {
    data_stack: any_shape(edit rng),
    return_stack: any_shape(edit rng),
    handlers: [labels["fast"], labels["slow"]],
    mask_address: labels["mask"],
    repeating: true,
  }

  events: List<Event> = List.filled_by(60, _ => match rng.below(10) {
    0 => :write(labels["mask"], u32(rng.below(4)))
    1 => :write(labels["spin"], words[labels["spin"]] | u32(rng.below(2)) << 26)
    2 | 3 => :raise(rng.below(2))
    else => :run(u8(rng.below(12)))
  })

  _ = compare_events(words, config, events)
}

test "repeating changes only the fetches of a whole run" (seed: Int) {
  var rng = random.new(seed)
  words = stackcpu.assemble("{looping_source(edit rng)} halt", max_words: 1000)
  off = Config { data_stack: any_shape(edit rng), return_stack: any_shape(edit rng) }
  on = Config { ..off, repeating: true }
  _ = compare(words, on, 400)

  plain = stackcpu.run(words, 10_000, off) catch stackcpu.Fault(fault) {
    expect stackcpu.run(words, 10_000, on) fails stackcpu.Fault(same) and same == fault
    return
  }

  var report = stackcpu.run(words, plain.counts.cycles(), on)
  expect report.counts.fetches <= plain.counts.fetches
  report.counts.fetches = plain.counts.fetches
  expect report == plain
}
