// Assembles generated programs, and reads the words back by README.md's rules. The reader calls
// none of the assembler's code, and accounts for every bit of every word.
import random
import stackcpu { AssemblyError, Op }

const label_count = 6
const jumps: List<Op> = [:jump, :call, :jump_if_zero, :count_down]

type Value = number(u32) | label(Int)
type Statement = label(Int) | plain(Op) | literal(Value) | jump(Op, Int) | data(Value) | zeros(Int)

fn any_value(edit rng: random.Rng) -> Value {
  if rng.below(3) == 0 { return :label(rng.below(label_count)) }
  :number(u32(rng.below(1 << 32) >> rng.below(32)))
}

fn any_statement(edit rng: random.Rng) -> Statement {
  match rng.below(20) {
    0 => :data(any_value(edit rng))
    1 => :zeros([0, 1, 2, 3, 60, 120][rng.below(6)])
    2..=4 => :literal(any_value(edit rng))
    else => match Op.all[rng.below(32)] {
      :literal => :literal(any_value(edit rng))
      op if jumps.has(op) => :jump(op, rng.below(label_count))
      op => :plain(op)
    }
  }
}

fn any_program(seed: Int) -> List<Statement> {
  var rng = random.new(seed), program = List.filled_by(label_count, label => Statement.label(label))
  for _ in 0..=rng.below(150) { program.push(any_statement(edit rng)) }
  rng.shuffle(edit program)
  program
}

fn text_of(statement: Statement) -> Text {
  match statement {
    :label(label) => "l{label}:"
    :plain(op) => op.name
    :literal(:number(number)) => "{i32.wrap(number)}"
    :literal(:label(label)) => "literal l{label}"
    :jump(op, label) => "{op.name} l{label}"
    :data(:number(number)) => ".word 0x{number.hex(1)}"
    :data(:label(label)) => ".word l{label}"
    :zeros(count) => ".zeros {count}"
  }
}

// Whether a bare number in this statement's place would look like more data.
fn follows_data(program: [Statement], i: Int) -> Bool { program.get(i - 1) is some(:data(_)) }

fn lines_of(program: [Statement]) -> List<Text> {
  List.filled_by(program.size, i => match program[i] {
    :literal(:number(_)) if follows_data(program, i) => "literal {text_of(program[i])}"
    statement => text_of(statement)
  })
}

fn source_of(program: [Statement]) -> Text { lines_of(program).join("; a: 1 ; nop\n") }

type Reader {
  words: List<u32>,
  counter: Int = 0,
  bits: Int = 0,  // What's left of the word.
  bit_count: Int = 0,
  labels: List<Int> = List.filled(label_count, -1),
  references: List<(Int, Int)> = [],  // A label, and the address that the words give for it.
}

fn Reader.next_word(edit self) -> u32 {
  @counter += 1
  @words[@counter - 1]
}

fn Reader.end_word(edit self) {
  expect @bits == 0
  @bit_count = 0
}

fn Reader.read_op(edit self, op: Op) {
  // Only a jump may pass over a free slot.
  if @bit_count < 5 or (jumps.has(op) and @bits == 0) {
    @end_word()
    (@bits, @bit_count) = (@next_word(), 32)
  }

  @bit_count -= 5
  expect Op.all[@bits >> @bit_count] == op
  @bits %= 1 << @bit_count
}

fn Reader.read_value(edit self, value: Value) {
  word = @next_word()
  match value {
    :number(number) => expect word == number
    :label(label) => @references.push((label, word))
  }
}

fn Reader.read_statement(edit self, statement: Statement) {
  if statement is :label(_) | :data(_) | :zeros(_) { @end_word() }
  match statement {
    :label(label) => @labels[label] = @counter
    :data(value) => @read_value(value)
    :zeros(count) => for _ in 0..count { @read_value(:number(0)) }
    :plain(op) => {
      @read_op(op)
      if op is :fetch | :exit | :halt { @end_word() }
    }
    :literal(value) => {
      @read_op(:literal)
      @read_value(value)
    }
    :jump(op, label) => {
      @read_op(op)
      @references.push((label, @counter - @counter % (1 << @bit_count) + @bits))
      (@bits, @bit_count) = (0, 0)
    }
  }
}

test "the words say just what the source does" (seed: Int) {
  program = any_program(seed)
  var reader = Reader { words: stackcpu.assemble(source_of(program), max_words: 20_000) }
  for statement in program { reader.read_statement(statement) }
  reader.end_word()
  expect reader.counter == reader.words.size
  for (label, address) in reader.references { expect address == reader.labels[label] }

  assembly = stackcpu.assemble_with_labels(source_of(program), max_words: 20_000)
  expect assembly.words == reader.words and assembly.labels.size == label_count
  for label, address in reader.labels { expect assembly.labels["l{label}"] == address }
}

test "a table anywhere in a program holds just its data, or is refused" (seed: Int) {
  var rng = random.new(seed), program = any_program(seed)
  values = List.filled_by(rng.between(1, 5), _ => any_value(edit rng))
  at = rng.below(program.size + 1)

  // The table's writer leaves out some of the `.word`s that come before numbers.
  var table = "table:", line = at + 1, stray: (Int, Text)? = none
  for i, value in values {
    (gap, endings) = [(" ", 0), ("\t", 0), ("\n", 1), (" ; .word\r\n\r", 2)][rng.below(4)]
    line += endings
    operand = text_of(:data(value)).trim_prefix(".word ")
    if i > 0 and value is :number(_) and rng.below(3) == 0 {
      number = [text_of(:literal(value)), operand][rng.below(2)]
      table.add(gap + number)
      if stray is none { stray = (line, number) }
    } else {
      table.add("{gap}.word {operand}")
    }
  }

  source = (lines_of(program[..at]) + ["{table} end:"] + lines_of(program[at..])).join("\n")
  assembly = stackcpu.assemble_with_labels(source, max_words: 20_000) catch error {
    expect (error.line, error.token) == stray and "{error}".ends_with("needs its own .word")
    return
  }

  labels = assembly.labels
  expect assembly.words[labels["table"]..labels["end"]] == values.map(value => match value {
    :number(number) => number
    :label(label) => labels["l{label}"]
  })
}

test "max_words refuses just the programs that are longer" (seed: Int) {
  source = source_of(any_program(seed))
  words = stackcpu.assemble(source, max_words: 20_000)
  expect stackcpu.assemble(source, max_words: u32(words.size)) == words
  if words.is_empty() { return }
  expect stackcpu.assemble(source, u32(words.size - 1)) fails AssemblyError {
    mistake: :too_large,
    ..,
  }
}
