import random
import stackcpu { AssemblyError, run }

// This is just large enough to have a label that no jump can reach.
fn assemble(source: Str) -> List<u32> { stackcpu.assemble(source, max_words: (1 << 27) + 1) }

fn results_of(source: Str) -> List<u32> { run(assemble(source), 100_000).results }

test "operations are packed six to a word, with their literals after it" {
  expect assemble("") == []
  expect assemble("7 dup multiply literal 0x10 add nop halt ; a comment")
    == [0b01000_01011_11000_01000_10110_00001_00, 7, 16, 0b00010_00000_00000_00000_00000_00000_00]
}

test "data, zeros and labels start a new word" {
  words = assemble("nop here: nop .word here .zeros 2 .word -1 .word end nop end:")
  expect words == [1 << 27, 1 << 27, 1, 0, 0, 0xffff_ffff, 8, 1 << 27]
}

test "it tells each label's address, even one that's shared or past the last word" {
  source = "start: 1 2 fetch add halt tick: again: 9 drop exit port: .zeros 3 end:"
  assembly = stackcpu.assemble_with_labels(source, max_words: 9)
  expect assembly.words == assemble(source)
  expect assembly.labels
    == Map.of_pairs([("start", u32(0)), ("tick", 4), ("again", 4), ("port", 6), ("end", 9)])

  expect stackcpu.assemble_with_labels("halt", max_words: 9).labels.is_empty()
  expect stackcpu.assemble_with_labels(source, max_words: 8) fails AssemblyError {
    mistake: :too_large,
    ..,
  }
}

test "nothing is packed after a fetch, an exit or a halt" {
  (name, opcode) = each(("fetch", 0), ("halt", 2), ("exit", 3))
  expect assemble("nop {name} nop") == [u32(1 << 27 | opcode << 22), 1 << 27]
}

test "a label's name has only letters, digits and underscores" {
  expect results_of("jump _Step_2 1 _Step_2: 2 halt") == [2]
  token = each("a-b:", "a.b:", "a::", "-a:", "é:")
  expect assemble(token) fails AssemblyError { mistake: :bad_label, .. }
}

test "a label can be pushed, and then loaded from or jumped to" {
  expect results_of("literal answer load halt answer: .word 42") == [42]
  expect results_of("literal there to_return exit 1 there: 2 halt") == [2]
}

const needs_word = "follows a word of data, and each word of data needs its own .word"

test "a bare number after a word of data is refused, even on a later line" {
  (source, place) = each(
    ("literal table increment load halt table: .word 10 20 30", "line 1: 20"),
    ("a: .word a -1", "line 1: -1"),
    (".word 1 ; one\n0x2", "line 2: 0x2"),
  )

  expect assemble(source) fails AssemblyError(error) and "{error}" == "{place} {needs_word}"
}

test "a token after a word of data that isn't a number is refused as it is anywhere else" {
  expect assemble(each(".word 1 2x", ".word 1 4294967296")) fails AssemblyError {
    mistake: :bad_number,
    ..,
  }
}

test "data can be followed by more data, a `literal` or a label, and zeros by a number" {
  expect results_of("literal table increment load halt table: .word 10 .word 20 .word 30") == [20]
  expect assemble(each(".word 10 literal 20", ".word 10 next: 20")) == [10, 1073741824, 20]
  expect assemble(".zeros 2 3") == [0, 0, 1073741824, 3]
}

test "a bare number is a literal again once an operation has followed the data" {
  expect assemble(".word 1 nop 2") == [1, 167772160, 2]
}

test "a jump stays in the last slot only if two bits can reach its label" {
  nops = 0b00001_00001_00001_00001_00001 << 7
  jump = 0b00100
  expect assemble("nop nop nop nop nop jump end .zeros 2 end:") == [u32(nops | jump << 2 | 3), 0, 0]
  expect assemble("nop nop nop nop nop jump end .zeros 3 end:")
    == [u32(nops), u32(jump << 27 | 5), 0, 0, 0]
}

test "a jump back stays in the last slot only if its label is in the counter's page" {
  nops = 0b00001_00001_00001_00001_00001 << 7
  jump = 0b00100
  expect assemble("nop back: .zeros 1 nop nop nop nop nop jump back")
    == [1 << 27, 0, u32(nops | jump << 2 | 1)]
  expect assemble("nop back: .zeros 2 nop nop nop nop nop jump back")
    == [1 << 27, 0, 0, u32(nops), u32(jump << 27 | 1)]
}

test "a jump is moved if moving another takes its label out of reach" {
  source = """
    nop nop nop nop nop jump near
    back: nop nop nop nop nop jump far
    .zeros 1
    near: 1 jump back
    far: 2 halt
    """
  expect results_of(source) == [1, 2]
}

// The blocks are laid out in order, and each pushes its number and jumps to the next of a shuffle.
test "every jump lands on its label, from any slot and at any distance" (seed: Int) {
  var rng = random.new(seed), order = List.filled_by(30, i => u32(i))
  rng.shuffle(edit order)
  var source = "jump block{order[0]}\n"
  for block in 0..30 {
    position = order.find(u32(block)) else panic("a shuffle keeps every block")
    next = if order.get(position + 1) is some(number) { "block{number}" } else { "end" }
    jump = ["jump", "call", "0 jump_if_zero", "1 to_return count_down"][rng.below(4)]
    gap = [0, 0, 1, 2, 60, 3000][rng.below(6)]
    source.add("block{block}: {block} {"nop ".repeat(rng.below(7))} {jump} {next} .zeros {gap}\n")
  }

  expect results_of(source + "end: halt") == order
}

test "a number has to fit in 32 bits" {
  expect results_of("4294967295 -2147483648 0xAbc -0 halt") == [0xffff_ffff, 0x8000_0000, 0xabc, 0]
  token = each("4294967296", "-2147483649", "0x", "0x0x1", "-", "12a", "99999999999999999999999")
  expect assemble(token) fails AssemblyError { mistake: :bad_number, .. }
}

test "a label can have an operation's name" { expect assemble("add: jump add") == [536870912] }

test "a hexadecimal number can be negative" { expect assemble("-0x10") == [1073741824, 4294967280] }

test "operations and the x of 0x are only in lower case" {
  expect assemble("0X10") fails AssemblyError { mistake: :bad_number, .. }
  expect assemble("DUP") fails AssemblyError { mistake: :unknown_word, .. }
}

test "a mistake is reported with its line and its token" {
  (source, line, token, mistake) = each(
    ("nop\n\ndupe", 3, "dupe", stackcpu.Mistake.unknown_word),
    ("nop\r\njump", 2, "jump", :missing_operand),
    ("call nowhere", 1, "nowhere", :unknown_label),
    ("a:\na:", 2, "a:", :repeated_label),
    ("1st:", 1, "1st:", :bad_label),
    (":", 1, ":", :bad_label),
    (".zeros -1", 1, "-1", :bad_number),
    ("jump far .zeros 0x8000000 far:", 1, "far", :out_of_reach),
    (".zeros 0x7ffffff back: jump back", 1, "back", :out_of_reach),
    (".zeros 0x8000001\nnop", 2, "nop", :too_large),
  )

  expect assemble(source) fails AssemblyError(error)
    and error == AssemblyError { line, token, mistake }
}

test "a program can have max_words, and never more than addresses can count" {
  expect stackcpu.assemble("1 jump end end:", max_words: 2).size == 2
  expect stackcpu.assemble("1 jump end end:", max_words: 1) fails AssemblyError {
    mistake: :too_large,
    ..,
  }

  expect stackcpu.assemble(".zeros 0xffffffff\nnop") fails AssemblyError {
    line: 2,
    mistake: :too_large,
    ..,
  }
}

test "too_large names the first line that doesn't fit, even if a later one is huge" {
  expect stackcpu.assemble(
    ".zeros 100\nnop\n.zeros 0xffffffff",
    max_words: 10,
  ) fails AssemblyError { line: 1, token: "100", mistake: :too_large }
}

test "a jump that shares a word isn't counted as two at the end of the address space" {
  // The first line has exactly 0xffffffff words.
  expect stackcpu.assemble("nop jump end end: .zeros 0xfffffffe\nnop") fails AssemblyError {
    line: 2,
    token: "nop",
    mistake: :too_large,
  }
}

// No line's size depends on those after it, since the only jump goes back.
table Line | source: Str {
  nops     | "nop nop nop"
  literal  | "7"
  jump     | "jump start"
  zeros    | ".zeros 2"
}

type Room = u32 where it < 16

test "too_large names the first line that doesn't fit" (lines: List<Line>, room: Room) {
  var source = "start:", first_too_large = 1
  for line in lines {
    source.add(" {line.source}\n")
    if assemble(source).size <= room { first_too_large += 1 }
  }

  // The lines go at either end of the address space, and the one that's added never fits.
  base = each(u32(16), 0xffff_fff0)
  expect stackcpu.assemble(
    ".zeros {base} {source} .zeros 0xffffffff",
    max_words: base + room,
  ) fails AssemblyError { line, mistake: :too_large, .. } and line == first_too_large
}

test "a mistake says what's wrong" {
  (mistake, what) = each(
    (stackcpu.Mistake.unknown_word, "isn't an operation, a number, a label or a directive"),
    (:bad_number, "isn't a number that fits here"),
    (:bad_label, "isn't a name of letters, digits and underscores that starts with no digit"),
    (:missing_operand, "needs an operand after it"),
    (:repeated_label, "is defined twice"),
    (:unknown_label, "isn't defined"),
    (:out_of_reach, "is too far away, even for a jump that has a word to itself"),
    (:too_large, "would make the program longer than max_words"),
    (:number_after_data, "follows a word of data, and each word of data needs its own .word"),
  )

  error = AssemblyError { line: 4, token: "again", mistake }
  expect "{error}" == "line 4: again {what}"
}

test "no text makes it panic" (source: Str) {
  _ = assemble(source) catch _ { return }
}
