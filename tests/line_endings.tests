// A line ends with LF, with CR LF, or with a CR that no LF follows.
import stackcpu { AssemblyError, run }

fn assemble(source: Str) -> List<u32> { stackcpu.assemble(source, max_words: 100_000) }

test "a carriage return ends a comment" {
  words = assemble(each("1 ; one\r2 add\nhalt", "1 ; one\r2 add\rhalt\r"))
  expect words == [1110188032, 1, 2]
  expect run(words, 100).results == [3]
}

test "CR LF is one ending, and CR and LF are otherwise one each" {
  source = each("1\r2\rbogus", "1\r\n2\r\nbogus", "1\n\rbogus", "1\r\r\nbogus")
  expect assemble(source) fails AssemblyError { line: 3, token: "bogus", mistake: :unknown_word }
}

table Ending | chars: Str {
  lf         | "\n"
  cr_lf      | "\r\n"
  cr         | "\r"
}

table Code | chars: Str {
  empty    | ""
  blank    | " \t\u{c}"
  plain    | "dup add"
  literal  | "7"
  jump     | "jump start"
}

// `lookalikes` has the other characters that some programs end a line with.
table Comment | chars: Str {
  absent      | ""
  empty       | ";"
  code        | " ; 2 add ; halt"
  lookalikes  | "; \u{0} 1 \u{b} 2 \u{c} 3 \u{1c} 4 \u{1e} 5 \u{85} 6 \u{2028} 7 \u{2029} 8"
}

data Line { code: Code, comment: Comment, ending: Ending }

fn text_of(lines: [Line]) -> Text {
  var text = ""
  for line in lines {
    next = line.code.chars + line.comment.chars + line.ending.chars

    // An empty line's LF would join the CR before it, and the two would end just one line.
    if text.ends_with("\r") and next == "\n" { text.add(" ") }
    text.add(next)
  }

  text
}

test "any lines make the words that their code makes on one line" (lines: List<Line>) {
  code = lines.map(line => line.code.chars).join(" ")
  expect assemble("start: {text_of(lines)}") == assemble("start: {code}")
}

test "a mistake is on its own line, however the lines end" (above: List<Line>, below: List<Line>) {
  (code, token, mistake) = each(
    ("bogus", "bogus", stackcpu.Mistake.unknown_word),
    ("12a", "12a", :bad_number),
    ("1st:", "1st:", :bad_label),
    ("start:", "start:", :repeated_label),
    ("call nowhere", "nowhere", :unknown_label),
    (".zeros 100001", "100001", :too_large),
  )

  source = "start: {text_of(above)}{code} {text_of(below)}"
  expect assemble(source) fails AssemblyError(error)
    and error == AssemblyError { line: above.size + 1, token, mistake }
}

test "an operand can be on a later line, or missing after the last" (ending: Ending) {
  end = ending.chars
  expect assemble("start: jump ; to{end}{end}start") == assemble("start: jump start")
  expect assemble("nop{end}jump{end}") fails AssemblyError {
    line: 2,
    mistake: :missing_operand,
    ..,
  }
}

test "a byte order mark is skipped only at the start of the source" (ending: Ending) {
  expect assemble("\u{feff}1{ending.chars}2") == assemble("1 2")
  expect assemble("1{ending.chars}\u{feff}2") fails AssemblyError {
    line: 2,
    mistake: :unknown_word,
    ..,
  }
}
