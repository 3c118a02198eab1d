// A line ends with LF, with CR LF, or with a CR that no LF follows.
import stackcpu { AssemblyError, run }

fn assemble(source: Str) -> List<u32> { stackcpu.assemble(source, max_words: 100_000) }

test "a carriage return ends a comment" {
  words = assemble(each("1 ; one\r2 add\nhalt", "1 ; one\r2 add\rhalt\r"))
  expect words == [1110188032, 1, 2]
  expect run(words, 100).results == [3]
}

test "CR LF is one ending, and CR and LF are otherwise one each" {
  source = each("1\r2\rbogus", "1\r\n2\r\nbogus", "1\n\rbogus", "1\r\r\nbogus")
  expect assemble(source) fails AssemblyError { line: 3, token: "bogus", mistake: :unknown_word }
}
