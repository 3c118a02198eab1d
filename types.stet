// What a caller gives the package, and gets back. errors.stet has the failures.
part of stackcpu

// The address of each interrupt line's handler, starting with line 0, which is the most urgent.
pub type Handlers = List<u32> where it.size <= max_lines, "a design can have at most 8 lines"

pub data Config {
  data_stack: StackShape = StackShape {},
  return_stack: StackShape = StackShape {},
  handlers: Handlers = [],

  // Line n is enabled while bit n of this word is 1. With no address, every line is enabled.
  mask_address: u32? = none,

  // Whether a jump that's taken to its own word starts that word again with no fetch. It
  // doesn't if memory no longer holds that word, or if a request is due.
  repeating: Bool = false,
}

pub type StackName = data_stack | return_stack

// The bus moved one of a stack's entries.
pub data Transfer { stack: StackName, move: Move }

// What a cycle runs: an opcode from the word, or an interrupt in place of a fetch.
pub type Operation = opcode(Op) | interrupt(LineNumber)

Operation is Shown {
  fn text(self) -> Text {
    match self {
      :opcode(op) => op.name
      :interrupt(line) => "interrupt {line}"
    }
  }
}

// What happened in one cycle.
pub type Cycle =
  | ran(Operation, Transfer?)     // The background hardware may have used the idle bus.
  | stalled(Operation, Transfer)  // The operation had to wait for this transfer.

// Each cycle is counted as one of a fetch, another operation or a stall.
pub data Counts {
  fetches: Int = 0,
  operations: Int = 0,
  stalls: Int = 0,
  background_transfers: Int = 0,  // These take no cycles of their own.
}

pub fn Counts.cycles(self) -> Int { @fetches + @operations + @stalls }

pub data Report {
  results: List<u32>,  // The data stack, from the bottom up.
  counts: Counts,
  deepest_data: Size,
  deepest_return: Size,
  lines: List<LineReport> = [],  // One for each of the design's handlers.
}

// A program's words, and the address of each of its labels, by its name with no colon.
pub data Assembly { words: List<u32>, labels: Map<Text, u32> }
