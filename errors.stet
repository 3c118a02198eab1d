// The ways that a machine's calls can fail, and the text of each.
part of stackcpu

pub type Problem = bad_address(u32) | underflow(StackName) | overflow(StackName)

// The operation that couldn't run, and why. `address` is that of the last word that was fetched, or
// 0 if none was, since memory has no words or interrupts came first.
pub data Fault { problem: Problem, op: Operation, address: u32, has_fetched: Bool = true }

Fault is Shown {
  fn text(self) -> Text {
    what = match @problem {
      // Address 0 is only outside a memory that's empty, so no word was ever fetched.
      :bad_address(0) => return "{@op} can't run: memory has no words"
      :bad_address(address) => "address {address} is outside memory"
      :underflow(:data_stack) => "the data stack has too few entries"
      :underflow(:return_stack) => "the return stack has too few entries"
      :overflow(:data_stack) => "the data stack would pass its max_depth"
      :overflow(:return_stack) => "the return stack would pass its max_depth"
    }

    when = if @has_fetched { "after word {@address} was fetched" } else { "before the first fetch" }
    "{@op} can't run {when}: {what}"
  }
}

// The program was still running when the caller's max_cycles had been used.
pub data OutOfCycles { max_cycles: Size }

OutOfCycles is Shown {
  fn text(self) -> Text {
    "the program didn't halt within max_cycles, which is {@max_cycles}"
  }
}

// Why something that the caller did between cycles was refused.
pub type Refusal =
  | write_outside_memory(Int)
  | no_such_line(Int)
  | handler_outside_memory(u32)
  | mask_outside_memory(u32)

Refusal is Shown {
  fn text(self) -> Text {
    match self {
      :write_outside_memory(address) => "can't write: address {address} is outside memory"
      :no_such_line(line) => "can't raise line {line}: the design doesn't have it"
      :handler_outside_memory(address) =>
        "can't raise the line: its handler's address, {address}, is outside memory"
      :mask_outside_memory(address) =>
        "can't raise the line: the mask's address, {address}, is outside memory"
    }
  }
}
