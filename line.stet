// One interrupt line: its handler, the request that's waiting on it, and its figures.
import ./controller { PlainLine }
import ./counting { count }

pub const max_lines = 8

// Line 0 is the most urgent.
pub type LineNumber = u8 where it < max_lines

// How many cycles the machine had run when something happened.
pub type Time = Int where it >= 0

// Each raise that wasn't refused is taken, missed or the one that's waiting.
pub data LineReport {
  taken: Int = 0,
  missed: Int = 0,
  is_waiting: Bool = false,
  longest_wait: Int = 0,  // A request that's still waiting counts with its wait so far.
}

pub type Line {
  pub readonly handler: u32,
  raised_at: Time? = none,  // This is none unless a request is waiting.

  // A handler is running from its interrupt until it ends. Meanwhile, this is how deep the return
  // stack was before that interrupt.
  base: Size? = none,
  exits_owed: Int = 0,  // How many more exits can leave that stack within the base, and not end it.
  taken: Int = 0,
  missed: Int = 0,
  longest_wait: Int = 0,  // Of the requests that were taken.
}

pub fn Line.new(handler: u32) -> Line { Line { handler } }

pub fn Line.is_waiting(self) -> Bool { @raised_at is not none }

pub fn Line.has_running_handler(self) -> Bool { @base is not none }

pub fn Line.raise(edit self, now: Time) {
  if @is_waiting() { count(edit @missed) } else { @raised_at = now }
}

// Takes the request that's waiting.
pub fn Line.begin_handler(edit self, now: Time, return_depth: Size) {
  @longest_wait = @longest_wait_by(now)
  @raised_at = none
  @base = return_depth
  @exits_owed = 0
  count(edit @taken)
}

// A `call` or an interrupt has found the return stack this deep. If the handler's return address is
// off the stack, the `exit` that comes back will look like the handler's own.
pub fn Line.note_call(edit self, return_depth: Size) {
  if @is_within_base(return_depth) { count(edit @exits_owed) }
}

// An `exit` has left the return stack this deep.
pub fn Line.note_exit(edit self, return_depth: Size) {
  if not @is_within_base(return_depth) { return }
  if @exits_owed > 0 { @exits_owed -= 1 } else { @base = none }
}

// Whether the handler is running, and this is no deeper than its base.
fn Line.is_within_base(self, return_depth: Size) -> Bool {
  @base is some(base) and return_depth <= base
}

pub fn Line.report(self, now: Time) -> LineReport {
  LineReport {
    taken: @taken,
    missed: @missed,
    is_waiting: @is_waiting(),
    longest_wait: @longest_wait_by(now),
  }
}

fn Line.longest_wait_by(self, now: Time) -> Int {
  if @raised_at is some(raised_at) { max(@longest_wait, now - raised_at) } else { @longest_wait }
}

pub spec fn Line.as_plain(self) -> PlainLine {
  PlainLine {
    handler: @handler,
    raised_at: @raised_at,
    base: @base,
    exits_owed: @exits_owed,
    taken: @taken,
    missed: @missed,
    longest_wait: @longest_wait,
  }
}
