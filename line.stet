// One interrupt line: its handler, the request that's waiting on it, and its figures.
import ./stackcpu { count }

pub const max_lines = 8

// Line 0 is the most urgent.
pub type LineNumber = Int where 0 <= it < max_lines

// How many cycles the machine had run when something happened.
pub type Time = Int where it >= 0

// Each raise that wasn't refused is taken, missed or the one that's waiting.
pub data LineReport {
  taken: Int = 0,
  missed: Int = 0,
  is_waiting: Bool = false,
  longest_wait: Int = 0,  // A request that's still waiting counts with its wait so far.
}

pub type Line {
  pub readonly handler: u32,
  raised_at: Time? = none,  // This is none unless a request is waiting.
  taken: Int = 0,
  missed: Int = 0,
  longest_wait: Int = 0,  // Of the requests that were taken.
}

pub fn Line.new(handler: u32) -> Line { Line { handler } }

pub fn Line.is_waiting(self) -> Bool { @raised_at is not none }

pub fn Line.raise(edit self, now: Time) {
  if @is_waiting() { count(edit @missed) } else { @raised_at = now }
}

pub fn Line.report(self, now: Time) -> LineReport {
  LineReport {
    taken: @taken,
    missed: @missed,
    is_waiting: @is_waiting(),
    longest_wait: @longest_wait_by(now),
  }
}

fn Line.longest_wait_by(self, now: Time) -> Int {
  if @raised_at is some(raised_at) { max(@longest_wait, now - raised_at) } else { @longest_wait }
}
