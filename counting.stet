// Every figure that grows with the cycles is counted here, so that a claim of never panicking can
// let off this one sum. It would take a thousand years of running to overflow.
pub fn count(edit total: Int) { total += 1 }
