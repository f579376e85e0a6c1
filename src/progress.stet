// Adds up progress that's made at a changing rate, as when paint cures or ages.

import ./rules { Rate }
import ./units { Time }

// Each minute from `start` up to `end` adds `rate`. A list of these is in order of time.
pub data Run { start: Time, end: Time, rate: Rate }

// Returns the progress that's made from `from` up to `until`.
pub fn made(runs: [Run], from: Time, until: Time) -> i128 {
  runs.sum(run => i128(run.rate) * max(0, min(run.end, until) - max(run.start, from)))
}

// Returns the first time at which the progress since `from` is at least `goal`.
pub fn time_of_reaching(runs: [Run], from: Time, goal: Int) -> Time? {
  require goal > 0

  var left = goal
  for run in runs {
    start = max(run.start, from)
    if run.rate == 0 or run.end <= start { continue }

    needed = left.ceil_div(run.rate)
    if needed <= run.end - start { return start + needed }
    left -= run.rate * (run.end - start)
  }

  none
}
