// Adds up progress that's made at a changing rate, as when paint cures or ages.

import ./rules { Rate, whole_wait }
import ./units { Time, end_of_time }

// Each minute from `start` up to `end` adds `rate`.
pub data Run { start: Time, end: Time, rate: Rate }

pub spec fn total(runs: [Run], from: Int, until: Int) -> Int {
  runs.sum(run => run.rate * max(0, min(run.end, until) - max(run.start, from)))
}

pub spec fn are_in_order(runs: [Run]) -> Bool {
  every j in 0..runs.size {
    every i in 0..j { runs[i].end <= runs[j].start }
  }
}

// Returns the progress that's made from `from` up to `until`.
pub fn made(runs: [Run], from: Time, until: Time) -> i128 {
  proved require are_in_order(runs)
  claim result == total(runs, from, until)

  var sum: i128 = 0
  for at, run in runs {
    invariant sum >= 0 and sum == total(runs[..at], from, until)
    invariant every i in at..runs.size { sum <= whole_wait * (runs[i].start + end_of_time) }

    sum += i128(run.rate) * max(0, min(run.end, until) - max(run.start, from))
  }

  sum
}

// Returns the first time at which the progress since `from` is at least `goal`.
pub fn time_of_reaching(runs: [Run], from: Time, goal: Int) -> Time? {
  require goal > 0
  proved require are_in_order(runs)
  claim every until: Int {
    (total(runs, from, until) >= goal) == (result is some(time) and time <= until)
  }

  var left = goal
  for at, run in runs {
    invariant left > 0 and left == goal - total(runs[..at], from, end_of_time)

    start = max(run.start, from)
    if run.rate == 0 or run.end <= start { continue }

    needed = left.ceil_div(run.rate)
    if needed <= run.end - start { return start + needed }
    left -= run.rate * (run.end - start)
  }

  none
}
