// Adds up progress that's made at a changing rate, as when paint cures or ages.

import ./rules { Rate, whole_wait }
import ./units { Time, end_of_time }

// Each minute from `start` up to `end` adds `rate`.
pub data Run { start: Time, end: Time, rate: Rate }

pub spec fn total(runs: [Run], from: Int, until: Int) -> Int {
  runs.sum(run => run.rate * max(0, min(run.end, until) - max(run.start, from)))
}

pub spec fn runs_are_in_order(runs: [Run]) -> Bool {
  every j in 0..runs.size {
    every i in 0..j { runs[i].end <= runs[j].start }
  }
}

// Returns the progress that's made from `from` up to `until`.
pub fn made(runs: [Run], from: Time, until: Time) -> i128 {
  proved require runs_are_in_order(runs)
  claim result == total(runs, from, until)

  var sum: i128 = 0
  for at, run in runs {
    invariant sum >= 0 and sum == total(runs[..at], from, until)
    invariant every i in at..runs.size { sum <= whole_wait * (runs[i].start + end_of_time) }

    sum += i128(run.rate) * max(0, min(run.end, until) - max(run.start, from))
  }

  sum
}

// Returns the first time at which the progress since `from` is at least `goal`.
pub fn time_of_reaching(runs: [Run], from: Time, goal: Int) -> Time? {
  require goal > 0
  proved require runs_are_in_order(runs)
  claim every until: Int {
    (total(runs, from, until) >= goal) == (result is some(time) and time <= until)
  }

  var left = goal
  for at, run in runs {
    invariant left > 0 and left == goal - total(runs[..at], from, end_of_time)

    start = max(run.start, from)
    if run.rate == 0 or run.end <= start { continue }

    needed = left.ceil_div(run.rate)
    if needed <= run.end - start { return start + needed }
    left -= run.rate * (run.end - start)
  }

  none
}

// Keeps the progress that's made before each run, so that a question about any span of time takes a
// binary search, however many runs the span has.
pub type Tally { pub readonly runs: List<Run>, before: List<i128> }
  claim runs_are_in_order(@runs) and every run in @runs { run.start <= run.end }
  claim @before.size == @runs.size + 1
  claim every at in 0..@before.size {
    0 <= @before[at] <= most_progress
      and @before[at] == total(@runs[..at], -end_of_time, end_of_time)
  }

const most_progress: i128 = i128(whole_wait) * 2 * end_of_time

pub fn Tally.new(take runs: List<Run>) -> Tally {
  proved require runs_are_in_order(runs) and every run in runs { run.start <= run.end }
  claim result.runs == runs

  var before = List<i128>(), sum: i128 = 0
  before.reserve(runs.size + 1)
  before.push(sum)
  for at, run in runs {
    invariant before.size == at + 1 and sum == before[at]
    invariant every i in at..runs.size { sum <= whole_wait * (runs[i].start + end_of_time) }
    invariant every i in 0..=at {
      0 <= before[i] <= most_progress and before[i] == total(runs[..i], -end_of_time, end_of_time)
    }

    sum += i128(run.rate) * (run.end - run.start)
    before.push(sum)
  }

  Tally { runs, before }
}

// Returns the first time at which the progress since `from` is at least `goal`.
pub fn Tally.earliest_end(self, from: Time, goal: Int) -> Time? {
  require goal > 0
  claim every until: Int {
    (total(@runs, from, until) >= goal) == (result is some(time) and time <= until)
  }

  prove every until: Int {
    total(@runs, from, until)
      == max(0, total(@runs, -end_of_time, until) - total(@runs, -end_of_time, from))
  } by {
    adds_up(@runs, from, until)
  }

  @time_of(@made_by(from) + goal)
}

// Returns the last time from which the progress up to `until` is at least `goal`.
pub fn Tally.latest_start(self, until: Time, goal: Int) -> Time? {
  require goal > 0
  claim every from: Time {
    (total(@runs, from, until) >= goal) == (result is some(time) and from <= time)
  }

  prove every from: Time {
    total(@runs, from, until)
      == max(0, total(@runs, -end_of_time, until) - total(@runs, -end_of_time, from))
  } by {
    adds_up(@runs, from, until)
  }

  spare = @made_by(until) - goal
  if spare < 0 { return none }
  (try @time_of(spare + 1)) - 1
}

// Returns all the progress that's made before a time.
fn Tally.made_by(self, time: Time) -> i128 {
  claim 0 <= result <= most_progress and result == total(@runs, -end_of_time, time)

  at = @runs.partition_point(run => run.end <= time)
  proof made_so_far(@runs, at, time)
  run = @runs.get(at) else return @before[at]
  @before[at] + i128(run.rate) * max(0, time - run.start)
}

// Returns the first time by which this much progress has been made in all.
fn Tally.time_of(self, level: i128) -> Time? {
  require level > 0
  claim every until: Int {
    (total(@runs, -end_of_time, until) >= level) == (result is some(time) and time <= until)
  }

  at = @before.partition_point(sum => sum < level) - 1
  if at == @runs.size { return none }

  // This run makes the progress that reaches the level, so its rate isn't zero.
  run = @runs[at]
  prove @before[at + 1] == @before[at] + run.rate * (run.end - run.start)
  full_minutes = (level - @before[at] - 1) / run.rate
  time = run.start + Int(full_minutes) + 1
  proof made_so_far(@runs, at, time - 1)
  proof made_so_far(@runs, at, time)
  prove every until: Int {
    (total(@runs, -end_of_time, until) >= level) == (time <= until)
  } by {
    adds_up(@runs, time, until)
  }

  time
}

// The progress between two times is the difference between all that's made by each.
proof fn adds_up(runs: [Run], from: Int, until: Int) {
  claim total(runs, from, until) >= 0
  claim if from <= until {
    total(runs, -end_of_time, from) + total(runs, from, until) == total(runs, -end_of_time, until)
  } else {
    total(runs, from, until) == 0
      and total(runs, -end_of_time, until) <= total(runs, -end_of_time, from)
  }

  if runs.size > 0 { adds_up(runs[..runs.size - 1], from, until) }
}

// By a time in one run, the earlier runs have counted in full, and the later ones not at all.
proof fn made_so_far(runs: [Run], at: Int, time: Int) {
  require 0 <= at <= runs.size and every run in runs { run.start <= run.end }
  require every i in 0..at { runs[i].end <= time }
  require every i in at + 1..runs.size { time <= runs[i].start }
  require if at < runs.size { time <= runs[at].end }
  claim total(runs, -end_of_time, time)
    == total(runs[..at], -end_of_time, end_of_time)
      + if at < runs.size { runs[at].rate * max(0, time - runs[at].start) } else { 0 }

  if runs.size > 0 {
    made_so_far(runs[..runs.size - 1], min(at, runs.size - 1), time)
  }
}
