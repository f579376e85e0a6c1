const warm_cold_hot: [Run; 3] = [
  Run { start: 0, end: 10, rate: 2 },
  Run { start: 10, end: 50, rate: 0 },
  Run { start: 50, end: 60, rate: 5 },
]

fn reached(from: Time, goal: Int) -> Int? { time_of_reaching(warm_cold_hot, from, goal) }

test reached {
  0, 1     => some(1)
  0, 20    => some(10)
  0, 21    => some(51)
  0, 70    => some(60)
  0, 71    => none
  5, 20    => some(52)
  -100, 20 => some(10)
  60, 1    => none
}

test "progress counts only the minutes that were asked for" {
  expect made(warm_cold_hot, 5, 52) == 20
  expect made(warm_cold_hot, 52, 5) == 0
}

test "the fastest rate for all of time doesn't overflow" {
  runs = [Run { start: -end_of_time, end: end_of_time, rate: whole_wait }]
  expect time_of_reaching(runs, 0, whole_wait + 1) == 2
  expect made(runs, -end_of_time, end_of_time) == i128(whole_wait) * 2 * end_of_time
}

fn last_start(until: Time, goal: Int) -> Int? { Tally(warm_cold_hot).latest_start(until, goal) }

test last_start {
  10, 20 => some(0)
  10, 21 => none
  50, 1  => some(9)
  52, 10 => some(50)
  52, 11 => some(9)
  99, 70 => some(0)
  0, 1   => none
}

type Small = Int where 0 <= it <= 3
type Goal = Int where 1 <= it <= 30
data Step { pause: Small, length: Small, rate: Small }

test "a tally finds the same times as adding up the runs does" (steps: [Step], goal: Goal) {
  var runs = List<Run>(), end = 0
  for step in steps.first_items(8) {
    start = end + step.pause
    end = start + step.length
    runs.push(Run { start, end, rate: step.rate })
  }

  tally = Tally(runs)
  times = List.filled_by(end + 3, i => i - 1)
  for time in times {
    expect tally.earliest_end(time, goal) == time_of_reaching(runs, time, goal)
    expect tally.latest_start(time, goal)
      == times.last_where(from => made(runs, from, time) >= goal)
  }
}

test "a tally of the fastest rate for all of time doesn't overflow" {
  tally = Tally([Run { start: -end_of_time, end: end_of_time, rate: whole_wait }])
  expect tally.earliest_end(end_of_time - 1, whole_wait) == end_of_time
  expect tally.earliest_end(end_of_time, whole_wait) is none
  expect tally.latest_start(1 - end_of_time, whole_wait) == -end_of_time
  expect tally.latest_start(-end_of_time, whole_wait) is none
}
