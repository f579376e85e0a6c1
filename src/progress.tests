const warm_cold_hot: [Run; 3] = [
  Run { start: 0, end: 10, rate: 2 },
  Run { start: 10, end: 50, rate: 0 },
  Run { start: 50, end: 60, rate: 5 },
]

fn reached(from: Time, goal: Int) -> Int? { time_of_reaching(warm_cold_hot, from, goal) }

test reached {
  0, 1     => some(1)
  0, 20    => some(10)
  0, 21    => some(51)
  0, 70    => some(60)
  0, 71    => none
  5, 20    => some(52)
  -100, 20 => some(10)
  60, 1    => none
}

test "progress counts only the minutes that were asked for" {
  expect made(warm_cold_hot, 5, 52) == 20
  expect made(warm_cold_hot, 52, 5) == 0
}

test "the fastest rate for all of time doesn't overflow" {
  runs = [Run { start: -end_of_time, end: end_of_time, rate: whole_wait }]
  expect time_of_reaching(runs, 0, whole_wait + 1) == 2
  expect made(runs, -end_of_time, end_of_time) == i128(whole_wait) * 2 * end_of_time
}
