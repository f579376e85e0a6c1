import ./units { fahrenheit_difference }

const limits = Limits {
  min_curing: fahrenheit(5),
  max_humidity: 85,
  dew_margin: fahrenheit_difference(3),
}

fn primer() -> Rules {
  Rules("Primer", limits, [
    Row { steel: fahrenheit(0), min_wait: 2880, max_wait: none },
    Row { steel: fahrenheit(15), min_wait: 960, max_wait: 10_080 },
    Row { steel: fahrenheit(25), min_wait: 480, max_wait: 4320 },
  ])
}

fn weather(
  coldest: Temperature,
  warmest: Temperature,
  humidity: Percent = 50,
  dew: CondensationPoint = -10,
) -> Conditions {
  Conditions {
    coldest_steel: coldest,
    warmest_steel: warmest,
    highest_humidity: humidity,
    highest_condensation_point: dew,
  }
}

fn wait_at(rate: Rate) -> Int? {
  if rate == 0 { none } else { whole_wait / rate }
}

fn min_wait(coldest: Temperature) -> Int? {
  wait_at(primer().curing_rate(:known(weather(coldest, 99))))
}

fn max_wait(warmest: Temperature) -> Int? {
  wait_at(primer().aging_rate(:known(weather(-99, warmest))))
}

test min_wait {
  4.9  => none
  5    => some(2880)
  14.9 => some(2880)
  15   => some(960)
  25   => some(480)
  60   => some(480)
}

test max_wait {
  -30  => none
  0    => none
  0.1  => some(10_080)
  15   => some(10_080)
  15.1 => some(4320)
  25   => some(4320)
  25.1 => some(2160)
  35   => some(2160)
  35.1 => some(1080)
  60   => some(270)
  85.1 => some(33)
  135  => some(2)
  150  => some(1)
}

test "the longest wait comes down to a minute across the whole range of temperatures" {
  longest = 100 * 365 * 24 * 60
  expect shortened(longest, fahrenheit(-100), fahrenheit(140)) == 3
  expect shortened(longest, fahrenheit(-100), fahrenheit(150)) == 1
}

test "a gap doesn't cure, and ages as the hottest row does" {
  gap: Exposure = :gap(each<Temperature?>(none, -30, 15, 25))
  expect primer().curing_rate(gap) == 0
  expect wait_at(primer().aging_rate(gap)) == 4320
}

test "a gap with a record that's hotter than the sheet ages as that record does" {
  expect primer().curing_rate(:gap(25.1)) == 0
  expect wait_at(primer().aging_rate(:gap(25.1))) == 2160
}

test "steel that's colder than every row doesn't cure, but it does age" {
  rules = Rules("Primer", limits, [Row { steel: fahrenheit(10), min_wait: 60, max_wait: 600 }])
  expect rules.curing_rate(:known(weather(9.9, 9.9))) == 0
  expect wait_at(rules.aging_rate(:known(weather(-20, -20)))) == 600
}

test "weather that's just at each limit is fit for painting, and no worse" {
  expect primer().is_fit_to_paint(weather(5, 30, 85, 2))
  expect not primer().is_fit_to_paint(weather(4.9, 30, 85, 1))
  expect not primer().is_fit_to_paint(weather(5, 30, 85.1, 2))
  expect not primer().is_fit_to_paint(weather(5, 30, 85, 2.1))
}

test "the usual waits need no rounding" {
  for count in 1..=36 { expect whole_wait % (count * 24 * 60) == 0 }
  expect [48, 72, 90].all(count => whole_wait % (count * 24 * 60) == 0)
}
