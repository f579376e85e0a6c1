import ./rules { Conditions, Limits, Row }
import ./units { Temperature, fahrenheit, fahrenheit_difference }

// It may go on at 5 C, but only dries from 10 C.
fn paint(dry_at_20: rules.Wait = 10) -> Rules {
  limits = Limits {
    min_curing: fahrenheit(5),
    max_humidity: 80,
    dew_margin: fahrenheit_difference(3),
  }

  Rules("Topcoat", limits, [
    Row { steel: fahrenheit(10), min_wait: 60, max_wait: none, dry_in: 40 },
    Row { steel: fahrenheit(20), min_wait: 60, max_wait: none, dry_in: dry_at_20 },
  ])
}

// Each temperature lasts for 100 minutes of dry weather, from minute 0.
fn weather_of(steels: [Temperature]) -> List<Stretch> {
  known = List.filled_by(steels.size, i => Stretch {
    start: 100 * i,
    end: 100 * i + 100,
    exposure: :known(Conditions {
      coldest_steel: steels[i],
      warmest_steel: 30,
      highest_humidity: 40,
      highest_condensation_point: -10,
    }),
  })

  [Stretch { start: -end_of_time, end: 0, exposure: :gap(none) }]
    + known
    + [Stretch { start: 100 * steels.size, end: end_of_time, exposure: :gap(none) }]
}

const all_day = [Window { start: 0, end: 1440 }]

fn span(first: Int, last: Int, dry_at: Int) -> StartSpan { StartSpan { first, last, dry_at } }

test "the last stroke has to dry before each spell of fit weather ends" {
  found = find(all_day, paint(), weather_of([20, 4.9, 19.9, 19.9]), 30)
  expect found == Starts { spans: [span(0, 60, 100), span(200, 330, 400)], longest_job: 160 }
}

test "a job has to lie in one window, but may dry outside it" {
  open = [Window { start: 10, end: 50 }, Window { start: 51, end: 80 }]
  weather = weather_of([20])
  expect find(open, paint(), weather, 29).spans == [span(10, 21, 60), span(51, 51, 90)]
  expect find(open, paint(), weather, 41) == Starts { spans: [], longest_job: 40 }
}

test "steel that's colder than every row may be painted, but doesn't dry" {
  expect find(all_day, paint(), weather_of([9.9, 9.9]), 1) == Starts { spans: [], longest_job: 0 }

  open = [Window { start: 0, end: 95 }]
  expect find(open, paint(), weather_of([20, 9.9, 20]), 95).spans == [span(0, 0, 205)]
  expect find(open, paint(), weather_of([9.9, 20]), 95).spans == [span(0, 0, 110)]
}

test "a drying time that has to be rounded loses a minute, on the safe side" {
  expect find(all_day, paint(37), weather_of([20]), 1).spans == [span(0, 61, 100)]
}
