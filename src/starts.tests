import ../tests/helpers { sheet_text, span, window }
import ./rules { Conditions }
import ./sheet
import ./units { Temperature }

// It may go on at 5 C, but only dries from 10 C.
fn paint(dry_at_20: Int = 10) -> Rules {
  rows = """
    at 10 C: 1 h to unlimited, dry in 40 min
    at 20 C: 1 h to unlimited, dry in {dry_at_20} min
    """

  sheet.compile(sheet_text(rows, max_humidity: "80 %"))
}

// Each temperature lasts for 100 minutes of dry weather, from minute 0.
fn weather_of(steels: [Temperature]) -> List<Stretch> {
  known = List.filled_by(steels.size, i => Stretch {
    start: 100 * i,
    end: 100 * i + 100,
    exposure: :known(Conditions {
      coldest_steel: steels[i],
      warmest_steel: 30,
      highest_humidity: 40,
      highest_condensation_point: -10,
    }),
  })

  [Stretch { start: -end_of_time, end: 0, exposure: :gap(none) }]
    + known
    + [Stretch { start: 100 * steels.size, end: end_of_time, exposure: :gap(none) }]
}

const all_day = [window(0, 1440)]

test "the last stroke has to dry before each spell of fit weather ends" {
  found = find(all_day, paint(), weather_of([20, 4.9, 19.9, 19.9]), 30)
  expect found == Starts { spans: [span(0, 60, 100), span(200, 330, 400)], longest_job: 160 }
}

test "a job has to lie in one window, but may dry outside it" {
  open = [window(10, 50), window(51, 80)]
  weather = weather_of([20])
  expect find(open, paint(), weather, 29).spans == [span(10, 21, 60), span(51, 51, 90)]
  expect find(open, paint(), weather, 41) == Starts { spans: [], longest_job: 40 }
}

test "steel that's colder than every row may be painted, but doesn't dry" {
  expect find(all_day, paint(), weather_of([9.9, 9.9]), 1) == Starts { spans: [], longest_job: 0 }

  open = [window(0, 95)]
  expect find(open, paint(), weather_of([20, 9.9, 20]), 95).spans == [span(0, 0, 205)]
  expect find(open, paint(), weather_of([9.9, 20]), 95).spans == [span(0, 0, 110)]
}

test "a drying time that has to be rounded loses a minute, on the safe side" {
  expect find(all_day, paint(37), weather_of([20]), 1).spans == [span(0, 61, 100)]
}
