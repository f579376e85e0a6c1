import ../tests/helpers { Records, sample }

// Forecast points may be 60 minutes apart.
fn known_spans(readings: [Int], now: Time, forecast: [Int], reading_spacing: Int = 10) -> Text {
  records = Records {
    now,
    readings: readings.map(at => sample(at)),
    forecast: forecast.map(at => sample(at)),
    reading_spacing,
  }

  all = stretches(records.section(), now)
  expect all[0].start == -end_of_time and all[all.size - 1].end == end_of_time
  for index in 1..all.size { expect all[index - 1].end == all[index].start }
  all.filter(each => each.exposure is :known(_)).map(each => "{each.start}-{each.end}").join(" ")
}

test "samples that are too far apart leave a gap" {
  expect known_spans([], 0, []) == ""
  expect known_spans([0, 10, 21, 31], 40, []) == "0-10 21-31"
  expect known_spans([], 0, [10, 70, 131, 140]) == "10-70 131-140"
}

test "a recent reading joins a forecast that begins soon" {
  expect known_spans([0], 10, [60]) == "0-60"
  expect known_spans([0], 11, [60]) == ""
  expect known_spans([0], 10, [61]) == ""
}

test "the two spacings only add up through a forecast point that has come due" {
  expect known_spans([0], 10, [70]) == ""
  expect known_spans([0], 10, [9, 70]) == ""
  expect known_spans([0], 10, [10, 70]) == "0-70"
  expect known_spans([0], 11, [10, 70]) == ""
  expect known_spans([0], 10, [10, 71]) == ""
}

test "readings that are sparser than the forecast join it within their own spacing" {
  expect known_spans([0], 180, [240], reading_spacing: 240) == "0-240"
  expect known_spans([0], 179, [240], reading_spacing: 240) == ""
  expect known_spans([0], 200, [241], reading_spacing: 240) == ""
}

test "the forecast never fills a gap in the past or the present minute" {
  expect known_spans([0, 10], 120, [0, 60, 120, 180, 240]) == "0-10 180-240"
}

test "a stretch has the worse of its two ends" {
  dawn = Sample { at: 0, steel: 8, air: 9, humidity: 100 }
  noon = Sample { at: 60, steel: 30, air: 25, humidity: 60 }
  expected = Conditions {
    coldest_steel: 8,
    warmest_steel: 30,
    highest_humidity: 100,
    highest_condensation_point: 16.7,
  }

  expect worst_of([dawn, noon]) == expected and worst_of([noon, dawn]) == expected
}
