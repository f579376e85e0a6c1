// Samples that are refused, and what comes of following README.md's advice on them.

import ../recoat { plan_job }
import ../src/section { BadInput, InputFault, Sample }
import ./helpers {
  Air, Records, hour, plan_at, records_at, sample, steady, summer_air, summer_paint, window,
}

test "a bad sample is refused" {
  samples = steady(0, 2 * hour, 15) + steady(3 * hour, 9 * hour, -127)
  expect plan_at(5 * hour, samples) fails BadInput { input: :reading(3), fault: :bad_temperature }
}

// The steel is 65 C from 300 through 540, in the readings at indexes 5 to 9.
fn hot_spell() -> Records {
  var samples = steady(0, 2400, 40, summer_air)
  for edit hot in samples[5..10] { hot.steel = 65 }
  records_at(720, samples)
}

fn Records.expect_refusal(self, bad: BadInput) {
  rules = summer_paint()
  expect @planned(rules) fails bad
  expect plan_job(rules, @section(), @now, rules, 180) fails bad
}

test "a reading that's dated in the future is named, and leaving it out keeps the others' heat" {
  var records = hot_spell()
  records.readings[3].at = each(525_780, 721)
  records.expect_refusal(BadInput { input: :reading(3), fault: :in_the_future })

  _ = records.readings.remove(3)
  found = records.planned(summer_paint())
  expect found.verdict == :sand_first and found.latest == 450
}

test "a reading that's dated too late but not after now makes the next one out of order" {
  var records = hot_spell()
  records.readings[3].at = each(700, 720)
  records.expect_refusal(BadInput { input: :reading(4), fault: :out_of_order })
}

test "a reading in the future that's also impossible is refused as impossible" {
  var records = hot_spell()
  (reading, fault) = each<(Sample, InputFault)>(
    (sample(10_000_000_001, 40, summer_air), :bad_time),
    (sample(721, 150.1, summer_air), :bad_temperature),
    (sample(721, 40, Air { ..summer_air, humidity: 0 }), :bad_humidity),
  )

  records.readings[3] = reading
  records.expect_refusal(BadInput { input: :reading(3), fault })
}

test "readings from a dead humidity sensor are refused, and keep their heat if passed as 100%" {
  var records = hot_spell()
  for edit reading in records.readings[5..10] { reading.humidity = 0 }
  records.expect_refusal(BadInput { input: :reading(5), fault: :bad_humidity })

  for edit reading in records.readings[5..10] { reading.humidity = 100 }
  found = records.planned(summer_paint())
  expect found.verdict == :sand_first and found.latest == 450 and found.hot_minutes == 210
}

test "fog that reads over 100% is refused, and still closes the window if passed as 100%" {
  var records = records_at(800, steady(0, 2400, 40, summer_air))
  records.readings.push(sample(800, 40, Air { ..summer_air, humidity: 100.4 }))
  records.expect_refusal(BadInput { input: :reading(14), fault: :bad_humidity })

  records.readings[14].humidity = 100
  expect records.planned(summer_paint()).windows == [window(840, 1920)]
}

test "a bad reading is named before a bad forecast point" {
  var records = records_at(120, steady(0, 180, 40, summer_air))
  records.readings[2].humidity = 0
  records.forecast[0].humidity = 0
  records.expect_refusal(BadInput { input: :reading(2), fault: :bad_humidity })
}
