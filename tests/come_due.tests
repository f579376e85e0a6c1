// Forecast points that have come due since the last reading. Those inside a gap between readings
// are in gaps.tests.

import ../recoat { Plan }
import ../src/rules { Rules }
import ../src/section { Sample }
import ../src/units { Minute }
import ./helpers { Records, hour, paint_with, primer, steady, window }

// It's dry and 20 C in every reading, and in the forecast from minute 840 on.
fn plan_with_point_at_660(
  now: Minute,
  point: Sample,
  last_reading: Minute = 600,
  rules: Rules = primer(),
) -> Plan {
  last = Sample { at: last_reading, steel: 20, air: 20, humidity: 50 }
  readings = steady(0, 11 * hour, 20).filter(reading => reading.at < last_reading) + [last]
  forecast = [point] + steady(14 * hour, 20 * hour, 20)
  Records { now, readings, forecast, forecast_spacing: 3 * hour }.planned(rules)
}

const wet_at_660 = Sample { at: 660, steel: 10, air: 12, humidity: 95 }

test "a wet forecast point still closes the window once its time has come" {
  expect plan_with_point_at_660(each(659, 660), wet_at_660).windows
    == [window(14 * hour, 20 * hour)]
  expect plan_with_point_at_660(690, wet_at_660, last_reading: 659).windows
    == [window(14 * hour, 20 * hour)]
}

test "a reading overrules what was forecast for its minute or before" {
  now = each(660, 661)
  expect plan_with_point_at_660(now, wet_at_660, last_reading: now).windows
    == [window(now, 20 * hour)]
}

test "a cold or hot forecast point still counts against the coat once its time has come" {
  now = each(659, 660)
  rules = paint_with("at 5 C: 12 h to 48 h\nat 20 C: 12 h to 48 h\nat 30 C: 6 h to 24 h")
  cold = plan_with_point_at_660(now, Sample { ..wet_at_660, steel: 4.9 }, rules: rules)
  expect cold.earliest == 16 * hour

  // The four hours around the point count double, as does the time past the forecast.
  hot = plan_with_point_at_660(now, Sample { ..wet_at_660, steel: 30 }, rules: rules)
  expect hot.latest == 32 * hour
}

test "a hot point that has come due is reported, even when a stale reading leaves it in a gap" {
  lasting = paint_with("at 25 C: 4 h to 32 d")
  point = Sample { ..wet_at_660, steel: 75 }
  expect plan_with_point_at_660(690, point, rules: lasting).hot_minutes == 1
}
