// Dew, frost and humidity.

import ../recoat { Plan }
import ../src/section { Sample }
import ../src/sheet
import ../src/units { Celsius, Percent }
import ./helpers {
  Air, Records, hour, plan_at, primer, records_at, sheet_text, steady, summer_air, summer_paint,
  window,
}

test "no window comes within an hour of a sample that's too near the dew point or too humid" {
  var samples = steady(0, 30 * hour, 15)
  samples[12] = Sample { at: 12 * hour, steel: 15, air: 20, humidity: 61 }  // Dew at 12.3 C.
  samples[20].humidity = 85.1
  expect plan_at(0, samples).windows
    == [window(8 * hour, 11 * hour), window(13 * hour, 19 * hour), window(21 * hour, 30 * hour)]
}

test "a damp reading closes the present window, whatever was forecast" {
  damp = Sample { at: 10 * hour - 1, steel: 15, air: 16, humidity: 84 }
  readings = steady(0, 9 * hour, 15) + [damp]
  records = Records { now: 10 * hour, readings, forecast: steady(0, 20 * hour, 15) }
  expect records.planned(primer()).windows == [window(11 * hour, 20 * hour)]
}

test "damp weather puts off the next coat, but doesn't slow the last one" {
  fog = Air { ..summer_air, humidity: 100 }
  samples = steady(0, 240, 40, fog) + steady(300, 2400, 40, summer_air)
  found = plan_at(0, samples, summer_paint())
  expect found.earliest == 120 and found.windows == [window(300, 1920)]
}

// The weather is the same at minutes 0 and 600, and the paint's margin is 1 C.
fn winter_plan(steel: Celsius, air: Celsius, humidity: Percent) -> Plan {
  rows = "at -20 C: 1 h to 10 d\nat 10 C: 1 h to 10 d"
  rules = sheet.compile(sheet_text(rows, min_curing: "-20 C", margin: "1 C"))
  samples = [0, 600].map(at => Sample { at, steel, air, humidity })
  Records { ..records_at(0, samples), reading_spacing: 600, forecast_spacing: 600 }.planned(rules)
}

test "in freezing air, the margin is kept from the frost point" {
  expect winter_plan(-9.7, -10, 85).windows == [window(hour, 10 * hour)]
  frosted = winter_plan(each(-9.8, -11), -10, 85)
  expect frosted.windows.is_empty() and frosted.earliest == 60
}

test "it's the dew point that has to be below 0 C for frost, and not the air" {
  expect winter_plan(-5.6, 5, 40).windows == [window(hour, 10 * hour)]
  expect winter_plan(-5.7, 5, 40).windows.is_empty()

  // The dew point is 9.3 C, where the formula over ice would give 8.1 C.
  expect winter_plan(10.3, 20, 50).windows == [window(hour, 10 * hour)]
  expect winter_plan(10.2, 20, 50).windows.is_empty()
}
