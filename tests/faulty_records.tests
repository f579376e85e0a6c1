// Sensors that drop out and records that are wrong, on the owner's cases. Times are minutes.

import ../recoat { Job, Plan, plan, plan_job }
import ../src/rules { Rules }
import ../src/section { BadInput, InputFault, Sample, Section, Series }
import ../src/sheet
import ../src/starts { StartSpan }
import ../src/units { Celsius }
import ../src/windows { Window }

fn paint() -> Rules {
  sheet.compile("""
    product: Test paint
    minimum curing temperature: 5 C
    maximum humidity: 85 %
    dew point margin: 3 C
    at 10 C: 24 h to 14 d
    at 40 C: 2 h to 32 h
    """)
}

fn sample(at: Int, steel: Celsius = 40) -> Sample { Sample { at, steel, air: 25, humidity: 40 } }

fn hourly(first: Int, last: Int) -> List<Sample> {
  List.filled_by((last - first) / 60 + 1, hour => sample(first + hour * 60))
}

// The coat went on at 0, and both spacings are 60.
data Records { now: Int, readings: List<Sample>, forecast: List<Sample> }

fn Records.section(self) -> Section {
  Section {
    coated_at: 0,
    readings: Series { samples: @readings, max_spacing: 60 },
    forecast: Series { samples: @forecast, max_spacing: 60 },
  }
}

fn Records.planned(self) -> Plan { plan(paint(), @section(), @now) }
fn Records.job(self) -> Job { plan_job(paint(), @section(), @now, paint(), 180) }

fn with_point_at_300(steel: Celsius, reading_times: [Int]) -> Records {
  Records {
    now: 600,
    readings: reading_times.map(at => sample(at)),
    forecast: [sample(300, steel)] + hourly(660, 2400),
  }
}

test "heat that was forecast in a gap still calls for sanding once the sensor is back" {
  found = with_point_at_300(65, each<List<Int>>([0], [0, 600])).planned()
  expect found.verdict == :sand_first and found.latest == 240
}

test "a hot point ages its gap and is reported, even before the first reading" {
  records = with_point_at_300(45, each<List<Int>>([0, 600], [600]))
  found = records.planned()
  expect found.windows == [Window { start: 720, end: 1320 }] and found.hot_minutes == 1
  expect records.job().starts == [StartSpan { first: 720, last: 1140, dry_at: 1440 }]
}

test "a cold point doesn't slow its gap's aging" {
  expect with_point_at_300(0, [0, 600]).planned().windows == [Window { start: 720, end: 1920 }]
}

test "only a reading for its minute, or two close ones around it, overrule a hot point" {
  (times, start, end, hot_minutes) = each<(List<Int>, Int, Int, Int)>(
    ([0, 300, 600], 720, 1920, 0),
    ([0, 270, 330, 600], 660, 1920, 0),
    (hourly(0, 600).map(reading => reading.at), 600, 1920, 0),
    ([0, 270, 331, 600], 720, 1859, 1),
  )

  found = with_point_at_300(45, times).planned()
  expect found.windows == [Window { start, end }] and found.hot_minutes == hot_minutes
}

// The steel is 65 C from 300 through 540, in the readings at indexes 5 to 9.
fn hot_spell() -> Records {
  readings = hourly(0, 240) + hourly(300, 540).map(hot => sample(hot.at, 65)) + hourly(600, 720)
  Records { now: 720, readings, forecast: hourly(780, 2400) }
}

fn Records.expect_refusal(self, bad: BadInput) {
  rules = paint()
  expect plan(rules, @section(), @now) fails bad
  expect plan_job(rules, @section(), @now, rules, 180) fails bad
}

test "a reading that's dated in the future is named, and leaving it out keeps the others' heat" {
  var records = hot_spell()
  records.readings[3].at = each(525_780, 721)
  records.expect_refusal(BadInput { input: :reading(3), fault: :in_the_future })

  _ = records.readings.remove(3)
  found = records.planned()
  expect found.verdict == :sand_first and found.latest == 450
}

test "a reading that's dated too late but not after now makes the next one out of order" {
  var records = hot_spell()
  records.readings[3].at = each(700, 720)
  records.expect_refusal(BadInput { input: :reading(4), fault: :out_of_order })
}

test "a reading in the future that's also impossible is refused as impossible" {
  var records = hot_spell()
  (reading, fault) = each<(Sample, InputFault)>(
    (sample(10_000_000_001), :bad_time),
    (sample(721, 150.1), :bad_temperature),
    (Sample { ..sample(721), humidity: 0 }, :bad_humidity),
  )

  records.readings[3] = reading
  records.expect_refusal(BadInput { input: :reading(3), fault })
}

test "readings from a dead humidity sensor are refused, and keep their heat if passed as 100%" {
  var records = hot_spell()
  for edit reading in records.readings[5..10] { reading.humidity = 0 }
  records.expect_refusal(BadInput { input: :reading(5), fault: :bad_humidity })

  for edit reading in records.readings[5..10] { reading.humidity = 100 }
  found = records.planned()
  expect found.verdict == :sand_first and found.latest == 450 and found.hot_minutes == 210
}

test "fog that reads over 100% is refused, and still closes the window if passed as 100%" {
  fog = Sample { ..sample(800), humidity: 100.4 }
  var records = Records { now: 800, readings: hourly(0, 780) + [fog], forecast: hourly(840, 2400) }
  records.expect_refusal(BadInput { input: :reading(14), fault: :bad_humidity })

  records.readings[14].humidity = 100
  expect records.planned().windows == [Window { start: 840, end: 1920 }]
}

test "a bad reading is named before a bad forecast point" {
  var records = Records { now: 120, readings: hourly(0, 120), forecast: [sample(180)] }
  records.readings[2].humidity = 0
  records.forecast[0].humidity = 0
  records.expect_refusal(BadInput { input: :reading(2), fault: :bad_humidity })
}

test "damp weather puts off the next coat, but doesn't slow the last one" {
  fog = hourly(0, 240).map(point => Sample { ..point, humidity: 100 })
  found = Records { now: 0, readings: fog[..1], forecast: fog[1..] + hourly(300, 2400) }.planned()
  expect found.earliest == 120 and found.windows == [Window { start: 300, end: 1920 }]
}
