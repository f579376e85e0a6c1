import ./src/units { Celsius, Percent }
import ./tests/helpers {
  Records, hour, paint_with, plan_at, primer, records_at, sample, sheet_text, steady, summer_air,
  summer_paint, window,
}

test "at a steady temperature, the window is just what the sheet says" {
  expect plan_at(2 * hour, steady(0, 100 * hour, 15)) == Plan {
    verdict: :paint,
    windows: [window(8 * hour, 48 * hour)],
    earliest: 8 * hour,
    latest: 48 * hour,
    cured_percent: 25,
    gap_minutes: 0,
    hot_minutes: 0,
  }
}

test "the sunny side is ready sooner than the shaded one, and needs sanding sooner" {
  expect plan_at(0, steady(0, 100 * hour, 25)).windows == [window(4 * hour, 24 * hour)]
  expect plan_at(0, steady(0, 100 * hour, 5)).windows == [window(16 * hour, 96 * hour)]
}

test "progress at different temperatures adds up" {
  // Two hours at 25 C are half of the wait, which leaves half of 16 hours.
  expect plan_at(0, steady(0, 2 * hour, 25) + steady(3 * hour, 30 * hour, 5)).earliest == 10 * hour
}

test "a cold night adds nothing toward readiness, and has no window" {
  next_day = steady(14 * hour, 30 * hour, 15)
  long_night = steady(0, 4 * hour, 15) + steady(5 * hour, 13 * hour, 4.9) + next_day
  expect plan_at(0, long_night).windows == [window(18 * hour, 30 * hour)]

  short_night = steady(0, 9 * hour, 15) + steady(10 * hour, 13 * hour, 4.9) + next_day
  expect plan_at(0, short_night).windows
    == [window(8 * hour, 9 * hour), window(14 * hour, 30 * hour)]

  frozen = plan_at(50 * hour, steady(0, 60 * hour, 4.9))
  expect frozen.verdict == :no_window_yet and frozen.earliest is none and frozen.cured_percent == 0
}

test "a gap puts off the earliest time, and brings the latest forward" {
  // Ten hours of gap use up as much of the maximum wait as twenty at 15 C.
  found = plan_at(14 * hour, steady(0, 2 * hour, 15) + steady(12 * hour, 100 * hour, 15))
  expect found.windows == [window(18 * hour, 38 * hour)] and found.gap_minutes == 10 * hour
}

test "no window comes within an hour of a sample that's too near the dew point or too humid" {
  var samples = steady(0, 30 * hour, 15)
  samples[12] = Sample { at: 12 * hour, steel: 15, air: 20, humidity: 61 }  // Dew at 12.3 C.
  samples[20].humidity = 85.1
  expect plan_at(0, samples).windows
    == [window(8 * hour, 11 * hour), window(13 * hour, 19 * hour), window(21 * hour, 30 * hour)]
}

test "a damp reading closes the present window, whatever was forecast" {
  damp = Sample { at: 10 * hour - 1, steel: 15, air: 16, humidity: 84 }
  readings = steady(0, 9 * hour, 15) + [damp]
  records = Records { now: 10 * hour, readings, forecast: steady(0, 20 * hour, 15) }
  expect records.planned(primer()).windows == [window(11 * hour, 20 * hour)]
}

// It's dry and 20 C in every reading, and in the forecast from minute 840 on.
fn plan_with_point_at_660(
  now: Minute,
  point: Sample,
  last_reading: Minute = 600,
  rules: Rules = primer(),
) -> Plan {
  last = Sample { at: last_reading, steel: 20, air: 20, humidity: 50 }
  readings = steady(0, 11 * hour, 20).filter(reading => reading.at < last_reading) + [last]
  forecast = [point] + steady(14 * hour, 20 * hour, 20)
  Records { now, readings, forecast, forecast_spacing: 3 * hour }.planned(rules)
}

const wet_at_660 = Sample { at: 660, steel: 10, air: 12, humidity: 95 }

test "a wet forecast point still closes the window once its time has come" {
  expect plan_with_point_at_660(each(659, 660), wet_at_660).windows
    == [window(14 * hour, 20 * hour)]
  expect plan_with_point_at_660(690, wet_at_660, last_reading: 659).windows
    == [window(14 * hour, 20 * hour)]
}

test "records that are further apart than either spacing leave a gap, wherever now falls" {
  // There's nothing between the reading at minute 600 and the forecast point at 840.
  records = Records {
    now: each(600, 659, 660, 661),
    readings: steady(0, 10 * hour, 20),
    forecast: [sample(8 * hour, 20)] + steady(14 * hour, 20 * hour, 20),
    forecast_spacing: 3 * hour,
  }

  expect records.planned(primer()).windows == [window(14 * hour, 20 * hour)]
  expect records.planned(paint_with("at 5 C: 11 h to 48 h")).earliest == 15 * hour
}

test "a reading overrules what was forecast for its minute or before" {
  now = each(660, 661)
  expect plan_with_point_at_660(now, wet_at_660, last_reading: now).windows
    == [window(now, 20 * hour)]
}

test "a cold or hot forecast point still counts against the coat once its time has come" {
  now = each(659, 660)
  rules = paint_with("at 5 C: 12 h to 48 h\nat 20 C: 12 h to 48 h\nat 30 C: 6 h to 24 h")
  cold = plan_with_point_at_660(now, Sample { ..wet_at_660, steel: 4.9 }, rules: rules)
  expect cold.earliest == 16 * hour

  // The four hours around the point count double, as does the time past the forecast.
  hot = plan_with_point_at_660(now, Sample { ..wet_at_660, steel: 30 }, rules: rules)
  expect hot.latest == 32 * hour
}

test "sanding is needed from the moment that the maximum wait runs out" {
  expect plan_at(47 * hour, steady(0, 100 * hour, 15)).windows == [window(47 * hour, 48 * hour)]
  late = plan_at(48 * hour, steady(0, 100 * hour, 15))
  expect late.verdict == :sand_first and late.windows.is_empty() and late.cured_percent == 100
}

test "with no records, sanding is needed after the hottest row's maximum wait" {
  expect plan_at(23 * hour, []).verdict == :no_window_yet
  expect plan_at(24 * hour, []).verdict == :sand_first
}

test "a cold spell that outlasts the maximum wait is seen coming" {
  expect plan_at(0, steady(0, 96 * hour, 0)).verdict == :will_need_sanding
  expect plan_at(0, steady(0, 95 * hour, 0)).verdict == :no_window_yet
}

test "a paint with no maximum wait never needs sanding" {
  samples = steady(0, 8 * hour, 20) + steady(9000 * hour, 9005 * hour, 20)
  found = plan_at(9000 * hour, samples, paint_with("at 5 C: 8 h to unlimited"))
  expect found.windows == [window(9000 * hour, 9005 * hour)] and found.latest is none
}

test "the maximum wait halves for each 10 C, or part of 10 C, over the hottest row" {
  (steel, end) = each<(Celsius, Int)>((40, 32), (40.1, 16), (50, 16), (50.1, 8), (65, 4))
  expect plan_at(0, steady(0, 40 * hour, steel, summer_air), summer_paint()).windows
    == [window(2 * hour, end * hour)]
}

test "on very hot steel, the maximum wait runs out before the coat is ready" {
  found = plan_at(0, steady(0, 40 * hour, 80, summer_air), summer_paint())
  expect found.earliest == 120 and found.latest == 120
  expect found.windows.is_empty() and found.verdict == :will_need_sanding

  hottest = plan_at(0, steady(0, 40 * hour, 150, summer_air), summer_paint())
  expect hottest.earliest == 120 and hottest.latest == 1
  expect hottest.windows.is_empty() and hottest.verdict == :will_need_sanding
}

test "a hot spell uses up its share of the maximum wait, and is reported" {
  samples = steady(0, 3 * hour, 55, summer_air) + steady(4 * hour, 40 * hour, 40, summer_air)
  found = plan_at(0, samples, summer_paint())
  expect found.windows == [window(2 * hour, 20 * hour)] and found.hot_minutes == 4 * hour
}

test "hot minutes are counted up to the shortened latest time" {
  found = plan_at(0, steady(0, 2 * hour, 60) + steady(3 * hour, 100 * hour, 25))
  expect found.windows.is_empty() and found.latest == 90 and found.hot_minutes == 90
}

test "an unlimited wait stays unlimited on hot steel" {
  rules = paint_with("at 10 C: 24 h to unlimited\nat 40 C: 2 h to unlimited")
  found = plan_at(0, steady(0, 40 * hour, 80, summer_air), rules)
  expect found.windows == [window(2 * hour, 40 * hour)] and found.latest is none
}

// Plans for minute 600, with 30 C forecast from 660 on. Each earlier record is a time and the
// steel's temperature.
fn plan_after_gap(readings: [(Minute, Celsius)], points: [(Minute, Celsius)] = []) -> Plan {
  old_forecast = points.map(((at, steel)) => sample(at, steel, summer_air))
  Records {
    now: 600,
    readings: readings.map(((at, steel)) => sample(at, steel, summer_air)),
    forecast: old_forecast + steady(660, 2400, 30, summer_air),
  }.planned(summer_paint())
}

test "a whole gap ages as a hot record at either end does" {
  expect plan_after_gap([(0, 30), (600, 30)]).latest == 1920

  (first, last) = each<(Celsius, Celsius)>((55, 30), (30, 55), (45, 55), (55, 45))
  found = plan_after_gap([(0, first), (600, last)])
  expect found.latest == 480 and found.verdict == :sand_first
}

test "a whole gap ages as a hot forecast point inside it does, unless a reading overrules it" {
  readings = each<List<(Minute, Celsius)>>([(0, 30)], [(0, 30), (600, 30)])
  found = plan_after_gap(readings, points: [(300, 55)])
  expect found.latest == 480 and found.verdict == :sand_first

  expect plan_after_gap([(0, 30), (300, 30)], points: [(300, 55)]).latest == 1920
}

test "a hot record from before the coat still ages the gap that follows it" {
  found = plan_after_gap([(-180, 55), (600, 30)])
  expect found.latest == 480 and found.hot_minutes == 0
  expect plan_after_gap([], points: [(-180, 55)]).latest == 480

  // A cooler reading ends that gap.
  expect plan_after_gap([(-180, 55), (-60, 30)]).latest == 1920
}

test "the time before the first record, and after the last, ages as that record does" {
  begins_hot = [sample(600, 55, summer_air)] + steady(660, 2400, 30, summer_air)
  expect plan_at(each(0, 600), begins_hot, summer_paint()).latest == 480

  // Two hours use a sixteenth of the wait, and the rest goes four times as fast.
  ends_hot = steady(0, 120, 30, summer_air) + [sample(180, 55, summer_air)]
  expect plan_at(each(0, 540), ends_hot, summer_paint()).latest == 120 + 450
}

test "a hot forecast point at either end of time ages the one gap that there is" {
  forecast = [sample(each(-end_of_time, end_of_time), 55, summer_air)]
  expect Records { now: each(0, end_of_time), forecast }.planned(summer_paint()).latest == 480
}

test "a record that's hotter than the sheet is reported even with a gap on each side" {
  lasting = paint_with("at 25 C: 4 h to 32 d")
  samples = steady(0, hour, 25)
    + [sample(3 * hour, 75), sample(5 * hour, 75)]
    + steady(7 * hour, 100 * hour, 25)
  now = each(0, 4 * hour, 12 * hour)
  expect plan_at(now, samples, lasting).hot_minutes == 2

  // The primer's maximum wait runs out in the gap before them, so they come too late to count.
  found = plan_at(now, samples)
  expect found.latest == 103 and found.hot_minutes == 0

  // The reading is stale, so the point that has come due is in a gap.
  point = Sample { ..wet_at_660, steel: 75 }
  expect plan_with_point_at_660(690, point, rules: lasting).hot_minutes == 1
}

test "a wait that has to be rounded loses a minute at each end, on the safe side" {
  found = plan_at(0, steady(0, 100 * hour, 20), paint_with("at 20 C: 37 h to 41 h"))
  expect found.windows == [window(37 * hour + 1, 41 * hour - 1)]
}

test "a halved wait that has to be rounded loses a minute too" {
  // Five halvings of 36 hours leave 67 minutes.
  expect plan_at(0, steady(0, 100 * hour, 55), paint_with("at 5 C: 1 h to 36 h")).latest == 66
}

test "weather from before the coat counts for nothing" {
  expect plan_at(-5 * hour, steady(-50 * hour, 100 * hour, 15)).windows
    == [window(8 * hour, 48 * hour)]
}

test "a bad sample is refused" {
  samples = steady(0, 2 * hour, 15) + steady(3 * hour, 9 * hour, -127)
  expect plan_at(5 * hour, samples) fails BadInput { input: :reading(3), fault: :bad_temperature }
}

// The weather is the same at minutes 0 and 600, and the paint's margin is 1 C.
fn winter_plan(steel: Celsius, air: Celsius, humidity: Percent) -> Plan {
  rows = "at -20 C: 1 h to 10 d\nat 10 C: 1 h to 10 d"
  rules = sheet.compile(sheet_text(rows, min_curing: "-20 C", margin: "1 C"))
  samples = [0, 600].map(at => Sample { at, steel, air, humidity })
  Records { ..records_at(0, samples), reading_spacing: 600, forecast_spacing: 600 }.planned(rules)
}

test "in freezing air, the margin is kept from the frost point" {
  expect winter_plan(-9.7, -10, 85).windows == [window(hour, 10 * hour)]
  frosted = winter_plan(each(-9.8, -11), -10, 85)
  expect frosted.windows.is_empty() and frosted.earliest == 60
}

test "it's the dew point that has to be below 0 C for frost, and not the air" {
  expect winter_plan(-5.6, 5, 40).windows == [window(hour, 10 * hour)]
  expect winter_plan(-5.7, 5, 40).windows.is_empty()

  // The dew point is 9.3 C, where the formula over ice would give 8.1 C.
  expect winter_plan(10.3, 20, 50).windows == [window(hour, 10 * hour)]
  expect winter_plan(10.2, 20, 50).windows.is_empty()
}
