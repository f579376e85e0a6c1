import ./src/section { Sample, Series }
import ./src/units { Celsius, Percent }

const hour = 60

fn paint_with(rows: Str) -> Rules {
  sheet.compile("""
    product: Test paint
    minimum curing temperature: 5 C
    maximum humidity: 85 %
    dew point margin: 3 C
    {rows}
    """)
}

fn primer() -> Rules {
  paint_with("at 5 C: 16 h to 96 h\nat 15 C: 8 h to 48 h\nat 25 C: 4 h to 24 h")
}

// Samples for each hour from `first` through `last`, in air whose frost point is -8.1 C.
fn dry(first: Int, last: Int, steel: Celsius) -> List<Sample> {
  List.filled_by(last - first + 1, i => Sample {
    at: (first + i) * hour,
    steel,
    air: 0,
    humidity: 50,
  })
}

// Plans for a coat at hour 0. The samples up to now are readings, and the rest are the forecast.
fn plan_at(now_hour: Int, samples: [Sample], rules: Rules = primer()) -> Plan {
  now = now_hour * hour
  readings = samples.filter(sample => sample.at <= now)
  forecast = samples.filter(sample => sample.at > now)
  section = Section {
    coated_at: 0,
    readings: Series { samples: readings, max_spacing: hour },
    forecast: Series { samples: forecast, max_spacing: hour },
  }

  plan(rules, section, now)
}

fn hours(start: Int, end: Int) -> Window { Window { start: start * hour, end: end * hour } }

test "at a steady temperature, the window is just what the sheet says" {
  expect plan_at(2, dry(0, 100, 15)) == Plan {
    verdict: :paint,
    windows: [hours(8, 48)],
    earliest: 8 * hour,
    latest: 48 * hour,
    cured_percent: 25,
    gap_minutes: 0,
    hot_minutes: 0,
  }
}

test "the sunny side is ready sooner than the shaded one, and needs sanding sooner" {
  expect plan_at(0, dry(0, 100, 25)).windows == [hours(4, 24)]
  expect plan_at(0, dry(0, 100, 5)).windows == [hours(16, 96)]
}

test "progress at different temperatures adds up" {
  // Two hours at 25 C are half of the wait, which leaves half of 16 hours.
  expect plan_at(0, dry(0, 2, 25) + dry(3, 30, 5)).earliest == 10 * hour
}

test "a cold night adds nothing toward readiness, and has no window" {
  expect plan_at(0, dry(0, 4, 15) + dry(5, 13, 4.9) + dry(14, 30, 15)).windows == [hours(18, 30)]
  expect plan_at(0, dry(0, 9, 15) + dry(10, 13, 4.9) + dry(14, 30, 15)).windows
    == [hours(8, 9), hours(14, 30)]

  frozen = plan_at(50, dry(0, 60, 4.9))
  expect frozen.verdict == :no_window_yet and frozen.earliest is none and frozen.cured_percent == 0
}

test "a gap puts off the earliest time, and brings the latest forward" {
  // Ten hours of gap use up as much of the maximum wait as twenty at 15 C.
  found = plan_at(14, dry(0, 2, 15) + dry(12, 100, 15))
  expect found.windows == [hours(18, 38)] and found.gap_minutes == 10 * hour
}

test "no window comes within an hour of a sample that's too near the dew point or too humid" {
  var samples = dry(0, 30, 15)
  samples[12] = Sample { at: 12 * hour, steel: 15, air: 20, humidity: 61 }  // Dew at 12.3 C.
  samples[20].humidity = 85.1
  expect plan_at(0, samples).windows == [hours(8, 11), hours(13, 19), hours(21, 30)]
}

test "a damp reading closes the present window, whatever was forecast" {
  readings = dry(0, 9, 15) + [Sample { at: 10 * hour - 1, steel: 15, air: 16, humidity: 84 }]
  forecast = dry(0, 20, 15)
  section = Section {
    coated_at: 0,
    readings: Series { samples: readings, max_spacing: hour },
    forecast: Series { samples: forecast, max_spacing: hour },
  }

  expect plan(primer(), section, 10 * hour).windows == [hours(11, 20)]
}

// It's dry and 20 C in every reading, and in the forecast from minute 840 on.
fn plan_with_point_at_660(
  now: Minute,
  point: Sample,
  last_reading: Minute = 600,
  rules: Rules = primer(),
) -> Plan {
  last = Sample { at: last_reading, steel: 20, air: 20, humidity: 50 }
  readings = dry(0, 11, 20).filter(reading => reading.at < last_reading) + [last]
  forecast = [point] + dry(14, 20, 20)
  section = Section {
    coated_at: 0,
    readings: Series { samples: readings, max_spacing: hour },
    forecast: Series { samples: forecast, max_spacing: 3 * hour },
  }

  plan(rules, section, now)
}

const wet_at_660 = Sample { at: 660, steel: 10, air: 12, humidity: 95 }

test "a wet forecast point still closes the window once its time has come" {
  expect plan_with_point_at_660(each(659, 660), wet_at_660).windows == [hours(14, 20)]
  expect plan_with_point_at_660(690, wet_at_660, last_reading: 659).windows == [hours(14, 20)]
}

test "records that are further apart than either spacing leave a gap, wherever now falls" {
  // There's nothing between the reading at minute 600 and the forecast point at 840.
  readings = dry(0, 10, 20)
  forecast = dry(8, 8, 20) + dry(14, 20, 20)
  section = Section {
    coated_at: 0,
    readings: Series { samples: readings, max_spacing: hour },
    forecast: Series { samples: forecast, max_spacing: 3 * hour },
  }

  now = each(600, 659, 660, 661)
  expect plan(primer(), section, now).windows == [hours(14, 20)]
  expect plan(paint_with("at 5 C: 11 h to 48 h"), section, now).earliest == 15 * hour
}

test "a reading overrules what was forecast for its minute or before" {
  now = each(660, 661)
  expect plan_with_point_at_660(now, wet_at_660, last_reading: now).windows
    == [Window { start: now, end: 20 * hour }]
}

test "a cold or hot forecast point still counts against the coat once its time has come" {
  now = each(659, 660)
  rules = paint_with("at 5 C: 12 h to 48 h\nat 20 C: 12 h to 48 h\nat 30 C: 6 h to 24 h")
  cold = plan_with_point_at_660(now, Sample { ..wet_at_660, steel: 4.9 }, rules: rules)
  expect cold.earliest == 16 * hour

  // The four hours around the point count double, as does the time past the forecast.
  hot = plan_with_point_at_660(now, Sample { ..wet_at_660, steel: 30 }, rules: rules)
  expect hot.latest == 32 * hour
}

test "sanding is needed from the moment that the maximum wait runs out" {
  expect plan_at(47, dry(0, 100, 15)).windows == [hours(47, 48)]
  late = plan_at(48, dry(0, 100, 15))
  expect late.verdict == :sand_first and late.windows.is_empty() and late.cured_percent == 100
}

test "with no records, sanding is needed after the hottest row's maximum wait" {
  expect plan_at(23, []).verdict == :no_window_yet
  expect plan_at(24, []).verdict == :sand_first
}

test "a cold spell that outlasts the maximum wait is seen coming" {
  expect plan_at(0, dry(0, 96, 0)).verdict == :will_need_sanding
  expect plan_at(0, dry(0, 95, 0)).verdict == :no_window_yet
}

test "a paint with no maximum wait never needs sanding" {
  found = plan_at(9000, dry(0, 8, 20) + dry(9000, 9005, 20), paint_with("at 5 C: 8 h to unlimited"))
  expect found.windows == [hours(9000, 9005)] and found.latest is none
}

// The air is 25 C and 40%.
fn summer(first: Int, last: Int, steel: Celsius) -> List<Sample> {
  dry(first, last, steel).map(sample => Sample { ..sample, air: 25, humidity: 40 })
}

fn topcoat() -> Rules { paint_with("at 10 C: 24 h to 14 d\nat 40 C: 2 h to 32 h") }

test "the maximum wait halves for each 10 C, or part of 10 C, over the hottest row" {
  (steel, end) = each<(Celsius, Int)>((40, 32), (40.1, 16), (50, 16), (50.1, 8), (65, 4))
  expect plan_at(0, summer(0, 40, steel), topcoat()).windows == [hours(2, end)]
}

test "on very hot steel, the maximum wait runs out before the coat is ready" {
  found = plan_at(0, summer(0, 40, 80), topcoat())
  expect found.earliest == 120 and found.latest == 120
  expect found.windows.is_empty() and found.verdict == :will_need_sanding

  hottest = plan_at(0, summer(0, 40, 150), topcoat())
  expect hottest.earliest == 120 and hottest.latest == 1
  expect hottest.windows.is_empty() and hottest.verdict == :will_need_sanding
}

test "a hot spell uses up its share of the maximum wait, and is reported" {
  found = plan_at(0, summer(0, 3, 55) + summer(4, 40, 40), topcoat())
  expect found.windows == [hours(2, 20)] and found.hot_minutes == 4 * hour
}

test "hot minutes are counted up to the shortened latest time" {
  found = plan_at(0, dry(0, 2, 60) + dry(3, 100, 25))
  expect found.windows.is_empty() and found.latest == 90 and found.hot_minutes == 90
}

test "an unlimited wait stays unlimited on hot steel" {
  rules = paint_with("at 10 C: 24 h to unlimited\nat 40 C: 2 h to unlimited")
  found = plan_at(0, summer(0, 40, 80), rules)
  expect found.windows == [hours(2, 40)] and found.latest is none
}

// Plans for hour 10, with 30 C forecast for each hour from 11 to 40 after any other points.
fn plan_after_gap(readings: [Sample], points: [Sample] = []) -> Plan {
  forecast = points + summer(11, 40, 30)
  section = Section {
    coated_at: 0,
    readings: Series { samples: readings, max_spacing: hour },
    forecast: Series { samples: forecast, max_spacing: hour },
  }

  plan(topcoat(), section, 10 * hour)
}

test "a whole gap ages as a hot record at either end does" {
  expect plan_after_gap(summer(0, 0, 30) + summer(10, 10, 30)).latest == 1920

  (first, last) = each<(Celsius, Celsius)>((55, 30), (30, 55), (45, 55), (55, 45))
  found = plan_after_gap(summer(0, 0, first) + summer(10, 10, last))
  expect found.latest == 480 and found.verdict == :sand_first
}

test "a whole gap ages as a hot forecast point inside it does, unless a reading overrules it" {
  found = plan_after_gap(summer(0, 0, 30) + each([], summer(10, 10, 30)), summer(5, 5, 55))
  expect found.latest == 480 and found.verdict == :sand_first

  expect plan_after_gap(summer(0, 0, 30) + summer(5, 5, 30), summer(5, 5, 55)).latest == 1920
}

test "a hot record from before the coat still ages the gap that follows it" {
  found = plan_after_gap(summer(-3, -3, 55) + summer(10, 10, 30))
  expect found.latest == 480 and found.hot_minutes == 0
  expect plan_after_gap([], summer(-3, -3, 55)).latest == 480

  // A cooler reading ends that gap.
  expect plan_after_gap(summer(-3, -3, 55) + summer(-1, -1, 30)).latest == 1920
}

test "the time before the first record, and after the last, ages as that record does" {
  expect plan_at(each(0, 10), summer(10, 10, 55) + summer(11, 40, 30), topcoat()).latest == 480

  // Two hours use a sixteenth of the wait, and the rest goes four times as fast.
  expect plan_at(each(0, 9), summer(0, 2, 30) + summer(3, 3, 55), topcoat()).latest == 120 + 450
}

test "a hot forecast point at either end of time ages the one gap that there is" {
  forecast = [Sample { at: each(-end_of_time, end_of_time), steel: 55, air: 25, humidity: 40 }]
  section = Section {
    coated_at: 0,
    readings: Series { samples: [], max_spacing: hour },
    forecast: Series { samples: forecast, max_spacing: hour },
  }

  expect plan(topcoat(), section, each(0, end_of_time)).latest == 480
}

test "a record that's hotter than the sheet is reported even with a gap on each side" {
  lasting = paint_with("at 25 C: 4 h to 32 d")
  samples = dry(0, 1, 25) + dry(3, 3, 75) + dry(5, 5, 75) + dry(7, 100, 25)
  now_hour = each(0, 4, 12)
  expect plan_at(now_hour, samples, lasting).hot_minutes == 2

  // The primer's maximum wait runs out in the gap before them, so they come too late to count.
  found = plan_at(now_hour, samples)
  expect found.latest == 103 and found.hot_minutes == 0

  // The reading is stale, so the point that has come due is in a gap.
  point = Sample { ..wet_at_660, steel: 75 }
  expect plan_with_point_at_660(690, point, rules: lasting).hot_minutes == 1
}

test "a wait that has to be rounded loses a minute at each end, on the safe side" {
  found = plan_at(0, dry(0, 100, 20), paint_with("at 20 C: 37 h to 41 h"))
  expect found.windows == [Window { start: 37 * hour + 1, end: 41 * hour - 1 }]
}

test "a halved wait that has to be rounded loses a minute too" {
  // Five halvings of 36 hours leave 67 minutes.
  expect plan_at(0, dry(0, 100, 55), paint_with("at 5 C: 1 h to 36 h")).latest == 66
}

test "weather from before the coat counts for nothing" {
  expect plan_at(-5, dry(-50, 100, 15)).windows == [hours(8, 48)]
}

test "a bad sample is refused" {
  expect plan_at(5, dry(0, 2, 15) + dry(3, 9, -127)) fails BadInput {
    input: :reading(3),
    fault: :bad_temperature,
  }
}

// The weather is the same at minutes 0 and 600, and the paint's margin is 1 C.
fn winter_plan(steel: Celsius, air: Celsius, humidity: Percent) -> Plan {
  rules = sheet.compile("""
    product: Winter paint
    minimum curing temperature: -20 C
    maximum humidity: 85 %
    dew point margin: 1 C
    at -20 C: 1 h to 10 d
    at 10 C: 1 h to 10 d
    """)
  readings = [Sample { at: 0, steel, air, humidity }]
  forecast = [Sample { at: 600, steel, air, humidity }]
  section = Section {
    coated_at: 0,
    readings: Series { samples: readings, max_spacing: 600 },
    forecast: Series { samples: forecast, max_spacing: 600 },
  }

  plan(rules, section, 0)
}

test "in freezing air, the margin is kept from the frost point" {
  expect winter_plan(-9.7, -10, 85).windows == [hours(1, 10)]
  frosted = winter_plan(each(-9.8, -11), -10, 85)
  expect frosted.windows.is_empty() and frosted.earliest == 60
}

test "it's the dew point that has to be below 0 C for frost, and not the air" {
  expect winter_plan(-5.6, 5, 40).windows == [hours(1, 10)]
  expect winter_plan(-5.7, 5, 40).windows.is_empty()

  // The dew point is 9.3 C, where the formula over ice would give 8.1 C.
  expect winter_plan(10.3, 20, 50).windows == [hours(1, 10)]
  expect winter_plan(10.2, 20, 50).windows.is_empty()
}
