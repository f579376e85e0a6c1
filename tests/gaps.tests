// Gaps in the records, and the heat that ages them.

import ../recoat { Plan }
import ../src/units { Celsius, Minute, end_of_time }
import ./helpers {
  Records, hour, paint_with, plan_at, primer, sample, span, steady, summer_air, summer_paint,
  window,
}

test "a gap puts off the earliest time, and brings the latest forward" {
  // Ten hours of gap use up as much of the maximum wait as twenty at 15 C.
  found = plan_at(14 * hour, steady(0, 2 * hour, 15) + steady(12 * hour, 100 * hour, 15))
  expect found.windows == [window(18 * hour, 38 * hour)] and found.gap_minutes == 10 * hour
}

test "with no records, sanding is needed after the hottest row's maximum wait" {
  expect plan_at(23 * hour, []).verdict == :no_window_yet
  expect plan_at(24 * hour, []).verdict == :sand_first
}

test "records that are further apart than either spacing leave a gap, wherever now falls" {
  // There's nothing between the reading at minute 600 and the forecast point at 840.
  records = Records {
    now: each(600, 659, 660, 661),
    readings: steady(0, 10 * hour, 20),
    forecast: [sample(8 * hour, 20)] + steady(14 * hour, 20 * hour, 20),
    forecast_spacing: 3 * hour,
  }

  expect records.planned(primer()).windows == [window(14 * hour, 20 * hour)]
  expect records.planned(paint_with("at 5 C: 11 h to 48 h")).earliest == 15 * hour
}

// Plans for minute 600, with 30 C forecast from 660 on. Each earlier record is a time and the
// steel's temperature.
fn plan_after_gap(readings: [(Minute, Celsius)], points: [(Minute, Celsius)] = []) -> Plan {
  old_forecast = points.map(((at, steel)) => sample(at, steel, summer_air))
  Records {
    now: 600,
    readings: readings.map(((at, steel)) => sample(at, steel, summer_air)),
    forecast: old_forecast + steady(660, 2400, 30, summer_air),
  }.planned(summer_paint())
}

test "a whole gap ages as a hot record at either end does" {
  expect plan_after_gap([(0, 30), (600, 30)]).latest == 1920

  (first, last) = each<(Celsius, Celsius)>((55, 30), (30, 55), (45, 55), (55, 45))
  found = plan_after_gap([(0, first), (600, last)])
  expect found.latest == 480 and found.verdict == :sand_first
}

test "a whole gap ages as a hot forecast point inside it does, unless a reading overrules it" {
  readings = each<List<(Minute, Celsius)>>([(0, 30)], [(0, 30), (600, 30)])
  found = plan_after_gap(readings, points: [(300, 55)])
  expect found.latest == 480 and found.verdict == :sand_first

  expect plan_after_gap([(0, 30), (300, 30)], points: [(300, 55)]).latest == 1920
}

test "a hot record from before the coat still ages the gap that follows it" {
  found = plan_after_gap([(-180, 55), (600, 30)])
  expect found.latest == 480 and found.hot_minutes == 0
  expect plan_after_gap([], points: [(-180, 55)]).latest == 480

  // A cooler reading ends that gap.
  expect plan_after_gap([(-180, 55), (-60, 30)]).latest == 1920
}

test "the time before the first record, and after the last, ages as that record does" {
  begins_hot = [sample(600, 55, summer_air)] + steady(660, 2400, 30, summer_air)
  expect plan_at(each(0, 600), begins_hot, summer_paint()).latest == 480

  // Two hours use a sixteenth of the wait, and the rest goes four times as fast.
  ends_hot = steady(0, 120, 30, summer_air) + [sample(180, 55, summer_air)]
  expect plan_at(each(0, 540), ends_hot, summer_paint()).latest == 120 + 450
}

test "a hot forecast point at either end of time ages the one gap that there is" {
  forecast = [sample(each(-end_of_time, end_of_time), 55, summer_air)]
  expect Records { now: each(0, end_of_time), forecast }.planned(summer_paint()).latest == 480
}

test "a record that's hotter than the sheet is reported even with a gap on each side" {
  lasting = paint_with("at 25 C: 4 h to 32 d")
  samples = steady(0, hour, 25)
    + [sample(3 * hour, 75), sample(5 * hour, 75)]
    + steady(7 * hour, 100 * hour, 25)
  now = each(0, 4 * hour, 12 * hour)
  expect plan_at(now, samples, lasting).hot_minutes == 2

  // The primer's maximum wait runs out in the gap before them, so they come too late to count.
  found = plan_at(now, samples)
  expect found.latest == 103 and found.hot_minutes == 0
}

// Now is 600, and the steel is 40 C in every other record.
fn with_point_at_300(steel: Celsius, reading_times: [Int]) -> Records {
  Records {
    now: 600,
    readings: reading_times.map(at => sample(at, 40, summer_air)),
    forecast: [sample(300, steel, summer_air)] + steady(660, 2400, 40, summer_air),
  }
}

test "heat that was forecast in a gap still calls for sanding once the sensor is back" {
  found = with_point_at_300(65, each<List<Int>>([0], [0, 600])).planned(summer_paint())
  expect found.verdict == :sand_first and found.latest == 240
}

test "a hot point ages its gap and is reported, even before the first reading" {
  records = with_point_at_300(45, each<List<Int>>([0, 600], [600]))
  found = records.planned(summer_paint())
  expect found.windows == [window(720, 1320)] and found.hot_minutes == 1
  expect records.planned_job(summer_paint(), summer_paint(), 180).starts == [span(720, 1140, 1440)]
}

test "a cold point doesn't slow its gap's aging" {
  expect with_point_at_300(0, [0, 600]).planned(summer_paint()).windows == [window(720, 1920)]
}

test "only a reading for its minute, or two close ones around it, overrule a hot point" {
  (times, start, end, hot_minutes) = each<(List<Int>, Int, Int, Int)>(
    ([0, 300, 600], 720, 1920, 0),
    ([0, 270, 330, 600], 660, 1920, 0),
    (List.filled_by(11, i => i * hour), 600, 1920, 0),
    ([0, 270, 331, 600], 720, 1859, 1),
  )

  found = with_point_at_300(45, times).planned(summer_paint())
  expect found.windows == [window(start, end)] and found.hot_minutes == hot_minutes
}
