// Whole jobs, on the owner's cases and a few more. Times are minutes.

import ../recoat { Job, plan, plan_job }
import ../src/rules { Rules }
import ../src/section { BadInput, Sample, Section, Series }
import ../src/sheet
import ../src/starts { StartSpan }
import ../src/units { Percent }
import ../src/windows { Window }

// In the usual weather, its window is from 120 to 1920.
fn last_coat() -> Rules {
  sheet.compile("""
    product: Primer
    minimum curing temperature: 5 C
    maximum humidity: 85 %
    dew point margin: 3 C
    at 5 C: 2 h to 32 h
    at 40 C: 2 h to 32 h
    """)
}

fn topcoat(max_humidity: Percent = 80, has_drying_times: Bool = true) -> Rules {
  sheet.compile("""
    product: Topcoat
    minimum curing temperature: 10 C
    maximum humidity: {max_humidity} %
    dew point margin: 3 C
    at 10 C: 8 h to 5 d{if has_drying_times { ", dry in 4 h" } else { "" }}
    at 20 C: 4 h to 3 d{if has_drying_times { ", dry in 2 h" } else { "" }}
    """)
}

// The usual weather, for each hour from 0.
fn mild(until: Int = 2400) -> List<Sample> {
  List.filled_by(until / 60 + 1, hour => Sample { at: hour * 60, steel: 20, air: 20, humidity: 40 })
}

fn mild_but(odd: Sample) -> List<Sample> {
  mild().map(sample => if sample.at == odd.at { odd } else { sample })
}

const at_900 = Sample { at: 900, steel: 20, air: 20, humidity: 40 }

// The last coat went on at 0. The samples up to now are readings, and the rest are the forecast.
fn job(samples: [Sample], length: Int = 180, now: Int = 0, paint: Rules = topcoat()) -> Job {
  readings = samples.filter(sample => sample.at <= now)
  forecast = samples.filter(sample => sample.at > now)
  section = Section {
    coated_at: 0,
    readings: Series { samples: readings, max_spacing: 60 },
    forecast: Series { samples: forecast, max_spacing: 60 },
  }

  found = plan_job(last_coat(), section, now, paint, length)
  expect found.plan == plan(last_coat(), section, now)
  found
}

fn span(first: Int, last: Int, dry_at: Int) -> StartSpan { StartSpan { first, last, dry_at } }

test "in steady weather, a job may start until it would outlast the window" {
  found = job(mild())
  expect found.starts == [span(120, 1740, 2040)]
  expect found.verdict == :paint and found.longest_job == 1800
  expect job(mild(), 1800).starts == [span(120, 120, 2040)]

  too_long = job(mild(), 1801)
  expect too_long.starts.is_empty()
  expect too_long.verdict == :will_need_sanding and too_long.longest_job == 1800
}

test "the new coat has to be dry before weather that only it minds" {
  odd = each(Sample { ..at_900, humidity: 82 }, Sample { ..at_900, steel: 9.9 })

  found = job(mild_but(odd))
  expect found.plan.windows == [Window { start: 120, end: 1920 }]
  expect found.starts == [span(120, 540, 840), span(960, 1740, 2040)] and found.longest_job == 960
}

test "the new coat has to be dry before a hole in the forecast" {
  found = job(mild().filter(sample => sample.at != 900))
  expect found.starts == [span(120, 540, 840), span(960, 1740, 2040)] and found.longest_job == 960
}

test "drying at different temperatures adds up" {
  found = job(mild().map(sample => Sample {
    ..sample,
    steel: if sample.at < 660 { 20 } else if sample.at < 840 { 15 } else { 9.5 },
  }))

  expect found.starts == [span(120, 390, 780)] and found.longest_job == 450
}

test "once the job has ended, the last coat's limits no longer matter" {
  found = job(mild_but(Sample { ..at_900, air: 15, humidity: 90 }), paint: topcoat(95))
  expect found.plan.windows == [Window { start: 120, end: 840 }, Window { start: 960, end: 1920 }]
  expect found.starts == [span(120, 660, 960), span(960, 1740, 2040)] and found.longest_job == 960
}

test "the new coat has to be dry by the forecast's last point" {
  found = job(mild(600))
  expect found.starts == [span(120, 300, 600)] and found.longest_job == 360
}

test "with no drying times, the new coat takes its minimum wait to dry" {
  found = job(mild(600), paint: topcoat(has_drying_times: false))
  expect found.starts == [span(120, 180, 600)] and found.longest_job == 240
}

test "a short forecast may have a window but no start yet" {
  found = job(mild(360))
  expect found.starts.is_empty() and found.longest_job == 120
  expect found.verdict == :no_window_yet and found.plan.verdict == :paint
}

test "the starts run out before the window does" {
  expect job(mild(), now: 1740).starts == [span(1740, 1740, 2040)]

  late = job(mild(), now: 1741)
  expect late.starts.is_empty() and late.verdict == :will_need_sanding and late.longest_job == 179

  too_late = job(mild(), now: 1920)
  expect too_late.starts.is_empty() and too_late.verdict == :sand_first
  expect too_late.longest_job == 0
}

test "a job's verdict doesn't allow for its length or its drying" {
  // The forecast reaches the latest time, but ends before the coat could dry.
  expect job(mild(1980), now: 1740).verdict == :will_need_sanding
  expect job(mild(2040), now: 1740).verdict == :paint

  // Only two hours of the maximum wait are left for a job of three.
  expect job(mild(1860), now: 1800).verdict == :no_window_yet
}

test "a job's length has to be from a minute to a year" {
  length = each(0, -1, 525_601, Int.min_value(), Int.max_value())
  expect job(mild(), length) fails BadInput { input: :length, fault: :bad_length }
  expect job(mild(), 525_600).starts.is_empty()
  expect job(mild(), 1).starts == [span(120, 1919, 2040)]
}

test "other input is refused as it is for a plan" {
  dead = mild_but(Sample { ..at_900, humidity: 0 })
  expect job(dead) fails BadInput { input: :forecast_point(14), fault: :bad_humidity }
  expect job(dead, 0) fails BadInput { input: :length, fault: :bad_length }
}

test "the new paint may be the last coat's" {
  expect job(mild(600), paint: last_coat()).starts == [span(120, 300, 600)]
}

test "with no forecast there's no start" {
  found = job(each(mild(600), []), now: 600)
  expect found.starts.is_empty() and found.longest_job == 0 and found.verdict == :no_window_yet
}

test "the longest job may be longer than any that can be asked for" {
  paint = sheet.compile("""
    product: Lasting paint
    minimum curing temperature: 5 C
    maximum humidity: 85 %
    dew point margin: 3 C
    at 40 C: 2 h to unlimited
    """)
  readings = [Sample { at: 0, steel: 40, air: 25, humidity: 40 }]
  forecast = [Sample { ..readings[0], at: 600_000 }]
  section = Section {
    coated_at: 0,
    readings: Series { samples: readings, max_spacing: 60 },
    forecast: Series { samples: forecast, max_spacing: 600_000 },
  }

  found = plan_job(paint, section, 0, paint, 525_600)
  expect found.starts == [span(120, 74_280, 600_000)] and found.longest_job == 599_760
  expect plan_job(paint, section, 0, paint, 599_760) fails BadInput {
    input: :length,
    fault: :bad_length,
  }
}
