// When a whole job can start.

import ../recoat { Job }
import ../src/rules { Rules }
import ../src/section { BadInput, Sample }
import ../src/sheet
import ./helpers {
  Records, mild_air, paint_with, records_at, sample, sheet_text, span, steady, summer_air, window,
}

// In fair weather, its window is from 120 to 1920.
fn last_coat() -> Rules { paint_with("at 5 C: 2 h to 32 h\nat 40 C: 2 h to 32 h") }

const drying_rows = "at 10 C: 8 h to 5 d, dry in 4 h\nat 20 C: 4 h to 3 d, dry in 2 h"

fn topcoat(max_humidity: Str = "80 %", rows: Str = drying_rows) -> Rules {
  sheet.compile(sheet_text(rows, min_curing: "10 C", max_humidity: max_humidity))
}

const fair = steady(0, 2400, 20, mild_air)
const at_900 = sample(900, 20, mild_air)

fn fair_until(end: Int) -> List<Sample> { fair.filter(each => each.at <= end) }

fn fair_but(odd: Sample) -> List<Sample> {
  fair.map(each => if each.at == odd.at { odd } else { each })
}

fn job(samples: [Sample], length: Int = 180, now: Int = 0, paint: Rules = topcoat()) -> Job {
  records_at(now, samples).planned_job(last_coat(), paint, length)
}

test "in steady weather, a job may start until it would outlast the window" {
  found = job(fair)
  expect found.starts == [span(120, 1740, 2040)]
  expect found.verdict == :paint and found.longest_job == 1800
  expect job(fair, 1800).starts == [span(120, 120, 2040)]

  too_long = job(fair, 1801)
  expect too_long.starts.is_empty()
  expect too_long.verdict == :will_need_sanding and too_long.longest_job == 1800
}

test "the new coat has to be dry before weather that only it minds" {
  odd = each(Sample { ..at_900, humidity: 82 }, Sample { ..at_900, steel: 9.9 })

  found = job(fair_but(odd))
  expect found.plan.windows == [window(120, 1920)]
  expect found.starts == [span(120, 540, 840), span(960, 1740, 2040)] and found.longest_job == 960
}

test "the new coat has to be dry before a hole in the forecast" {
  found = job(fair.filter(each => each.at != 900))
  expect found.starts == [span(120, 540, 840), span(960, 1740, 2040)] and found.longest_job == 960
}

test "drying at different temperatures adds up" {
  cooling =
    steady(0, 600, 20, mild_air) + steady(660, 780, 15, mild_air) + steady(840, 2400, 9.5, mild_air)
  found = job(cooling)
  expect found.starts == [span(120, 390, 780)] and found.longest_job == 450
}

test "once the job has ended, the last coat's limits no longer matter" {
  found = job(fair_but(Sample { ..at_900, air: 15, humidity: 90 }), paint: topcoat("95 %"))
  expect found.plan.windows == [window(120, 840), window(960, 1920)]
  expect found.starts == [span(120, 660, 960), span(960, 1740, 2040)] and found.longest_job == 960
}

test "the new coat has to be dry by the forecast's last point" {
  found = job(fair_until(600))
  expect found.starts == [span(120, 300, 600)] and found.longest_job == 360
}

test "with no drying times, the new coat takes its minimum wait to dry" {
  paint = topcoat(rows: "at 10 C: 8 h to 5 d\nat 20 C: 4 h to 3 d")
  found = job(fair_until(600), paint: paint)
  expect found.starts == [span(120, 180, 600)] and found.longest_job == 240
}

test "a short forecast may have a window but no start yet" {
  found = job(fair_until(360))
  expect found.starts.is_empty() and found.longest_job == 120
  expect found.verdict == :no_window_yet and found.plan.verdict == :paint
}

test "the starts run out before the window does" {
  expect job(fair, now: 1740).starts == [span(1740, 1740, 2040)]

  late = job(fair, now: 1741)
  expect late.starts.is_empty() and late.verdict == :will_need_sanding and late.longest_job == 179

  too_late = job(fair, now: 1920)
  expect too_late.starts.is_empty() and too_late.verdict == :sand_first
  expect too_late.longest_job == 0
}

test "a job's verdict doesn't allow for its length or its drying" {
  // The forecast reaches the latest time, but ends before the coat could dry.
  expect job(fair_until(1980), now: 1740).verdict == :will_need_sanding
  expect job(fair_until(2040), now: 1740).verdict == :paint

  // Only two hours of the maximum wait are left for a job of three.
  expect job(fair_until(1860), now: 1800).verdict == :no_window_yet
}

test "a job's length has to be from a minute to a year" {
  length = each(0, -1, 525_601, Int.min_value(), Int.max_value())
  expect job(fair, length) fails BadInput { input: :length, fault: :bad_length }
  expect job(fair, 525_600).starts.is_empty()
  expect job(fair, 1).starts == [span(120, 1919, 2040)]
}

test "other input is refused as it is for a plan" {
  dead = fair_but(Sample { ..at_900, humidity: 0 })
  expect job(dead) fails BadInput { input: :forecast_point(14), fault: :bad_humidity }
  expect job(dead, 0) fails BadInput { input: :length, fault: :bad_length }
}

test "the new paint may be the last coat's" {
  expect job(fair_until(600), paint: last_coat()).starts == [span(120, 300, 600)]
}

test "with no forecast there's no start" {
  found = job(each(fair_until(600), []), now: 600)
  expect found.starts.is_empty() and found.longest_job == 0 and found.verdict == :no_window_yet
}

test "the longest job may be longer than any that can be asked for" {
  paint = paint_with("at 40 C: 2 h to unlimited")
  samples = [0, 600_000].map(at => sample(at, 40, summer_air))
  records = Records { ..records_at(0, samples), forecast_spacing: 600_000 }

  found = records.planned_job(paint, paint, 525_600)
  expect found.starts == [span(120, 74_280, 600_000)] and found.longest_job == 599_760
  expect records.planned_job(paint, paint, 599_760) fails BadInput {
    input: :length,
    fault: :bad_length,
  }
}
