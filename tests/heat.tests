// Steel that's known to be hotter than the sheet's hottest row. Heat in a gap is in gaps.tests.

import ../src/units { Celsius }
import ./helpers { hour, paint_with, plan_at, steady, summer_air, summer_paint, window }

test "the maximum wait halves for each 10 C, or part of 10 C, over the hottest row" {
  (steel, end) = each<(Celsius, Int)>((40, 32), (40.1, 16), (50, 16), (50.1, 8), (65, 4))
  expect plan_at(0, steady(0, 40 * hour, steel, summer_air), summer_paint()).windows
    == [window(2 * hour, end * hour)]
}

test "on very hot steel, the maximum wait runs out before the coat is ready" {
  found = plan_at(0, steady(0, 40 * hour, 80, summer_air), summer_paint())
  expect found.earliest == 120 and found.latest == 120
  expect found.windows.is_empty() and found.verdict == :will_need_sanding

  hottest = plan_at(0, steady(0, 40 * hour, 150, summer_air), summer_paint())
  expect hottest.earliest == 120 and hottest.latest == 1
  expect hottest.windows.is_empty() and hottest.verdict == :will_need_sanding
}

test "a hot spell uses up its share of the maximum wait, and is reported" {
  samples = steady(0, 3 * hour, 55, summer_air) + steady(4 * hour, 40 * hour, 40, summer_air)
  found = plan_at(0, samples, summer_paint())
  expect found.windows == [window(2 * hour, 20 * hour)] and found.hot_minutes == 4 * hour
}

test "hot minutes are counted up to the shortened latest time" {
  found = plan_at(0, steady(0, 2 * hour, 60) + steady(3 * hour, 100 * hour, 25))
  expect found.windows.is_empty() and found.latest == 90 and found.hot_minutes == 90
}

test "an unlimited wait stays unlimited on hot steel" {
  rules = paint_with("at 10 C: 24 h to unlimited\nat 40 C: 2 h to unlimited")
  found = plan_at(0, steady(0, 40 * hour, 80, summer_air), rules)
  expect found.windows == [window(2 * hour, 40 * hour)] and found.latest is none
}

test "a halved wait that has to be rounded loses a minute too" {
  // Five halvings of 36 hours leave 67 minutes.
  expect plan_at(0, steady(0, 100 * hour, 55), paint_with("at 5 C: 1 h to 36 h")).latest == 66
}
