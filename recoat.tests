// The waits and the verdict, in dry weather. Each other subject has a file in tests/.

import ./tests/helpers { hour, paint_with, plan_at, steady, window }

test "at a steady temperature, the window is just what the sheet says" {
  expect plan_at(2 * hour, steady(0, 100 * hour, 15)) == Plan {
    verdict: :paint,
    windows: [window(8 * hour, 48 * hour)],
    earliest: 8 * hour,
    latest: 48 * hour,
    cured_percent: 25,
    gap_minutes: 0,
    hot_minutes: 0,
  }
}

test "the sunny side is ready sooner than the shaded one, and needs sanding sooner" {
  expect plan_at(0, steady(0, 100 * hour, 25)).windows == [window(4 * hour, 24 * hour)]
  expect plan_at(0, steady(0, 100 * hour, 5)).windows == [window(16 * hour, 96 * hour)]
}

test "progress at different temperatures adds up" {
  // Two hours at 25 C are half of the wait, which leaves half of 16 hours.
  expect plan_at(0, steady(0, 2 * hour, 25) + steady(3 * hour, 30 * hour, 5)).earliest == 10 * hour
}

test "a cold night adds nothing toward readiness, and has no window" {
  next_day = steady(14 * hour, 30 * hour, 15)
  long_night = steady(0, 4 * hour, 15) + steady(5 * hour, 13 * hour, 4.9) + next_day
  expect plan_at(0, long_night).windows == [window(18 * hour, 30 * hour)]

  short_night = steady(0, 9 * hour, 15) + steady(10 * hour, 13 * hour, 4.9) + next_day
  expect plan_at(0, short_night).windows
    == [window(8 * hour, 9 * hour), window(14 * hour, 30 * hour)]

  frozen = plan_at(50 * hour, steady(0, 60 * hour, 4.9))
  expect frozen.verdict == :no_window_yet and frozen.earliest is none and frozen.cured_percent == 0
}

test "sanding is needed from the moment that the maximum wait runs out" {
  expect plan_at(47 * hour, steady(0, 100 * hour, 15)).windows == [window(47 * hour, 48 * hour)]
  late = plan_at(48 * hour, steady(0, 100 * hour, 15))
  expect late.verdict == :sand_first and late.windows.is_empty() and late.cured_percent == 100
}

test "a cold spell that outlasts the maximum wait is seen coming" {
  expect plan_at(0, steady(0, 96 * hour, 0)).verdict == :will_need_sanding
  expect plan_at(0, steady(0, 95 * hour, 0)).verdict == :no_window_yet
}

test "a paint with no maximum wait never needs sanding" {
  samples = steady(0, 8 * hour, 20) + steady(9000 * hour, 9005 * hour, 20)
  found = plan_at(9000 * hour, samples, paint_with("at 5 C: 8 h to unlimited"))
  expect found.windows == [window(9000 * hour, 9005 * hour)] and found.latest is none
}

test "a wait that has to be rounded loses a minute at each end, on the safe side" {
  found = plan_at(0, steady(0, 100 * hour, 20), paint_with("at 20 C: 37 h to 41 h"))
  expect found.windows == [window(37 * hour + 1, 41 * hour - 1)]
}

test "weather from before the coat counts for nothing" {
  expect plan_at(-5 * hour, steady(-50 * hour, 100 * hour, 15)).windows
    == [window(8 * hour, 48 * hour)]
}
