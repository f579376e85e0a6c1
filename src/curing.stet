// Follows a coat through the weather, as it dries and as its minimum and maximum waits pass.

import ./progress { Run, runs_are_in_order, total }
import ./rules {
  Rules, coldest_row_ages_slowest, fastest_aging, gap_is_the_worst_case, hottest_row_cures_fastest,
  hottest_row_dries_fastest, is_gap_over, slowest_curing, slowest_drying, whole_wait,
}
import ./timeline { Stretch, cover_all_time, exposure_at, stretches_are_in_order }
import ./units { Time, end_of_time, in_fahrenheit }

// How much of the minimum wait passes between two times, at the least.
pub spec fn cured(rules: Rules, weather: [Stretch], from: Int, until: Int) -> Int {
  weather.sum(each => slowest_curing(rules, each.exposure) * overlap(each, from, until))
}

// How much of the maximum wait passes between two times, at the most.
pub spec fn aged(rules: Rules, weather: [Stretch], from: Int, until: Int) -> Int {
  weather.sum(each => fastest_aging(rules, each.exposure) * overlap(each, from, until))
}

// How much of the drying time passes between two times, at the least.
pub spec fn dried(rules: Rules, weather: [Stretch], from: Int, until: Int) -> Int {
  weather.sum(each => slowest_drying(rules, each.exposure) * overlap(each, from, until))
}

spec fn overlap(stretch: Stretch, from: Int, until: Int) -> Int {
  max(0, min(stretch.end, until) - max(stretch.start, from))
}

pub spec fn has_come(time: Int?, minute: Int) -> Bool { time is some(at) and at <= minute }

// Returns the first minute that begins with the minimum wait over.
pub fn earliest_time(rules: Rules, weather: [Stretch], coated_at: Time) -> Time? {
  proved require stretches_are_in_order(weather)
  claim every minute: Time {
    has_come(result, minute) == (cured(rules, weather, coated_at, minute) >= whole_wait)
  }

  progress.time_of_reaching(curing_runs(rules, weather), coated_at, whole_wait)
}

// Returns the first minute that ends with more than the maximum wait used up.
pub fn latest_time(rules: Rules, weather: [Stretch], coated_at: Time) -> Time? {
  proved require stretches_are_in_order(weather)
  claim every minute: Time {
    has_come(result, minute) == (aged(rules, weather, coated_at, minute + 1) > whole_wait)
  }

  past = try progress.time_of_reaching(aging_runs(rules, weather), coated_at, whole_wait + 1)
  past - 1
}

// Returns how much of the minimum wait has passed by now, rounded down and at most 100.
pub fn cured_percent(rules: Rules, weather: [Stretch], coated_at: Time, now: Time) -> Int {
  proved require stretches_are_in_order(weather)
  claim 0 <= result <= 100
  claim (result == 100) == (cured(rules, weather, coated_at, now) >= whole_wait)

  made = progress.made(curing_runs(rules, weather), coated_at, now)
  Int(min(made, whole_wait) * 100 / whole_wait)
}

fn curing_runs(rules: Rules, weather: [Stretch]) -> List<Run> {
  proved require stretches_are_in_order(weather)
  claim runs_are_in_order(result)
  claim every from: Int, until: Int {
    total(result, from, until) == cured(rules, weather, from, until)
  }

  weather.map(each => Run {
    start: each.start,
    end: each.end,
    rate: rules.curing_rate(each.exposure),
  })
}

fn aging_runs(rules: Rules, weather: [Stretch]) -> List<Run> {
  proved require stretches_are_in_order(weather)
  claim runs_are_in_order(result)
  claim every from: Int, until: Int {
    total(result, from, until) == aged(rules, weather, from, until)
  }

  weather.map(each => Run {
    start: each.start,
    end: each.end,
    rate: rules.aging_rate(each.exposure),
  })
}

pub fn drying_runs(rules: Rules, weather: [Stretch]) -> List<Run> {
  proved require cover_all_time(weather)
  claim runs_are_in_order(result) and every run in result { run.start <= run.end }
  claim every from: Int, until: Int {
    total(result, from, until) == dried(rules, weather, from, until)
  }

  weather.map(each => Run {
    start: each.start,
    end: each.end,
    rate: rules.drying_rate(each.exposure),
  })
}

// The minutes between two times when the steel is known to have been warm enough to cure.
spec fn warm_minutes(rules: Rules, weather: [Stretch], from: Int, until: Int) -> Int {
  weather.sum(each => {
    is_warm = each.exposure is :known(known)
      and in_fahrenheit(known.coldest_steel) >= rules.limits.min_curing
    if is_warm { overlap(each, from, until) } else { 0 }
  })
}

// However long the cold spells and the gaps, a coat isn't ready until it has been warm for at least
// the shortest wait on its sheet.
pub proof fn only_warm_time_cures(rules: Rules, weather: [Stretch], from: Int, until: Int) {
  spec shortest = rules.rows[rules.rows.size - 1].min_wait

  claim cured(rules, weather, from, until) * shortest
    <= warm_minutes(rules, weather, from, until) * whole_wait
  claim if cured(rules, weather, from, until) >= whole_wait {
    warm_minutes(rules, weather, from, until) >= shortest
  }

  if weather.last() is some(last) {
    only_warm_time_cures(rules, weather[..weather.size - 1], from, until)
    hottest_row_cures_fastest(rules, last.exposure)
  }
}

// A longer time never dries the paint less.
pub proof fn longer_dries_more(
  rules: Rules,
  weather: [Stretch],
  from: Int,
  until: Int,
  sooner: Int,
  later: Int,
) {
  claim if sooner <= from and until <= later {
    dried(rules, weather, from, until) <= dried(rules, weather, sooner, later)
  }

  if weather.size > 0 {
    longer_dries_more(rules, weather[..weather.size - 1], from, until, sooner, later)
  }
}

// No weather dries a coat faster than the hottest row does.
pub proof fn drying_keeps_to_the_sheet(rules: Rules, weather: [Stretch], from: Int, until: Int) {
  require stretches_are_in_order(weather) and every each in weather { each.start <= each.end }
  claim dried(rules, weather, from, until) * rules.hottest_row().drying_time()
    <= max(0, min(until, weather.last()?.end else from) - from) * whole_wait

  if weather.last() is some(last) {
    drying_keeps_to_the_sheet(rules, weather[..weather.size - 1], from, until)
    hottest_row_dries_fastest(rules, last.exposure)
  }
}

// Each minute adds what its own weather does, wherever the stretches begin and end.
proof fn one_more_minute(rules: Rules, weather: [Stretch], from: Int, minute: Int) {
  require stretches_are_in_order(weather) and every each in weather { each.start <= each.end }

  spec is_counted = minute >= from and any each in weather { each.start <= minute < each.end }
  spec exposure = exposure_at(weather, minute)

  claim cured(rules, weather, from, minute + 1)
    == cured(rules, weather, from, minute)
      + if is_counted { slowest_curing(rules, exposure) } else { 0 }
  claim aged(rules, weather, from, minute + 1)
    == aged(rules, weather, from, minute)
      + if is_counted { fastest_aging(rules, exposure) } else { 0 }

  if weather.last() is some(last) {
    one_more_minute(rules, weather[..weather.size - 1], from, minute)
  }
}

proof fn every_minute_is_covered(weather: [Stretch], minute: Int) {
  require weather.size > 0 and weather[0].start <= minute < weather[weather.size - 1].end
  require every i in 1..weather.size { weather[i - 1].end == weather[i].start }
  claim any each in weather { each.start <= minute < each.end }

  if minute < weather[weather.size - 1].start {
    every_minute_is_covered(weather[..weather.size - 1], minute)
  }
}

// Each gap in `patchy` still has any heat beyond the sheet that `full` has for the same minutes.
pub spec fn gaps_keep_heat(rules: Rules, patchy: [Stretch], full: [Stretch]) -> Bool {
  every minute: Int {
    guessed = exposure_at(patchy, minute)
    guessed is :known(_) or is_gap_over(rules, guessed, exposure_at(full, minute))
  }
}

// If gaps take the place of any stretches, as when readings go missing, the coat is ready no
// sooner. It needs sanding no later either, if each gap still has any heat that was beyond the
// sheet.
pub proof fn knowing_less_never_helps(
  rules: Rules,
  full: [Stretch],
  patchy: [Stretch],
  from: Time,
  until: Int,
) {
  require cover_all_time(full) and cover_all_time(patchy)
  require every each in patchy { each.exposure is :gap(_) or full.has(each) }
  claim cured(rules, patchy, from, until) <= cured(rules, full, from, until)
  claim if gaps_keep_heat(rules, patchy, full) {
    aged(rules, patchy, from, until) >= aged(rules, full, from, until)
  }

  decreases until - from

  if until > from {
    minute = until - 1
    knowing_less_never_helps(rules, full, patchy, from, minute)
    one_more_minute(rules, full, from, minute)
    one_more_minute(rules, patchy, from, minute)
    if minute < end_of_time { every_minute_is_covered(patchy, minute) }
    guessed = exposure_at(patchy, minute)
    prove guessed is :gap(_) or guessed == exposure_at(full, minute)
    if guessed is :gap(_) {
      gap_is_the_worst_case(rules, guessed, exposure_at(full, minute))
    }
  } else {
    // No time has passed.
    prove cured(rules, patchy, from, until) == 0
  }
}

// No weather cures a coat faster than the hottest row, or ages it more slowly than the coldest.
pub proof fn progress_keeps_to_the_sheet(rules: Rules, weather: [Stretch], from: Time, until: Int) {
  require cover_all_time(weather) and until <= end_of_time
  claim cured(rules, weather, from, until) * rules.rows[rules.rows.size - 1].min_wait
    <= max(0, until - from) * whole_wait
  claim if rules.rows[0].max_wait is some(longest) {
    aged(rules, weather, from, until) * longest >= (until - from) * whole_wait
  }

  decreases until - from

  if until > from {
    minute = until - 1
    progress_keeps_to_the_sheet(rules, weather, from, minute)
    one_more_minute(rules, weather, from, minute)
    every_minute_is_covered(weather, minute)
    hottest_row_cures_fastest(rules, exposure_at(weather, minute))
    coldest_row_ages_slowest(rules, exposure_at(weather, minute))
  }
}

// If each minute from `from` on uses up its share of a wait, then together they do.
pub proof fn aging_adds_up(
  rules: Rules,
  weather: [Stretch],
  coated_at: Time,
  from: Int,
  until: Int,
  wait: Int,
) {
  require cover_all_time(weather) and coated_at <= from and until <= end_of_time and wait > 0
  require every minute in from..until {
    fastest_aging(rules, exposure_at(weather, minute)) * wait >= whole_wait
  }

  claim aged(rules, weather, coated_at, until) * wait >= (until - from) * whole_wait
  decreases until - from

  if until > from {
    minute = until - 1
    aging_adds_up(rules, weather, coated_at, from, minute, wait)
    one_more_minute(rules, weather, coated_at, minute)
    every_minute_is_covered(weather, minute)
  }
}
