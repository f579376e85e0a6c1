// Follows a coat through the weather, toward the end of its minimum wait and of its maximum.

import ./progress { Run, total }
import ./rules {
  Rules, fastest_aging, gap_is_the_worst_case, hottest_row_cures_fastest, slowest_curing,
  whole_wait,
}
import ./timeline { Stretch, are_in_order }
import ./units { Time }

// How much of the minimum wait passes between two times, at the least.
pub spec fn cured(rules: Rules, weather: [Stretch], from: Int, until: Int) -> Int {
  weather.sum(each => slowest_curing(rules, each.conditions) * overlap(each, from, until))
}

// How much of the maximum wait passes between two times, at the most.
pub spec fn aged(rules: Rules, weather: [Stretch], from: Int, until: Int) -> Int {
  weather.sum(each => fastest_aging(rules, each.conditions) * overlap(each, from, until))
}

spec fn overlap(stretch: Stretch, from: Int, until: Int) -> Int {
  max(0, min(stretch.end, until) - max(stretch.start, from))
}

pub spec fn has_come(time: Int?, minute: Int) -> Bool { time is some(at) and at <= minute }

// Returns the first minute that begins with the minimum wait over.
pub fn earliest_time(rules: Rules, weather: [Stretch], coated_at: Time) -> Time? {
  proved require are_in_order(weather)
  claim every minute: Time {
    has_come(result, minute) == (cured(rules, weather, coated_at, minute) >= whole_wait)
  }

  progress.time_of_reaching(curing_runs(rules, weather), coated_at, whole_wait)
}

// Returns the first minute that ends with more than the maximum wait used up.
pub fn latest_time(rules: Rules, weather: [Stretch], coated_at: Time) -> Time? {
  proved require are_in_order(weather)
  claim every minute: Time {
    has_come(result, minute) == (aged(rules, weather, coated_at, minute + 1) > whole_wait)
  }

  past = try progress.time_of_reaching(aging_runs(rules, weather), coated_at, whole_wait + 1)
  past - 1
}

// Returns how much of the minimum wait has passed by now, rounded down and at most 100.
pub fn cured_percent(rules: Rules, weather: [Stretch], coated_at: Time, now: Time) -> Int {
  proved require are_in_order(weather)
  claim 0 <= result <= 100
  claim (result == 100) == (cured(rules, weather, coated_at, now) >= whole_wait)

  made = progress.made(curing_runs(rules, weather), coated_at, now)
  Int(min(made, whole_wait) * 100 / whole_wait)
}

fn curing_runs(rules: Rules, weather: [Stretch]) -> List<Run> {
  proved require are_in_order(weather)
  claim progress.are_in_order(result)
  claim every from: Int, until: Int {
    total(result, from, until) == cured(rules, weather, from, until)
  }

  weather.map(each => Run {
    start: each.start,
    end: each.end,
    rate: rules.curing_rate(each.conditions),
  })
}

fn aging_runs(rules: Rules, weather: [Stretch]) -> List<Run> {
  proved require are_in_order(weather)
  claim progress.are_in_order(result)
  claim every from: Int, until: Int {
    total(result, from, until) == aged(rules, weather, from, until)
  }

  weather.map(each => Run {
    start: each.start,
    end: each.end,
    rate: rules.aging_rate(each.conditions),
  })
}

// The minutes between two times when the steel is known to have been warm enough to cure.
spec fn warm_minutes(rules: Rules, weather: [Stretch], from: Int, until: Int) -> Int {
  weather.sum(each => {
    is_warm = each.conditions is some(known) and known.coldest_steel >= rules.limits.min_curing
    if is_warm { overlap(each, from, until) } else { 0 }
  })
}

// However long the cold spells and the gaps, a coat isn't ready until it has been warm for at least
// the shortest wait on its sheet.
pub proof fn only_warm_time_cures(rules: Rules, weather: [Stretch], from: Int, until: Int) {
  spec shortest = rules.rows[rules.rows.size - 1].min_wait

  claim cured(rules, weather, from, until) * shortest
    <= warm_minutes(rules, weather, from, until) * whole_wait
  claim if cured(rules, weather, from, until) >= whole_wait {
    warm_minutes(rules, weather, from, until) >= shortest
  }

  if weather.last() is some(last) {
    only_warm_time_cures(rules, weather[..weather.size - 1], from, until)
    hottest_row_cures_fastest(rules, last.conditions)
  }
}

// If any stretches become gaps, the coat is ready no sooner, and needs sanding no later.
pub proof fn gaps_never_help(
  rules: Rules,
  full: [Stretch],
  patchy: [Stretch],
  from: Int,
  until: Int,
) {
  require patchy.size == full.size
  require every i in 0..full.size {
    patchy[i] == full[i] or patchy[i] == Stretch { ..full[i], conditions: none }
  }

  claim cured(rules, patchy, from, until) <= cured(rules, full, from, until)
  claim aged(rules, patchy, from, until) >= aged(rules, full, from, until)

  if full.last() is some(last) {
    gaps_never_help(rules, full[..full.size - 1], patchy[..full.size - 1], from, until)
    if last.conditions is some(known) { gap_is_the_worst_case(rules, known) }
  }
}
