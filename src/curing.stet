// Follows a coat through the weather, toward the end of its minimum wait and of its maximum.

import ./progress { Run, total }
import ./rules { Rules, fastest_aging, slowest_curing, whole_wait }
import ./timeline { Stretch, are_in_order }
import ./units { Time }

// How much of the minimum wait passes between two times, at the least.
pub spec fn cured(rules: Rules, weather: [Stretch], from: Int, until: Int) -> Int {
  weather.sum(each => slowest_curing(rules, each.conditions) * overlap(each, from, until))
}

// How much of the maximum wait passes between two times, at the most.
pub spec fn aged(rules: Rules, weather: [Stretch], from: Int, until: Int) -> Int {
  weather.sum(each => fastest_aging(rules, each.conditions) * overlap(each, from, until))
}

spec fn overlap(stretch: Stretch, from: Int, until: Int) -> Int {
  max(0, min(stretch.end, until) - max(stretch.start, from))
}

pub spec fn has_come(time: Int?, minute: Int) -> Bool { time is some(at) and at <= minute }

// Returns the first minute that begins with the minimum wait over.
pub fn earliest_time(rules: Rules, weather: [Stretch], coated_at: Time) -> Time? {
  proved require are_in_order(weather)
  claim every minute: Time {
    has_come(result, minute) == (cured(rules, weather, coated_at, minute) >= whole_wait)
  }

  progress.time_of_reaching(curing_runs(rules, weather), coated_at, whole_wait)
}

// Returns the first minute that ends with more than the maximum wait used up.
pub fn latest_time(rules: Rules, weather: [Stretch], coated_at: Time) -> Time? {
  proved require are_in_order(weather)
  claim every minute: Time {
    has_come(result, minute) == (aged(rules, weather, coated_at, minute + 1) > whole_wait)
  }

  past = try progress.time_of_reaching(aging_runs(rules, weather), coated_at, whole_wait + 1)
  past - 1
}

// Returns how much of the minimum wait has passed by now, rounded down and at most 100.
pub fn cured_percent(rules: Rules, weather: [Stretch], coated_at: Time, now: Time) -> Int {
  proved require are_in_order(weather)

  made = progress.made(curing_runs(rules, weather), coated_at, now)
  Int(min(made, whole_wait) * 100 / whole_wait)
}

fn curing_runs(rules: Rules, weather: [Stretch]) -> List<Run> {
  proved require are_in_order(weather)
  claim progress.are_in_order(result)
  claim every from: Int, until: Int {
    total(result, from, until) == cured(rules, weather, from, until)
  }

  weather.map(each => Run {
    start: each.start,
    end: each.end,
    rate: rules.curing_rate(each.conditions),
  })
}

fn aging_runs(rules: Rules, weather: [Stretch]) -> List<Run> {
  proved require are_in_order(weather)
  claim progress.are_in_order(result)
  claim every from: Int, until: Int {
    total(result, from, until) == aged(rules, weather, from, until)
  }

  weather.map(each => Run {
    start: each.start,
    end: each.end,
    rate: rules.aging_rate(each.conditions),
  })
}
