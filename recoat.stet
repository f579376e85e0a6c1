// Finds the hours when another coat of paint may go on. Compile a paint's data sheet once, with
// `compile`, and then call `plan` for a section whenever its readings or its forecast change.

import ./src/progress { Run }
import ./src/rules { Rules, whole_wait }
import ./src/section { BadInput, Section }
import ./src/sheet
import ./src/timeline { Stretch }
import ./src/units { Minute, Time, end_of_time }
import ./src/windows { Window, fit_windows }

pub type Verdict =
  // There's at least one window, which may begin later than now.
  | paint
  // The forecast has no window, but one may come after it ends.
  | no_window_yet
  // By the forecast, the maximum wait will run out before there's a window.
  | will_need_sanding
  // The maximum wait has run out, or may have in a gap.
  | sand_first

pub data Plan {
  verdict: Verdict,

  // When the next coat may go on, from now on and in order.
  windows: List<Window>,

  // When the minimum wait is over. It's none if that's not by the end of the forecast.
  earliest: Minute?,

  // When the maximum wait runs out, so that any later coat needs sanding first. Time past the
  // forecast counts as a gap. It's none if the paint has no maximum wait.
  latest: Minute?,

  // How much of the minimum wait has passed by now, from 0 to 100 and rounded down.
  cured_percent: Int,

  // The minutes from the last coat until now that are gaps in the readings.
  gap_minutes: Int,

  // The minutes from the last coat until `latest` when the steel was, or is forecast to be, hotter
  // than the sheet's hottest row. They count as that row, so with any, `latest` may be too late.
  hot_minutes: Int,
}

// Works out when a section may have its next coat. The plan keeps no pointer to the arguments.
export fn plan(rules: Rules, section: Section, now: Minute) -> Plan fails BadInput {
  section.check(now)

  coated_at = section.coated_at
  stretches = timeline.stretches(section, now)
  curing = stretches.map(each => run_of(each, rules.curing_rate(each.conditions)))
  aging = stretches.map(each => run_of(each, rules.aging_rate(each.conditions)))

  // Using up exactly the whole maximum wait is allowed, and the minute that goes past it isn't.
  earliest = progress.time_of_reaching(curing, coated_at, whole_wait)
  latest = progress.time_of_reaching(aging, coated_at, whole_wait + 1).map(past => past - 1)
  deadline = latest else end_of_time

  windows = match earliest {
    some(ready) => fit_windows(rules, stretches, max(ready, now), deadline)
    none => []
  }

  forecast_end = stretches[stretches.size - 1].start
  cured = min(progress.made(curing, coated_at, now), whole_wait)
  Plan {
    verdict: verdict_for(windows, latest, now, forecast_end),
    windows,
    earliest,
    latest,
    cured_percent: Int(cured * 100 / whole_wait),
    gap_minutes: gap_minutes(stretches, coated_at, now),
    hot_minutes: hot_minutes(rules, stretches, coated_at, deadline),
  }
}

fn run_of(stretch: Stretch, rate: rules.Rate) -> Run {
  Run { start: stretch.start, end: stretch.end, rate }
}

fn verdict_for(windows: [Window], latest: Minute?, now: Minute, forecast_end: Minute) -> Verdict {
  if not windows.is_empty() { return :paint }

  match latest {
    some(deadline) if deadline <= now => :sand_first
    some(deadline) if deadline <= forecast_end => :will_need_sanding
    else => :no_window_yet
  }
}

fn gap_minutes(stretches: [Stretch], from: Time, until: Time) -> Int {
  stretches.sum(each => if each.conditions is none { each.minutes_within(from, until) } else { 0 })
}

fn hot_minutes(rules: Rules, stretches: [Stretch], from: Time, until: Time) -> Int {
  hottest = rules.hottest_row().steel
  stretches.sum(each => match each.conditions {
    some(known) if known.warmest_steel > hottest => each.minutes_within(from, until)
    else => 0
  })
}
