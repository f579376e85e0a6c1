// Finds the hours when another coat of paint may go on. Compile a paint's data sheet once, with
// `compile`, and then call `plan` for a section whenever its readings or its forecast change. To
// find when a whole job can start, call `plan_job`.

must only panic explicitly

import ./src/curing { aged, cured, has_come }
import ./src/heat
import ./src/rules { Rules, whole_wait }
import ./src/section { BadInput, Sample, Section }
import ./src/sheet
import ./src/starts { StartSpan, can_start, has_dry_time, is_longest, offers }
import ./src/timeline { Stretch, count_minutes, exposure_at }
import ./src/units { JobLength, Minute, Time, end_of_time, in_fahrenheit }
import ./src/windows { Window, covers, fit_windows, is_fit_at, fit_by_every_record, suits }

// For a job, read "start" in place of "window".
pub type Verdict =
  // There's at least one window, which may begin later than now.
  | paint
  // The forecast has no window, but one may come after it ends.
  | no_window_yet
  // By the forecast, the maximum wait will run out before there's a window.
  | will_need_sanding
  // The maximum wait has run out, or may have in a gap.
  | sand_first

pub data Plan {
  verdict: Verdict,

  // When the next coat may go on, from now on and in order.
  windows: List<Window>,

  // When the minimum wait is over. It's none if that's not by the end of the forecast.
  earliest: Minute?,

  // When the maximum wait runs out, so that any later coat needs sanding first. Time past the
  // forecast counts as a gap. It's none if the paint has no maximum wait.
  latest: Minute?,

  // How much of the minimum wait has passed by now, from 0 to 100 and rounded down.
  cured_percent: Int,

  // The minutes from the last coat until now that are gaps in the readings.
  gap_minutes: Int,

  // The minutes from the last coat until `latest` when the steel was, or is forecast to be, hotter
  // than the sheet's hottest row. They age by a rule of thumb, which halves that row's maximum wait
  // for each 10 C or part of 10 C over it. A row from the paint's maker is better. Of a gap, only
  // the minutes that have such a record are counted.
  hot_minutes: Int,
}

pub data Job {
  verdict: Verdict,

  // When the job may start, in order. No two spans touch.
  starts: List<StartSpan>,

  // The most minutes that a job could take and still have a start, whatever length was asked for.
  // It's 0 if there's no start for any job.
  longest_job: Int,

  // The last coat's plan, for its times and warnings.
  plan: Plan,
}

// Works out when a section may have its next coat. The plan keeps no pointer to the arguments.
export fn plan(rules: Rules, section: Section, now: Minute) -> Plan fails BadInput {
  claim succeeds == section.makes_sense(now)
  claim if fails bad {
    section.has_fault(bad, now) and section.is_first_fault(bad, now)
  }

  // The earliest and latest times are just when the two waits are used up.
  claim if succeeds {
    weather = timeline.stretches(section, now)
    coat = section.coated_at
    every minute: Time {
      is_ready = cured(rules, weather, coat, minute) >= whole_wait
      is_too_late = aged(rules, weather, coat, minute + 1) > whole_wait
      is_ready == has_come(result.earliest, minute)
        and is_too_late == has_come(result.latest, minute)
    }
  }

  // A minute is offered just when it's still to come, it's between those times, and it's fit.
  claim if succeeds {
    every minute: Int {
      covers(result.windows, minute)
        == (minute >= now
          and has_come(result.earliest, minute)
          and not has_come(result.latest, minute)
          and is_fit_at(rules, timeline.stretches(section, now), minute))
    }
  }

  claim if succeeds {
    (result.verdict is :sand_first) == has_come(result.latest, now)
  }

  claim if succeeds { (result.verdict is :paint) == (result.windows.size > 0) }
  claim if succeeds {
    every window in result.windows { window.start < window.end }
  }

  claim if succeeds {
    every i in 1..result.windows.size { result.windows[i - 1].end < result.windows[i].start }
  }

  // A hole in the records is a gap, wherever now falls, so it neither cures nor has a window.
  claim if succeeds {
    every minute: Int {
      is_known = exposure_at(timeline.stretches(section, now), minute) is :known(_)
      if is_known or covers(result.windows, minute) { section.has_records_around(minute) }
    }
  }

  // No window has a minute for which a record on either side is too wet, too humid or too cold.
  claim if succeeds {
    every minute: Int, sample: Sample {
      if covers(result.windows, minute) and section.speaks_for(sample, minute, now) {
        suits(rules.limits, sample)
      }
    }
  }

  // So none touches a reading at which the steel is near the dew or frost point, nor any such
  // forecast point, unless there's a reading for that very minute.
  claim if succeeds {
    every reading in section.readings.samples {
      if covers(result.windows, reading.at) { suits(rules.limits, reading) }
    }
  }

  claim if succeeds {
    every point in section.forecast.samples {
      is_overruled = any reading in section.readings.samples { reading.at == point.at }
      if covers(result.windows, point.at) { suits(rules.limits, point) or is_overruled }
    }
  }

  // If any record between the coat and the latest time is hotter than the sheet, the plan says so.
  claim if succeeds {
    every sample: Sample {
      if section.has_standing_record(sample)
          and section.coated_at <= sample.at < (result.latest else end_of_time)
          and every row in rules.rows { in_fahrenheit(sample.steel) > row.steel } {
        result.hot_minutes > 0
      }
    }
  }

  section.check(now)

  stretches = timeline.stretches(section, now)
  found = plan_in(stretches, rules, section, now)
  spec windows = found.windows

  // Any window has a minute that's before the deadline, so sanding can't be due yet.
  prove if windows.size > 0 { covers(windows, windows[0].start) }

  // The stretches that have conditions are the only ones that can cure or have a window.
  prove every minute: Int {
    if exposure_at(stretches, minute) is :known(_) or covers(windows, minute) {
      section.has_records_around(minute)
    }
  } by {
    timeline.known_only_near_records(stretches, section, now, minute)
  }

  // A minute's stretch allows for every record that speaks for it.
  prove every minute: Int, sample: Sample {
    if covers(windows, minute) and section.speaks_for(sample, minute, now) {
      suits(rules.limits, sample)
    }
  } by {
    fit_by_every_record(rules, stretches, section, now, minute, sample)
  }

  prove every reading in section.readings.samples { section.speaks_for(reading, reading.at, now) }
  prove every point in section.forecast.samples {
    if point.at >= now and every reading in section.readings.samples { reading.at != point.at } {
      section.speaks_for(point, point.at, now)
    }
  }

  found
}

// Works out when a job of `length` minutes can start, so that it all lies in a window of the last
// coat's plan, and the weather suits the new paint until it's dry. `new_paint` may be `rules`
// again. The answer keeps no pointer to the arguments.
export fn plan_job(
  rules: Rules,
  section: Section,
  now: Minute,
  new_paint: Rules,
  length: Int,
) -> Job fails BadInput {
  spec is_good_length = 1 <= length <= 525_600

  claim succeeds == (is_good_length and section.makes_sense(now))
  claim if fails bad {
    if is_good_length {
      section.has_fault(bad, now) and section.is_first_fault(bad, now)
    } else {
      bad == BadInput { input: :length, fault: :bad_length }
    }
  }

  claim if succeeds { result.plan == plan(rules, section, now) }

  // A minute is offered just when the job can start then.
  claim if succeeds {
    weather = timeline.stretches(section, now)
    every start: Int {
      offers(result.starts, start)
        == can_start(result.plan.windows, new_paint, weather, start, length)
    }
  }

  claim if succeeds { starts.spans_are_apart(result.starts) }
  claim if succeeds {
    every span in result.starts {
      has_dry_time(span, new_paint, timeline.stretches(section, now), length)
    }
  }

  claim if succeeds {
    is_longest(result.longest_job, result.plan.windows, new_paint, timeline.stretches(section, now))
  }

  claim if succeeds { (result.verdict is :paint) == (result.starts.size > 0) }
  claim if succeeds {
    (result.verdict is :sand_first) == has_come(result.plan.latest, now)
  }

  minutes = JobLength.of(length) else fail BadInput { input: :length, fault: :bad_length }
  section.check(now)

  stretches = timeline.stretches(section, now)
  last_coat = plan_in(stretches, rules, section, now)
  found = starts.find(last_coat.windows, new_paint, stretches, minutes)

  // Any start is in a window, so sanding can't be due yet.
  prove if found.spans.size > 0 { offers(found.spans, found.spans[0].first) }
  prove if found.spans.size > 0 { covers(last_coat.windows, found.spans[0].first) }

  Job {
    verdict: verdict_for(found.spans.size > 0, last_coat.latest, now, stretches),
    starts: found.spans,
    longest_job: found.longest_job,
    plan: last_coat,
  }
}

// The stretches take most of a call's time, so a job shares them with its plan.
fn plan_in(stretches: [Stretch], rules: Rules, section: Section, now: Time) -> Plan {
  proved require section.makes_sense(now) and timeline.cover_all_time(stretches)

  coated_at = section.coated_at
  earliest = curing.earliest_time(rules, stretches, coated_at)
  latest = curing.latest_time(rules, stretches, coated_at)
  deadline = latest else end_of_time
  windows = match earliest {
    some(ready) => fit_windows(rules, stretches, max(ready, now), deadline)
    none => []
  }

  Plan {
    verdict: verdict_for(windows.size > 0, latest, now, stretches),
    windows,
    earliest,
    latest,
    cured_percent: curing.cured_percent(rules, stretches, coated_at, now),
    gap_minutes: count_minutes(stretches, coated_at, now, exposure => exposure is :gap(_)),
    hot_minutes: heat.hot_minutes(rules.hottest_row().steel, section, stretches, deadline),
  }
}

fn verdict_for(can_paint: Bool, latest: Minute?, now: Minute, weather: [Stretch]) -> Verdict {
  proved require weather.size > 0

  if can_paint { return :paint }

  forecast_end = weather[weather.size - 1].start
  match latest {
    some(deadline) if deadline <= now => :sand_first
    some(deadline) if deadline <= forecast_end => :will_need_sanding
    else => :no_window_yet
  }
}
