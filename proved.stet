// Rules that follow from the claims of `plan` and `plan_job`. Nothing calls them, but `stet prove`
// proves them.

part proofs/outages

import ./recoat { plan, plan_job }
import ./src/curing {
  aging_adds_up, drying_keeps_to_the_sheet, gaps_keep_heat, has_come, knowing_less_never_helps,
  progress_keeps_to_the_sheet,
}
import ./src/rules {
  Conditions, Rules, ages_as_steel_it_reached, fastest_aging, is_gap_over, max_wait_at, whole_wait,
}
import ./src/section { Sample, Section }
import ./src/starts { StartSpan, offers }
import ./src/timeline {
  Stretch, cover_all_time, describes, evidence, evidence_is_in_order, exposure_at,
  gaps_have_hottest_records, hottest_record_stands, is_weather_between, is_worst_of,
  known_only_near_records,
}
import ./src/units { SheetTemperature, end_of_time, in_fahrenheit }
import ./src/windows { covers, fit_by_every_record, is_fit_at, suits }

// Whatever the weather, no window begins before the shortest wait on the sheet is over, or lasts
// past the longest. This is in plain minutes, so it doesn't depend on how progress is counted.
pub proof fn windows_keep_to_the_sheet(rules: Rules, section: Section, now: Int, minute: Int) {
  require section.makes_sense(now)
  claim if plan(rules, section, now) returns found and covers(found.windows, minute) {
    minute >= section.coated_at + rules.rows[rules.rows.size - 1].min_wait
      and if rules.rows[0].max_wait is some(longest) { minute < section.coated_at + longest }
  }

  if plan(rules, section, now) returns found and covers(found.windows, minute) {
    weather = timeline.stretches(section, now)
    progress_keeps_to_the_sheet(rules, weather, section.coated_at, minute)
    progress_keeps_to_the_sheet(rules, weather, section.coated_at, minute + 1)
  }
}

// A record at least this hot speaks for the minute.
pub spec fn has_record_as_hot_as(
  steel: SheetTemperature,
  section: Section,
  now: Int,
  minute: Int,
) -> Bool {
  any record in section.readings.samples + section.forecast.samples {
    section.speaks_for(record, minute, now) and in_fahrenheit(record.steel) >= steel
  }
}

// No minute ages more slowly than a record that speaks for it, even in a gap, and no gap ages more
// slowly than the hottest row.
pub proof fn no_minute_ages_too_slowly(
  rules: Rules,
  section: Section,
  now: Int,
  minute: Int,
  steel: SheetTemperature,
) {
  require section.makes_sense(now) and -end_of_time <= minute < end_of_time
  claim if timeline.stretches(section, now) returns weather
      and max_wait_at(rules, steel) is some(wait) {
    exposure = exposure_at(weather, minute)
    is_assumed = exposure is :gap(_) and steel <= rules.hottest_row().steel
    if has_record_as_hot_as(steel, section, now, minute) or is_assumed {
      fastest_aging(rules, exposure) * wait >= whole_wait
    }
  }

  if timeline.stretches(section, now) returns weather {
    hottest_record_stands(weather, section, now, minute)
    ages_as_steel_it_reached(rules, exposure_at(weather, minute), steel)
  }
}

// Once records this hot have spoken for longer than their maximum wait, shortened if they're hotter
// than the sheet, there's never another window. This too is in plain minutes.
pub proof fn heat_ends_the_windows(
  rules: Rules,
  section: Section,
  now: Int,
  steel: SheetTemperature,
  from: Int,
  until: Int,
) {
  require section.makes_sense(now) and section.coated_at <= from and until <= end_of_time
  require max_wait_at(rules, steel) is some(wait) and until - from > wait
  require every minute in from..until { has_record_as_hot_as(steel, section, now, minute) }
  claim if plan(rules, section, now) returns found {
    every minute: Int {
      if covers(found.windows, minute) { minute < until - 1 }
    }
  }

  if plan(rules, section, now) returns found and max_wait_at(rules, steel) is some(wait) {
    weather = timeline.stretches(section, now)
    prove every minute in from..until {
      fastest_aging(rules, exposure_at(weather, minute)) * wait >= whole_wait
    } by {
      no_minute_ages_too_slowly(rules, section, now, minute, steel)
    }

    aging_adds_up(rules, weather, section.coated_at, from, until, wait)
    prove has_come(found.latest, until - 1)
  }
}

// If the sensor was out between two times, all of that time ages at least as a point that was
// forecast inside it, whatever was read before or since. So if it outlasted that point's maximum
// wait, the coat needs sanding.
pub proof fn forecast_heat_outlasts_an_outage(
  rules: Rules,
  section: Section,
  now: Int,
  point: Sample,
  from: Int,
  until: Int,
) {
  require section.makes_sense(now) and section.forecast.samples.has(point)
  require -end_of_time <= from < point.at < until <= now
  require until - from > section.readings.max_spacing
  require every reading in section.readings.samples { reading.at <= from or reading.at >= until }

  claim if timeline.stretches(section, now) returns weather
      and max_wait_at(rules, in_fahrenheit(point.steel)) is some(wait) {
    every minute in from..until {
      fastest_aging(rules, exposure_at(weather, minute)) * wait >= whole_wait
    }
  }

  claim if plan(rules, section, now) returns found
      and max_wait_at(rules, in_fahrenheit(point.steel)) is some(wait) {
    if section.coated_at <= from and until - from > wait { found.verdict is :sand_first }
  }

  steel = in_fahrenheit(point.steel)
  prove every minute in from..until { section.speaks_for(point, minute, now) }
  if timeline.stretches(section, now) returns weather and max_wait_at(rules, steel) is some(wait) {
    prove every minute in from..until {
      fastest_aging(rules, exposure_at(weather, minute)) * wait >= whole_wait
    } by {
      no_minute_ages_too_slowly(rules, section, now, minute, steel)
    }

    if plan(rules, section, now) returns found and section.coated_at <= from {
      aging_adds_up(rules, weather, section.coated_at, from, until, wait)
      prove if until - from > wait { has_come(found.latest, until - 1) }
    }
  }
}

// The two differ only in that `patchy` may lack some readings and forecast points.
pub spec fn lacks_records_of(patchy: Section, full: Section) -> Bool {
  patchy.coated_at == full.coated_at
    and patchy.readings.max_spacing == full.readings.max_spacing
    and patchy.forecast.max_spacing == full.forecast.max_spacing
    and (every reading in patchy.readings.samples { full.readings.samples.has(reading) })
    and every point in patchy.forecast.samples { full.forecast.samples.has(point) }
}

// No reading at or before this minute is near enough to a later one, or to now, to bridge it.
pub spec fn leaves_gap_at(section: Section, minute: Int, now: Int) -> Bool {
  readings = section.readings.samples
  spacing = section.readings.max_spacing
  every before in readings {
    if before.at <= minute {
      now - before.at > spacing
        and every after in readings { after.at <= minute or after.at - before.at > spacing }
    }
  }
}

// Any number of records are missing, and each has left a gap. One that leaves no gap isn't an
// outage, since the caller has said that its neighbors may speak for it.
pub spec fn is_outage(patchy: Section, full: Section, now: Int) -> Bool {
  lacks_records_of(patchy, full)
    and (every reading in full.readings.samples {
      patchy.readings.samples.has(reading) or leaves_gap_at(patchy, reading.at, now)
    })
    and every point in full.forecast.samples {
      patchy.forecast.samples.has(point) or not patchy.has_records_around(point.at)
    }
}

// For instance, it's an outage if the sensor has been silent for longer than the spacing.
pub proof fn silence_is_an_outage(patchy: Section, full: Section, now: Int, from: Int, until: Int) {
  require lacks_records_of(patchy, full) and patchy.forecast == full.forecast
  require from + full.readings.max_spacing <= until <= now
  require patchy.readings.samples
    == full.readings.samples.filter(each => not from <= each.at <= until)
  claim is_outage(patchy, full, now)
}

// No record that's missing was hotter than the sheet's hottest row.
pub spec fn keeps_hot_records(rules: Rules, patchy: Section, full: Section) -> Bool {
  limit = rules.hottest_row().steel
  (every reading in full.readings.samples {
    in_fahrenheit(reading.steel) <= limit or patchy.readings.samples.has(reading)
  })
    and every point in full.forecast.samples {
      in_fahrenheit(point.steel) <= limit or patchy.forecast.samples.has(point)
    }
}

// If records go missing and leave gaps, the coat is ready no sooner. Unless one was hotter than the
// sheet, it also needs sanding no later, and no minute is offered that wouldn't have been.
pub proof fn lost_records_never_help(rules: Rules, full: Section, patchy: Section, now: Int) {
  require full.makes_sense(now) and patchy.makes_sense(now) and is_outage(patchy, full, now)

  claim if plan(rules, full, now) returns informed and plan(rules, patchy, now) returns guessed {
    (if guessed.earliest is some(late) { has_come(informed.earliest, late) })
      and if keeps_hot_records(rules, patchy, full) {
        (if informed.latest is some(late) { has_come(guessed.latest, late) })
          and every minute: Int {
            if covers(guessed.windows, minute) { covers(informed.windows, minute) }
          }
      }
  }

  if plan(rules, full, now) returns informed and plan(rules, patchy, now) returns guessed {
    less = timeline.stretches(patchy, now)
    more = timeline.stretches(full, now)
    only_leaves_gaps(patchy, full, now, less, more)
    if guessed.earliest is some(late) {
      knowing_less_never_helps(rules, more, less, full.coated_at, late)
      prove has_come(informed.earliest, late)
    }

    if informed.latest is some(late) and keeps_hot_records(rules, patchy, full) {
      heat_survives(rules, patchy, full, now, less, more)
      knowing_less_never_helps(rules, more, less, full.coated_at, late + 1)
      prove has_come(guessed.latest, late)
    }
  }
}

// From a span's first start until its last coat is dry, there are always records near enough on
// both sides, and none of them is too cold, too humid or too wet for the new paint.
pub proof fn wet_paint_meets_no_bad_record(
  rules: Rules,
  section: Section,
  now: Int,
  new_paint: Rules,
  length: Int,
  span: StartSpan,
  minute: Int,
  record: Sample,
) {
  require section.makes_sense(now) and span.first <= minute < span.dry_at
  claim if plan_job(rules, section, now, new_paint, length) returns job and job.starts.has(span) {
    section.has_records_around(minute)
      and if section.speaks_for(record, minute, now) { suits(new_paint.limits, record) }
  }

  if plan_job(rules, section, now, new_paint, length) returns job and job.starts.has(span) {
    weather = timeline.stretches(section, now)
    prove offers(job.starts, span.first)
    prove covers(job.plan.windows, span.first)
    prove minute >= now and is_fit_at(new_paint, weather, minute)
    known_only_near_records(weather, section, now, minute)
    if section.speaks_for(record, minute, now) {
      fit_by_every_record(new_paint, weather, section, now, minute, record)
    }
  }
}

// A coat is never called dry before the shortest drying time on its sheet has passed since the
// job's end, nor after the forecast's last point. This is in plain minutes.
pub proof fn dry_times_keep_to_the_sheet_and_the_forecast(
  rules: Rules,
  section: Section,
  now: Int,
  new_paint: Rules,
  length: Int,
  span: StartSpan,
) {
  spec hottest = new_paint.rows[new_paint.rows.size - 1]

  require section.makes_sense(now)

  claim if plan_job(rules, section, now, new_paint, length) returns job and job.starts.has(span) {
    span.dry_at >= span.last + length + (hottest.dry_in else hottest.min_wait)
      and section.forecast.samples.last() is some(point)
      and span.dry_at <= point.at
  }

  if plan_job(rules, section, now, new_paint, length) returns job and job.starts.has(span) {
    weather = timeline.stretches(section, now)
    drying_keeps_to_the_sheet(new_paint, weather, span.last + length, span.dry_at)
    prove span.dry_at >= span.last + length + hottest.drying_time()
    prove offers(job.starts, span.first)
    prove span.dry_at > now and is_fit_at(new_paint, weather, span.dry_at - 1)
    known_only_near_records(weather, section, now, span.dry_at - 1)
  }
}
