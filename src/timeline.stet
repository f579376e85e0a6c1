// Joins a section's readings and forecast into one account of the weather at every minute.

import ./rules { Conditions }
import ./section { Sample, Section }
import ./units { Time, end_of_time }

// The minutes from `start` up to, but not including, `end`. In a gap the conditions are none.
pub data Stretch { start: Time, end: Time, conditions: Conditions? }

// Returns a stretch for each pair of neighboring samples, and a gap at each end that reaches to the
// end of time. The section has to have passed its check.
pub fn stretches(section: Section, now: Time) -> List<Stretch> {
  // What was forecast for the past isn't evidence, so it never fills a gap in the readings.
  samples = section.readings.samples + section.forecast.samples.filter(point => point.at > now)

  List.filled_by(samples.size + 1, index => {
    start = if index == 0 { -end_of_time } else { samples[index - 1].at }
    end = if index == samples.size { end_of_time } else { samples[index].at }
    is_known = 0 < index < samples.size and is_bridged(section, now, start, end)
    conditions: Conditions? = if is_known {
      between(samples[index - 1], samples[index])
    } else {
      none
    }

    Stretch { start, end, conditions }
  })
}

// Returns whether neighboring samples at these times are close enough to speak for what's between.
// From the last reading to the forecast, the past and the future each have to meet their own limit.
fn is_bridged(section: Section, now: Time, start: Time, end: Time) -> Bool {
  min(end, now) - start <= section.readings.max_spacing
    and end - max(start, now) <= section.forecast.max_spacing
}

// Nobody knows when the weather changed between two samples, so the worse one stands for it all.
fn between(before: Sample, after: Sample) -> Conditions {
  Conditions {
    coldest_steel: min(before.steel, after.steel),
    warmest_steel: max(before.steel, after.steel),
    highest_humidity: max(before.humidity, after.humidity),
    highest_dew_point: max(before.dew_point(), after.dew_point()),
  }
}

// Returns how many of the stretch's minutes are from `from` up to `until`.
pub fn Stretch.minutes_within(self, from: Time, until: Time) -> Int {
  max(0, min(@end, until) - max(@start, from))
}
