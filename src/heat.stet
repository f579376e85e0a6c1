// Finds how long the steel is hotter than a sheet goes, so that a plan can warn of it.

import ./rules { Exposure }
import ./section { Sample, Section, are_sound }
import ./timeline { Stretch, count_minutes, stretch_at }
import ./units { Fahrenheit, Time, end_of_time, fahrenheit, in_fahrenheit }

// Counts the minutes from the coat until the deadline when the steel is hotter than the limit.
pub fn hot_minutes(limit: Fahrenheit, section: Section, weather: [Stretch], deadline: Time) -> Int {
  proved require timeline.cover_all_time(weather)
  proved require -end_of_time <= section.coated_at <= end_of_time
  proved require are_sound(section.readings.samples) and are_sound(section.forecast.samples)
  claim every sample: Sample {
    if section.has_standing_record(sample)
        and section.coated_at <= sample.at < deadline
        and in_fahrenheit(sample.steel) > limit {
      result > 0
    }
  }

  coated_at = section.coated_at
  in_stretches = count_minutes(weather, coated_at, deadline, each => is_hotter_than(each, limit))

  // Even in a gap, a record speaks for its own minute.
  records = section.records_hotter_than(limit)
  var in_gaps = 0
  for at, record in records {
    invariant 0 <= in_gaps <= at and every each in records[..at] {
      if coated_at <= each.at < deadline { in_stretches + in_gaps > 0 }
    }

    if not coated_at <= record.at < deadline { continue }
    if not is_hotter_than(stretch_at(weather, record.at).exposure, limit) { in_gaps += 1 }
  }

  in_stretches + in_gaps
}

fn is_hotter_than(exposure: Exposure, limit: Fahrenheit) -> Bool {
  exposure is :known(known) and fahrenheit(known.warmest_steel) > limit
}
