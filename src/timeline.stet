// Joins a section's readings and forecast into one account of the weather at every minute.

import ./rules { Conditions }
import ./section { Sample, Section, are_sound }
import ./units { Time, end_of_time }

// The minutes from `start` up to, but not including, `end`. In a gap the conditions are none.
pub data Stretch { start: Time, end: Time, conditions: Conditions? }

// The samples that count. What was forecast for the past isn't evidence, so it never fills a gap in
// the readings.
pub spec fn evidence(section: Section, now: Int) -> [Sample] {
  section.readings.samples + section.forecast.samples.filter(point => point.at > now)
}

// There's a stretch for each pair of neighboring samples, and a gap at each end.
pub spec fn describes(stretches: [Stretch], section: Section, now: Int) -> Bool {
  samples = evidence(section, now)
  stretches.size == samples.size + 1
    and stretches[0].start == -end_of_time
    and stretches[0].conditions is none
    and stretches[samples.size].end == end_of_time
    and stretches[samples.size].conditions is none
    and every i in 0..samples.size { stretches[i].end == samples[i].at == stretches[i + 1].start }
    and every i in 1..samples.size {
      is_worse_end(stretches[i], samples[i - 1], samples[i], section, now)
    }
}

// It's a gap if the samples are too far apart, and otherwise has the worse of each measurement.
pub spec fn is_worse_end(
  stretch: Stretch,
  a: Sample,
  b: Sample,
  section: Section,
  now: Int,
) -> Bool {
  is_close = if b.at <= now {
    b.at - a.at <= section.readings.max_spacing
  } else if a.at > now {
    b.at - a.at <= section.forecast.max_spacing
  } else {
    now - a.at <= section.readings.max_spacing and b.at - now <= section.forecast.max_spacing
  }

  known = stretch.conditions else return not is_close
  is_close
    and known.coldest_steel == min(a.steel, b.steel)
    and known.warmest_steel == max(a.steel, b.steel)
    and known.highest_humidity == max(a.humidity, b.humidity)
    and known.highest_dew_point == max(a.dew_point(), b.dew_point())
}

pub spec fn are_in_order(stretches: [Stretch]) -> Bool {
  every j in 0..stretches.size {
    every i in 0..j { stretches[i].end <= stretches[j].start }
  }
}

// Returns stretches that cover all of time, in order.
pub fn stretches(section: Section, now: Time) -> List<Stretch> {
  proved require section.makes_sense(now)
  claim describes(result, section, now)
  claim are_in_order(result)

  samples = section.readings.samples + section.forecast.samples.filter(point => point.at > now)
  prove are_sound(samples)

  List.filled_by(samples.size + 1, index => {
    start = if index == 0 { -end_of_time } else { samples[index - 1].at }
    end = if index == samples.size { end_of_time } else { samples[index].at }
    is_known = 0 < index < samples.size and is_bridged(section, now, start, end)
    conditions: Conditions? = if is_known {
      between(samples[index - 1], samples[index])
    } else {
      none
    }

    Stretch { start, end, conditions }
  })
}

// Returns whether neighboring samples at these times are close enough to speak for what's between.
// From the last reading to the forecast, the past and the future each have to meet their own limit.
fn is_bridged(section: Section, now: Time, start: Time, end: Time) -> Bool {
  min(end, now) - start <= section.readings.max_spacing
    and end - max(start, now) <= section.forecast.max_spacing
}

// Nobody knows when the weather changed between two samples, so the worse one stands for it all.
fn between(before: Sample, after: Sample) -> Conditions {
  proved require before.is_possible() and after.is_possible()

  Conditions {
    coldest_steel: min(before.steel, after.steel),
    warmest_steel: max(before.steel, after.steel),
    highest_humidity: max(before.humidity, after.humidity),
    highest_dew_point: max(before.dew_point(), after.dew_point()),
  }
}

// Returns how many of the minutes from `from` up to `until` have conditions that pass a test.
pub fn count_minutes(
  weather: [Stretch],
  from: Time,
  until: Time,
  counts: pure fn(Conditions?) -> Bool,
) -> Int {
  proved require are_in_order(weather)

  var minutes = 0
  for at, each in weather {
    invariant minutes >= 0
      and every i in at..weather.size { minutes <= weather[i].start + end_of_time }

    if counts(each.conditions) {
      minutes += max(0, min(each.end, until) - max(each.start, from))
    }
  }

  minutes
}
