// Facts about a section's stretches, for the proofs here and in other modules. None of this runs.

part of timeline

pub proof fn evidence_is_in_order(section: Section, now: Int) {
  require section.makes_sense(now)
  claim are_sound(evidence(section, now))
}

// No reading can overrule a point that's later than the last one. So what has come due since then
// is all that was forecast for that time.
proof fn none_since_is_overruled(
  inside: [Sample],
  reading: Sample,
  next: Sample,
  section: Section,
  now: Int,
) {
  spec since_reading =
    section.forecast.samples.filter(point => reading.at < point.at <= now < next.at)

  require section.makes_sense(now) and section.readings.samples.last() == reading and now < next.at
  require every point: Sample {
    inside.has(point)
      == (section.forecast.samples.has(point)
        and reading.at <= point.at <= now
        and not section.is_measured(point.at))
  }

  claim every point in inside { since_reading.has(point) }
  claim every point in since_reading { inside.has(point) }
}

// A minute is as hot as the hottest record that speaks for it, in a gap as between close records.
pub proof fn hottest_record_stands(weather: [Stretch], section: Section, now: Int, minute: Int) {
  require section.makes_sense(now) and describes(weather, section, now) and cover_all_time(weather)
  require gaps_have_hottest_records(weather, section) and -end_of_time <= minute < end_of_time
  claim is_hottest_at(exposure_at(weather, minute).warmest_steel(), section, minute, now)

  samples = evidence(section, now)
  prove weather.has(stretch_at(weather, minute))
  if weather.find_where(each => each.start <= minute < each.end) is some(at) {
    if weather[at].exposure is :known(_) { known_has_hottest_record(weather[at], section, now, at) }

    prove every record in section.readings.samples + section.forecast.samples {
      section.speaks_for(record, minute, now) == touches(record, weather[at], section)
    } by {
      speaks_if_it_touches(record, weather[at], section, now, at, minute)
    }
  }
}

proof fn speaks_if_it_touches(
  record: Sample,
  stretch: Stretch,
  section: Section,
  now: Int,
  index: Int,
  minute: Int,
) {
  require section.makes_sense(now) and comes_before(stretch, evidence(section, now), index)
  require stretch.start <= minute < stretch.end
  claim section.speaks_for(record, minute, now) == touches(record, stretch, section)
}

proof fn known_has_hottest_record(stretch: Stretch, section: Section, now: Int, index: Int) {
  spec samples = evidence(section, now)

  require section.makes_sense(now) and comes_before(stretch, samples, index)
  require 0 < index < samples.size and stretch.exposure is :known(_)
  require is_weather_between(stretch.conditions(), samples[index - 1], samples[index], section, now)

  claim has_hottest_record(stretch, section)

  evidence_is_in_order(section, now)
}

// The weather is only known between two records that are near each other.
pub proof fn known_only_near_records(weather: [Stretch], section: Section, now: Int, minute: Int) {
  require section.makes_sense(now) and describes(weather, section, now)
  claim every each in weather {
    if each.exposure is :known(_) and each.start <= minute < each.end {
      section.has_records_around(minute)
    }
  }

  samples = evidence(section, now)
  if weather.find_where(each => each.exposure is :known(_) and each.start <= minute < each.end)
      is some(at) {
    stretch_has_records_around(weather[at], samples[at - 1], samples[at], section, now, minute)
  }
}

proof fn stretch_has_records_around(
  stretch: Stretch,
  a: Sample,
  b: Sample,
  section: Section,
  now: Int,
  minute: Int,
) {
  require section.makes_sense(now) and a.is_possible() and b.is_possible()
  require evidence(section, now).has(a) and evidence(section, now).has(b) and a.at <= minute < b.at
  require is_weather_between(stretch.conditions(), a, b, section, now)
    and stretch.exposure is :known(_)
  claim section.has_records_around(minute)

  records = section.readings.samples + section.forecast.samples
  spacing = max(section.readings.max_spacing, section.forecast.max_spacing)
  prove records.has(a) and records.has(b)

  // Across the present, a point that has come due may be one of the two.
  if b.at - a.at > spacing {
    since_reading = section.forecast.samples.filter(point => a.at < point.at <= now < b.at)
    prove any point in since_reading { b.at - point.at <= spacing }
    if since_reading.first_where(point => b.at - point.at <= spacing) is some(point) {
      prove records.has(point)
      prove a.at <= minute < point.at <= a.at + spacing or point.at <= minute < b.at
    }
  }
}
