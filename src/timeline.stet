// Joins a section's readings and forecast into one account of the weather at every minute.

import ./rules { Conditions, Exposure }
import ./section { Sample, Section, are_sound }
import ./units { Temperature, Time, end_of_time }

// The minutes from `start` up to, but not including, `end`.
pub data Stretch { start: Time, end: Time, exposure: Exposure }

// In a gap the conditions are none.
pub fn Stretch.conditions(self) -> Conditions? {
  if @exposure is :known(known) { known } else { none }
}

// The samples that stretches run between. What was forecast for the past isn't among them, so it
// never fills a gap in the readings.
pub spec fn evidence(section: Section, now: Int) -> [Sample] {
  section.readings.samples + section.forecast.samples.filter(point => point.at > now)
}

// There's a stretch for each pair of neighboring samples, and a gap at each end.
pub spec fn describes(stretches: [Stretch], section: Section, now: Int) -> Bool {
  samples = evidence(section, now)
  stretches.size == samples.size + 1
    and stretches[0].start == -end_of_time
    and stretches[0].exposure is :gap(_)
    and stretches[samples.size].end == end_of_time
    and stretches[samples.size].exposure is :gap(_)
    and every i in 0..samples.size { stretches[i].end == samples[i].at == stretches[i + 1].start }
    and every i in 1..samples.size {
      is_weather_between(stretches[i].conditions(), samples[i - 1], samples[i], section, now)
    }
}

pub spec fn gaps_have_hottest_records(stretches: [Stretch], section: Section) -> Bool {
  every each in stretches {
    each.exposure is :known(_) or has_hottest_record(each, section)
  }
}

// Its warmest steel is that of the hottest record at its ends or inside it, leaving out the points
// that a reading has overruled.
spec fn has_hottest_record(stretch: Stretch, section: Section) -> Bool {
  records = section.readings.samples + section.forecast.samples
  warmest = stretch.exposure.warmest_steel()
  (every record in records {
    if touches(record, stretch, section) { warmest is some(steel) and record.steel <= steel }
  })
    and if warmest is some(steel) {
      any record in records { touches(record, stretch, section) and record.steel == steel }
    }
}

spec fn touches(record: Sample, stretch: Stretch, section: Section) -> Bool {
  section.is_current(record) and stretch.start <= record.at <= stretch.end
}

// It's a gap if the samples are too far apart. Otherwise it has the worst of each measurement, from
// those two and from any forecast points that have come due since the last reading.
pub spec fn is_weather_between(
  conditions: Conditions?,
  a: Sample,
  b: Sample,
  section: Section,
  now: Int,
) -> Bool {
  opaque

  come_due = section.forecast.samples.filter(point => a.at < point.at <= now < b.at)
  is_close = if b.at <= now {
    b.at - a.at <= section.readings.max_spacing
  } else if a.at > now {
    b.at - a.at <= section.forecast.max_spacing
  } else {
    now - a.at <= section.readings.max_spacing
      and b.at - now <= section.forecast.max_spacing
      and any record in [a] + come_due {
        b.at - record.at <= max(section.readings.max_spacing, section.forecast.max_spacing)
      }
  }

  known = conditions else return not is_close
  is_close and is_worst_of(known, [a, b] + come_due)
}

pub spec fn is_worst_of(known: Conditions, samples: [Sample]) -> Bool {
  (every sample in samples { allows_for(known, sample) })
    and (any sample in samples { sample.steel == known.coldest_steel })
    and (any sample in samples { sample.steel == known.warmest_steel })
    and (any sample in samples { sample.humidity == known.highest_humidity })
    and (any sample in samples {
      sample.condensation_point() == known.highest_condensation_point
    })
}

pub spec fn allows_for(known: Conditions, sample: Sample) -> Bool {
  known.coldest_steel <= sample.steel <= known.warmest_steel
    and sample.humidity <= known.highest_humidity
    and sample.condensation_point() <= known.highest_condensation_point
}

pub spec fn are_in_order(stretches: [Stretch]) -> Bool {
  every j in 0..stretches.size {
    every i in 0..j { stretches[i].end <= stretches[j].start }
  }
}

// Each stretch begins where the one before it ends, from the start of time to the end.
pub spec fn cover_all_time(stretches: [Stretch]) -> Bool {
  stretches.size > 0
    and stretches[0].start == -end_of_time
    and stretches[stretches.size - 1].end == end_of_time
    and (every each in stretches { each.start <= each.end })
    and (every i in 1..stretches.size { stretches[i - 1].end == stretches[i].start })
    and are_in_order(stretches)
}

// The weather in one minute.
pub spec fn exposure_at(stretches: [Stretch], minute: Int) -> Exposure {
  at = stretches.find_where(each => each.start <= minute < each.end) else return :gap(none)
  stretches[at].exposure
}

// Returns stretches that cover all of time, in order.
pub fn stretches(section: Section, now: Time) -> List<Stretch> {
  proved require section.makes_sense(now)
  claim describes(result, section, now)
  claim gaps_have_hottest_records(result, section)
  claim are_in_order(result)
  claim cover_all_time(result)

  samples = section.readings.samples + section.forecast.samples.filter(point => point.at > now)
  prove are_sound(samples)

  come_due = section.come_due(now)
  List.filled_by(samples.size + 1, index => stretch_before(index, samples, come_due, section, now))
}

// Returns the stretch that ends at the sample with this index, or else the one after the last. A
// gap has the heat of any points that came due inside it.
fn stretch_before(
  index: Int,
  samples: [Sample],
  come_due: [Sample],
  section: Section,
  now: Time,
) -> Stretch {
  proved require section.makes_sense(now) and samples == evidence(section, now)
  proved require come_due == section.come_due(now)
  proved require are_sound(samples) and 0 <= index <= samples.size
  claim comes_before(result, samples, index)
  claim result.exposure is :known(_) or has_hottest_record(result, section)
  claim if 0 < index < samples.size {
    is_weather_between(result.conditions(), samples[index - 1], samples[index], section, now)
  } else {
    result.exposure is :gap(_)
  }

  start = if index == 0 { -end_of_time } else { samples[index - 1].at }
  end = if index == samples.size { end_of_time } else { samples[index].at }
  ends = samples[max(0, index - 1)..min(index + 1, samples.size)]
  if ends.size == 2 and between(ends[0], ends[1], section, now) is some(known) {
    return Stretch { start, end, exposure: :known(known) }
  }

  // Most gaps have no point inside, and needn't build a list.
  inside = during(come_due, start, end)
  hottest = if inside.is_empty() { hottest_steel(ends) } else { hottest_steel(ends + inside) }
  Stretch { start, end, exposure: :gap(hottest) }
}

// Returns the samples from one time through another.
fn during(samples: [Sample], start: Time, end: Time) -> [Sample] {
  proved require are_sound(samples)
  claim every sample: Sample {
    result.has(sample) == (samples.has(sample) and start <= sample.at <= end)
  }

  rest = samples[samples.partition_point(sample => sample.at < start)..]
  rest[..rest.partition_point(sample => sample.at <= end)]
}

fn hottest_steel(records: [Sample]) -> Temperature? {
  proved require every record in records { record.is_possible() }
  claim every record in records { result is some(steel) and record.steel <= steel }
  claim if result is some(steel) {
    any record in records { record.steel == steel }
  }

  (try records.max_by(record => record.steel)).steel
}

// Returns whether neighboring samples at these times are close enough to speak for what's between.
// From the last reading to the forecast, the past and the future each have to meet their own limit.
fn is_bridged(section: Section, now: Time, start: Time, end: Time) -> Bool {
  min(end, now) - start <= section.readings.max_spacing
    and end - max(start, now) <= section.forecast.max_spacing
}

// Returns whether any of these records is near enough to a later time, by either spacing.
fn reaches(records: [Sample], section: Section, end: Time) -> Bool {
  proved require every record in records { record.is_possible() }

  spacing = max(section.readings.max_spacing, section.forecast.max_spacing)
  records.any(record => end - record.at <= spacing)
}

// Nobody knows when the weather changed between two samples, so the worse one stands for it all.
// A forecast point that has come due since the last reading is the newest word on the weather. It
// can't stand in for a reading, but what it warns of still counts. Returns none for a gap.
fn between(before: Sample, after: Sample, section: Section, now: Time) -> Conditions? {
  proved require before.is_possible() and after.is_possible() and before.at < after.at
  proved require section.makes_sense(now)
  claim is_weather_between(result, before, after, section, now)

  if not is_bridged(section, now, before.at, after.at) { return none }
  if not before.at <= now < after.at { return worst_of([before, after]) }

  // The two spacings don't add up, or a hole in the forecast would close as now moved into it.
  come_due = section.forecast.samples.filter(point => before.at < point.at <= now)
  if not reaches([before] + come_due, section, after.at) { return none }
  worst_of([before, after] + come_due)
}

fn worst_of(samples: [Sample]) -> Conditions {
  proved require samples.size > 0 and every sample in samples { sample.is_possible() }
  claim is_worst_of(result, samples)

  first = samples[0]
  var worst = Conditions {
    coldest_steel: first.steel,
    warmest_steel: first.steel,
    highest_humidity: first.humidity,
    highest_condensation_point: first.condensation_point(),
  }

  for at in 1..samples.size {
    // It's the worst of the samples so far.
    invariant is_worst_of(worst, samples[..at])

    sample = samples[at]
    worst = Conditions {
      coldest_steel: min(worst.coldest_steel, sample.steel),
      warmest_steel: max(worst.warmest_steel, sample.steel),
      highest_humidity: max(worst.highest_humidity, sample.humidity),
      highest_condensation_point: max(
        worst.highest_condensation_point,
        sample.condensation_point(),
      ),
    }
  }

  worst
}

// Returns the stretch that a minute is in.
pub fn stretch_at(weather: [Stretch], minute: Int) -> Stretch {
  proved require cover_all_time(weather) and -end_of_time <= minute < end_of_time
  claim weather.has(result) and result.start <= minute < result.end

  weather[weather.partition_point(each => each.end <= minute)]
}

// Returns how many of the minutes from `from` up to `until` have weather that passes a test.
pub fn count_minutes(
  weather: [Stretch],
  from: Time,
  until: Time,
  counts: pure fn(Exposure) -> Bool,
) -> Int {
  proved require are_in_order(weather)
  claim 0 <= result <= 2 * end_of_time
  claim every each in weather {
    if counts(each.exposure) and max(each.start, from) < min(each.end, until) { result > 0 }
  }

  var minutes = 0
  for at, each in weather {
    invariant minutes >= 0
      and every i in at..weather.size { minutes <= weather[i].start + end_of_time }

    if counts(each.exposure) {
      minutes += max(0, min(each.end, until) - max(each.start, from))
    }
  }

  minutes
}

pub proof fn evidence_is_in_order(section: Section, now: Int) {
  require section.makes_sense(now)
  claim are_sound(evidence(section, now))
}

// The minute's warmest steel is that of the hottest record that speaks for it.
pub spec fn is_hottest_at(warmest: Temperature?, section: Section, minute: Int, now: Int) -> Bool {
  records = section.readings.samples + section.forecast.samples
  (every record in records {
    if section.speaks_for(record, minute, now) { warmest is some(steel) and record.steel <= steel }
  })
    and if warmest is some(steel) {
      any record in records {
        section.speaks_for(record, minute, now) and record.steel == steel
      }
    }
}

// That holds in a gap as it does between close records.
pub proof fn hottest_record_stands(weather: [Stretch], section: Section, now: Int, minute: Int) {
  require section.makes_sense(now) and describes(weather, section, now) and cover_all_time(weather)
  require gaps_have_hottest_records(weather, section) and -end_of_time <= minute < end_of_time
  claim is_hottest_at(exposure_at(weather, minute).warmest_steel(), section, minute, now)

  samples = evidence(section, now)
  prove weather.has(stretch_at(weather, minute))
  if weather.find_where(each => each.start <= minute < each.end) is some(at) {
    if weather[at].exposure is :known(_) { known_has_hottest_record(weather[at], section, now, at) }

    prove every record in section.readings.samples + section.forecast.samples {
      section.speaks_for(record, minute, now) == touches(record, weather[at], section)
    } by {
      speaks_if_it_touches(record, weather[at], section, now, at, minute)
    }
  }
}

// It runs from the sample before this index to the one at it.
spec fn comes_before(stretch: Stretch, samples: [Sample], index: Int) -> Bool {
  0 <= index <= samples.size
    and stretch.start == (if index == 0 { -end_of_time } else { samples[index - 1].at })
    and stretch.end == (if index == samples.size { end_of_time } else { samples[index].at })
}

proof fn speaks_if_it_touches(
  record: Sample,
  stretch: Stretch,
  section: Section,
  now: Int,
  index: Int,
  minute: Int,
) {
  require section.makes_sense(now) and comes_before(stretch, evidence(section, now), index)
  require stretch.start <= minute < stretch.end
  claim section.speaks_for(record, minute, now) == touches(record, stretch, section)
}

proof fn known_has_hottest_record(stretch: Stretch, section: Section, now: Int, index: Int) {
  spec samples = evidence(section, now)

  require section.makes_sense(now) and comes_before(stretch, samples, index)
  require 0 < index < samples.size and stretch.exposure is :known(_)
  require is_weather_between(stretch.conditions(), samples[index - 1], samples[index], section, now)

  claim has_hottest_record(stretch, section)

  evidence_is_in_order(section, now)
}

// The weather is only known between two records that are near each other.
pub proof fn known_only_near_records(weather: [Stretch], section: Section, now: Int, minute: Int) {
  require section.makes_sense(now) and describes(weather, section, now)
  claim every each in weather {
    if each.exposure is :known(_) and each.start <= minute < each.end {
      section.has_records_around(minute)
    }
  }

  samples = evidence(section, now)
  if weather.find_where(each => each.exposure is :known(_) and each.start <= minute < each.end)
      is some(at) {
    stretch_has_records_around(weather[at], samples[at - 1], samples[at], section, now, minute)
  }
}

proof fn stretch_has_records_around(
  stretch: Stretch,
  a: Sample,
  b: Sample,
  section: Section,
  now: Int,
  minute: Int,
) {
  require section.makes_sense(now) and a.is_possible() and b.is_possible()
  require evidence(section, now).has(a) and evidence(section, now).has(b) and a.at <= minute < b.at
  require is_weather_between(stretch.conditions(), a, b, section, now)
    and stretch.exposure is :known(_)
  claim section.has_records_around(minute)

  records = section.readings.samples + section.forecast.samples
  spacing = max(section.readings.max_spacing, section.forecast.max_spacing)
  prove records.has(a) and records.has(b)

  // Across the present, a point that has come due may be one of the two.
  if b.at - a.at > spacing {
    come_due = section.forecast.samples.filter(point => a.at < point.at <= now < b.at)
    prove any point in come_due { b.at - point.at <= spacing }
    if come_due.first_where(point => b.at - point.at <= spacing) is some(point) {
      prove records.has(point)
      prove a.at <= minute < point.at <= a.at + spacing or point.at <= minute < b.at
    }
  }
}
