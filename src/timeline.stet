// Joins a section's readings and forecast into one account of the weather at every minute.
// `stretches` is the way in. The terms of the claims, and the lemmas, are in the parts.

part timeline/terms, timeline/lemmas

import ./rules { Conditions, Exposure }
import ./section { Sample, Section, are_sound }
import ./units { Temperature, Time, end_of_time }

// The minutes from `start` up to, but not including, `end`.
pub data Stretch { start: Time, end: Time, exposure: Exposure }

// In a gap the conditions are none.
pub fn Stretch.conditions(self) -> Conditions? {
  if @exposure is :known(known) { known } else { none }
}

// Returns stretches that cover all of time, in order.
pub fn stretches(section: Section, now: Time) -> List<Stretch> {
  proved require section.makes_sense(now)
  claim describes(result, section, now)
  claim gaps_have_hottest_records(result, section)
  claim stretches_are_in_order(result)
  claim cover_all_time(result)

  samples = section.readings.samples + section.forecast.samples.filter(point => point.at > now)
  prove are_sound(samples)

  come_due = section.come_due(now)
  List.filled_by(samples.size + 1, index => stretch_before(index, samples, come_due, section, now))
}

// Returns the stretch that ends at the sample with this index, or else the one after the last. A
// gap has the heat of any points that came due inside it.
fn stretch_before(
  index: Int,
  samples: [Sample],
  come_due: [Sample],
  section: Section,
  now: Time,
) -> Stretch {
  proved require section.makes_sense(now) and samples == evidence(section, now)
  proved require come_due == section.come_due(now)
  proved require are_sound(samples) and 0 <= index <= samples.size
  claim comes_before(result, samples, index)
  claim result.exposure is :known(_) or has_hottest_record(result, section)
  claim if 0 < index < samples.size {
    is_weather_between(result.conditions(), samples[index - 1], samples[index], section, now)
  } else {
    result.exposure is :gap(_)
  }

  start = if index == 0 { -end_of_time } else { samples[index - 1].at }
  end = if index == samples.size { end_of_time } else { samples[index].at }
  ends = samples[max(0, index - 1)..min(index + 1, samples.size)]
  if ends.size == 2 and between(ends[0], ends[1], come_due, section, now) is some(known) {
    return Stretch { start, end, exposure: :known(known) }
  }

  // Most gaps have no point inside, and needn't build a list.
  inside = during(come_due, start, end)
  hottest = if inside.is_empty() { hottest_steel(ends) } else { hottest_steel(ends + inside) }
  Stretch { start, end, exposure: :gap(hottest) }
}

// Returns the weather between two neighboring samples, or none if they leave a gap. Nobody knows
// when the weather changed, so the worse one stands for it all.
fn between(
  before: Sample,
  after: Sample,
  come_due: [Sample],
  section: Section,
  now: Time,
) -> Conditions? {
  proved require section.makes_sense(now) and come_due == section.come_due(now)
  proved require before.is_possible() and after.is_possible() and before.at < after.at
  proved require if before.at <= now < after.at { section.readings.samples.last() == before }
  claim is_weather_between(result, before, after, section, now)

  if before.at <= now < after.at {
    return across_the_present(before, after, come_due, section, now)
  }

  series = if after.at <= now { section.readings } else { section.forecast }
  if after.at - before.at > series.max_spacing { return none }
  worst_of([before, after])
}

// Returns the weather from the last reading to the next forecast point, or none if they aren't
// joined. A point that has come due between them is the newest word on the weather. It can't stand
// in for a reading, but what it warns of still counts.
fn across_the_present(
  reading: Sample,
  next: Sample,
  come_due: [Sample],
  section: Section,
  now: Time,
) -> Conditions? {
  proved require section.makes_sense(now) and come_due == section.come_due(now)
  proved require section.readings.samples.last() == reading and next.is_possible() and now < next.at
  claim is_weather_between(result, reading, next, section, now)

  inside = during(come_due, reading.at, next.at)
  proof none_since_is_overruled(inside, reading, next, section, now)

  // The past and the future each have to meet their own spacing. But the two don't add up, or a
  // hole in the forecast would close as now moved into it.
  newest = inside.last() else reading
  is_joined = now - reading.at <= section.readings.max_spacing
    and next.at - now <= section.forecast.max_spacing
    and next.at - newest.at <= max(section.readings.max_spacing, section.forecast.max_spacing)
  if is_joined { worst_of([reading, next] + inside) } else { none }
}

fn worst_of(samples: [Sample]) -> Conditions {
  proved require samples.size > 0 and every sample in samples { sample.is_possible() }
  claim is_worst_of(result, samples)

  first = samples[0]
  var worst = Conditions {
    coldest_steel: first.steel,
    warmest_steel: first.steel,
    highest_humidity: first.humidity,
    highest_condensation_point: first.condensation_point(),
  }

  for at in 1..samples.size {
    // It's the worst of the samples so far.
    invariant is_worst_of(worst, samples[..at])

    sample = samples[at]
    worst = Conditions {
      coldest_steel: min(worst.coldest_steel, sample.steel),
      warmest_steel: max(worst.warmest_steel, sample.steel),
      highest_humidity: max(worst.highest_humidity, sample.humidity),
      highest_condensation_point: max(
        worst.highest_condensation_point,
        sample.condensation_point(),
      ),
    }
  }

  worst
}

fn hottest_steel(records: [Sample]) -> Temperature? {
  proved require every record in records { record.is_possible() }
  claim every record in records { result is some(steel) and record.steel <= steel }
  claim if result is some(steel) {
    any record in records { record.steel == steel }
  }

  (try records.max_by(record => record.steel)).steel
}

// Returns the samples from one time through another.
fn during(samples: [Sample], start: Time, end: Time) -> [Sample] {
  proved require are_sound(samples)
  claim are_sound(result)
  claim every sample: Sample {
    result.has(sample) == (samples.has(sample) and start <= sample.at <= end)
  }

  rest = samples[samples.partition_point(sample => sample.at < start)..]
  rest[..rest.partition_point(sample => sample.at <= end)]
}

// Returns the stretch that a minute is in.
pub fn stretch_at(weather: [Stretch], minute: Int) -> Stretch {
  proved require cover_all_time(weather) and -end_of_time <= minute < end_of_time
  claim weather.has(result) and result.start <= minute < result.end

  weather[weather.partition_point(each => each.end <= minute)]
}

// Returns how many of the minutes from `from` up to `until` have weather that passes a test.
pub fn count_minutes(
  weather: [Stretch],
  from: Time,
  until: Time,
  counts: pure fn(Exposure) -> Bool,
) -> Int {
  proved require stretches_are_in_order(weather)
  claim 0 <= result <= 2 * end_of_time
  claim every each in weather {
    if counts(each.exposure) and max(each.start, from) < min(each.end, until) { result > 0 }
  }

  var minutes = 0
  for at, each in weather {
    invariant minutes >= 0
      and every i in at..weather.size { minutes <= weather[i].start + end_of_time }

    if counts(each.exposure) {
      minutes += max(0, min(each.end, until) - max(each.start, from))
    }
  }

  minutes
}
