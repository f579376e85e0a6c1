// Defines the terms that claims about the weather are written in. None of this runs.

part of timeline

// The samples that stretches run between. What was forecast for the past isn't among them, so it
// never fills a gap in the readings.
pub spec fn evidence(section: Section, now: Int) -> [Sample] {
  section.readings.samples + section.forecast.samples.filter(point => point.at > now)
}

// There's a stretch for each pair of neighboring samples, and a gap at each end.
pub spec fn describes(stretches: [Stretch], section: Section, now: Int) -> Bool {
  samples = evidence(section, now)
  stretches.size == samples.size + 1
    and stretches[0].start == -end_of_time
    and stretches[0].exposure is :gap(_)
    and stretches[samples.size].end == end_of_time
    and stretches[samples.size].exposure is :gap(_)
    and every i in 0..samples.size { stretches[i].end == samples[i].at == stretches[i + 1].start }
    and every i in 1..samples.size {
      is_weather_between(stretches[i].conditions(), samples[i - 1], samples[i], section, now)
    }
}

pub spec fn gaps_have_hottest_records(stretches: [Stretch], section: Section) -> Bool {
  every each in stretches {
    each.exposure is :known(_) or has_hottest_record(each, section)
  }
}

// Its warmest steel is that of the hottest record at its ends or inside it, leaving out the points
// that a reading has overruled.
spec fn has_hottest_record(stretch: Stretch, section: Section) -> Bool {
  records = section.readings.samples + section.forecast.samples
  warmest = stretch.exposure.warmest_steel()
  (every record in records {
    if touches(record, stretch, section) { warmest is some(steel) and record.steel <= steel }
  })
    and if warmest is some(steel) {
      any record in records { touches(record, stretch, section) and record.steel == steel }
    }
}

spec fn touches(record: Sample, stretch: Stretch, section: Section) -> Bool {
  section.has_standing_record(record) and stretch.start <= record.at <= stretch.end
}

// It's a gap if the samples are too far apart. Otherwise it has the worst of each measurement, from
// those two and from any forecast points that have come due since the last reading.
pub spec fn is_weather_between(
  conditions: Conditions?,
  a: Sample,
  b: Sample,
  section: Section,
  now: Int,
) -> Bool {
  opaque

  since_reading = section.forecast.samples.filter(point => a.at < point.at <= now < b.at)
  is_close = if b.at <= now {
    b.at - a.at <= section.readings.max_spacing
  } else if a.at > now {
    b.at - a.at <= section.forecast.max_spacing
  } else {
    now - a.at <= section.readings.max_spacing
      and b.at - now <= section.forecast.max_spacing
      and any record in [a] + since_reading {
        b.at - record.at <= max(section.readings.max_spacing, section.forecast.max_spacing)
      }
  }

  known = conditions else return not is_close
  is_close and is_worst_of(known, [a, b] + since_reading)
}

pub spec fn is_worst_of(known: Conditions, samples: [Sample]) -> Bool {
  (every sample in samples { allows_for(known, sample) })
    and (any sample in samples { sample.steel == known.coldest_steel })
    and (any sample in samples { sample.steel == known.warmest_steel })
    and (any sample in samples { sample.humidity == known.highest_humidity })
    and (any sample in samples {
      sample.condensation_point() == known.highest_condensation_point
    })
}

pub spec fn allows_for(known: Conditions, sample: Sample) -> Bool {
  known.coldest_steel <= sample.steel <= known.warmest_steel
    and sample.humidity <= known.highest_humidity
    and sample.condensation_point() <= known.highest_condensation_point
}

pub spec fn stretches_are_in_order(stretches: [Stretch]) -> Bool {
  every j in 0..stretches.size {
    every i in 0..j { stretches[i].end <= stretches[j].start }
  }
}

// Each stretch begins where the one before it ends, from the start of time to the end.
pub spec fn cover_all_time(stretches: [Stretch]) -> Bool {
  stretches.size > 0
    and stretches[0].start == -end_of_time
    and stretches[stretches.size - 1].end == end_of_time
    and (every each in stretches { each.start <= each.end })
    and (every i in 1..stretches.size { stretches[i - 1].end == stretches[i].start })
    and stretches_are_in_order(stretches)
}

// The weather in one minute.
pub spec fn exposure_at(stretches: [Stretch], minute: Int) -> Exposure {
  at = stretches.find_where(each => each.start <= minute < each.end) else return :gap(none)
  stretches[at].exposure
}

// The stretch runs from the sample before this index to the one at it.
spec fn comes_before(stretch: Stretch, samples: [Sample], index: Int) -> Bool {
  0 <= index <= samples.size
    and stretch.start == (if index == 0 { -end_of_time } else { samples[index - 1].at })
    and stretch.end == (if index == samples.size { end_of_time } else { samples[index].at })
}

// The minute's warmest steel is that of the hottest record that speaks for it.
pub spec fn is_hottest_at(warmest: Temperature?, section: Section, minute: Int, now: Int) -> Bool {
  records = section.readings.samples + section.forecast.samples
  (every record in records {
    if section.speaks_for(record, minute, now) { warmest is some(steel) and record.steel <= steel }
  })
    and if warmest is some(steel) {
      any record in records {
        section.speaks_for(record, minute, now) and record.steel == steel
      }
    }
}
