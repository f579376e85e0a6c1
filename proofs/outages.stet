// Shows what's left of a section's weather when some of its records go missing.

part of proved

// Whatever is still known after an outage was known just the same without it.
proof fn only_leaves_gaps(
  patchy: Section,
  full: Section,
  now: Int,
  guessed: [Stretch],
  informed: [Stretch],
) {
  require patchy.makes_sense(now) and full.makes_sense(now) and is_outage(patchy, full, now)
  require describes(guessed, patchy, now) and describes(informed, full, now)
  claim every each in guessed { each.exposure is :gap(_) or informed.has(each) }

  prove every at in 0..guessed.size {
    if guessed[at].exposure is :known(_) { informed.has(guessed[at]) }
  } by {
    stretch_survives(patchy, full, now, guessed, informed, at)
  }
}

// A record that's hotter than the sheet, if it's kept, still speaks for all the minutes that it
// did.
proof fn heat_survives(
  rules: Rules,
  patchy: Section,
  full: Section,
  now: Int,
  guessed: [Stretch],
  informed: [Stretch],
) {
  require lacks_records_of(patchy, full) and keeps_hot_records(rules, patchy, full)
  require patchy.makes_sense(now) and full.makes_sense(now)
  require describes(guessed, patchy, now) and describes(informed, full, now)
  require cover_all_time(guessed) and cover_all_time(informed)
  require gaps_have_hottest_records(guessed, patchy) and gaps_have_hottest_records(informed, full)
  claim gaps_keep_heat(rules, guessed, informed)

  prove every minute: Int {
    exposure_at(guessed, minute) is :known(_)
      or is_gap_over(rules, exposure_at(guessed, minute), exposure_at(informed, minute))
  } by {
    if -end_of_time <= minute < end_of_time {
      hottest_record_stands(guessed, patchy, now, minute)
      hottest_record_stands(informed, full, now, minute)
      still_speaks(rules, patchy, full, now, minute)
    }
  }
}

proof fn still_speaks(rules: Rules, patchy: Section, full: Section, now: Int, minute: Int) {
  require lacks_records_of(patchy, full) and keeps_hot_records(rules, patchy, full)
  claim every record in full.readings.samples + full.forecast.samples {
    if in_fahrenheit(record.steel) > rules.hottest_row().steel
        and full.speaks_for(record, minute, now) {
      patchy.speaks_for(record, minute, now)
        and (patchy.readings.samples + patchy.forecast.samples).has(record)
    }
  }
}

proof fn stretch_survives(
  patchy: Section,
  full: Section,
  now: Int,
  guessed: [Stretch],
  informed: [Stretch],
  at: Int,
) {
  require patchy.makes_sense(now) and full.makes_sense(now) and is_outage(patchy, full, now)
  require describes(guessed, patchy, now) and describes(informed, full, now)
  require 0 <= at < guessed.size and guessed[at].exposure is :known(_)
  claim informed.has(guessed[at])

  kept = evidence(patchy, now)
  all = evidence(full, now)
  evidence_is_in_order(patchy, now)
  a = kept[at - 1]
  b = kept[at]
  prove all.has(a) and all.has(b)

  // A record that was lost between them would have made this stretch a gap.
  prove every point in full.forecast.samples {
    if a.at < point.at < b.at { patchy.forecast.samples.has(point) }
  } by {
    timeline.known_only_near_records(guessed, patchy, now, point.at)
  }

  prove every sample in all { not a.at < sample.at < b.at } by {
    none_lost_within(patchy, full, now, guessed[at], a, b, sample)
  }

  // So they're neighbors in the full records too.
  if all.find(a) is some(i) and all.find(b) is some(j) {
    prove not a.at < all[i + 1].at < b.at
    prove j == i + 1
    same_stretch(patchy, full, now, guessed[at], informed[j], a, b)
  }
}

proof fn none_lost_within(
  patchy: Section,
  full: Section,
  now: Int,
  stretch: Stretch,
  a: Sample,
  b: Sample,
  sample: Sample,
) {
  require patchy.makes_sense(now) and full.makes_sense(now) and is_outage(patchy, full, now)
  require evidence(patchy, now).has(a)
    and evidence(patchy, now).has(b)
    and evidence(full, now).has(sample)
  require a.is_possible() and b.is_possible()
  require is_weather_between(stretch.conditions(), a, b, patchy, now)
    and stretch.exposure is :known(_)
  require every point in full.forecast.samples {
    if a.at < point.at < b.at { patchy.forecast.samples.has(point) }
  }

  claim if a.at < sample.at < b.at { evidence(patchy, now).has(sample) }
}

proof fn same_stretch(
  patchy: Section,
  full: Section,
  now: Int,
  guessed: Stretch,
  informed: Stretch,
  a: Sample,
  b: Sample,
) {
  require full.makes_sense(now)
    and lacks_records_of(patchy, full)
    and a.is_possible()
    and b.is_possible()
  require every point in full.forecast.samples {
    if a.at < point.at < b.at { patchy.forecast.samples.has(point) }
  }

  require is_weather_between(guessed.conditions(), a, b, patchy, now)
  require is_weather_between(informed.conditions(), a, b, full, now)
  claim guessed.conditions() == informed.conditions()

  // Both take the worst of the same records.
  kept = [a, b] + patchy.forecast.samples.filter(point => a.at < point.at <= now < b.at)
  all = [a, b] + full.forecast.samples.filter(point => a.at < point.at <= now < b.at)
  prove every record in kept { all.has(record) }
  prove every record in all { kept.has(record) }
  if guessed.exposure is :known(less) and informed.exposure is :known(more) {
    same_worst(less, more, kept, all)
  }
}

proof fn same_worst(first: Conditions, second: Conditions, these: [Sample], those: [Sample]) {
  require every record in these { record.is_possible() and those.has(record) }
  require every record in those { record.is_possible() and these.has(record) }
  require is_worst_of(first, these) and is_worst_of(second, those)
  claim first == second
}
