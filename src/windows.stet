// Finds the spans of time whose weather is fit for painting.

import ./rules { Limits, Rules }
import ./section { Sample, Section }
import ./timeline { Stretch }
import ./units { Minute, Time, end_of_time, in_fahrenheit }

// A coat may go on in any minute from `start` up to, but not including, `end`.
pub data Window { start: Minute, end: Minute }

pub spec fn covers(windows: [Window], minute: Int) -> Bool {
  any window in windows { window.start <= minute < window.end }
}

// They're in order, none is empty, and no two touch.
pub spec fn are_apart(windows: [Window]) -> Bool {
  (every window in windows { -end_of_time <= window.start < window.end <= end_of_time })
    and every j in 0..windows.size {
      every i in 0..j { windows[i].end < windows[j].start }
    }
}

// The weather in that minute is known, and is within each of the sheet's limits.
pub spec fn is_fit_at(rules: Rules, stretches: [Stretch], minute: Int) -> Bool {
  any stretch in stretches {
    stretch.start <= minute < stretch.end and is_within(rules.limits, stretch)
  }
}

pub spec fn is_within(limits: Limits, stretch: Stretch) -> Bool {
  stretch.exposure is :known(known)
    and in_fahrenheit(known.coldest_steel) >= limits.min_curing
    and known.highest_humidity <= limits.max_humidity
    and in_fahrenheit(known.coldest_steel)
      >= in_fahrenheit(known.highest_condensation_point) + limits.dew_margin
}

pub spec fn suits(limits: Limits, sample: Sample) -> Bool {
  steel = in_fahrenheit(sample.steel)
  steel >= limits.min_curing
    and sample.humidity <= limits.max_humidity
    and steel >= in_fahrenheit(sample.dew_point()) + limits.dew_margin
    and if sample.dew_point() < 0 {
      steel >= in_fahrenheit(sample.frost_point()) + limits.dew_margin
    }
}

// Returns the fit weather from `from` up to `until`, in order. No two windows touch.
pub fn fit_windows(rules: Rules, stretches: [Stretch], from: Time, until: Time) -> List<Window> {
  proved require timeline.stretches_are_in_order(stretches)
  claim every minute: Int {
    covers(result, minute) == (from <= minute < until and is_fit_at(rules, stretches, minute))
  }

  claim every window in result { window.start < window.end }
  claim every i in 1..result.size { result[i - 1].end < result[i].start }
  claim are_apart(result)

  var windows = List<Window>()
  for at, stretch in stretches {
    // The windows so far are the answer for the stretches so far.
    invariant every minute: Int {
      covers(windows, minute)
        == (from <= minute < until and is_fit_at(rules, stretches[..at], minute))
    }

    invariant if windows.last() is some(last) {
      every i in at..stretches.size { last.end <= stretches[i].start }
    }

    start = max(stretch.start, from)
    end = min(stretch.end, until)
    if start >= end or not is_fit(rules, stretch) { continue }

    if windows.last() is some(last) and last.end == start {
      windows[windows.size - 1].end = end
    } else {
      windows.push(Window { start, end })
    }
  }

  windows
}

// The steel may be wet in a gap.
fn is_fit(rules: Rules, stretch: Stretch) -> Bool {
  stretch.exposure is :known(conditions) and rules.is_fit_to_paint(conditions)
}

// Returns the minutes that are in both lists.
pub fn common(ours: [Window], theirs: [Window]) -> List<Window> {
  proved require are_apart(ours) and are_apart(theirs)
  claim are_apart(result)
  claim every minute: Int {
    covers(result, minute) == (covers(ours, minute) and covers(theirs, minute))
  }

  var both = List<Window>(), i = 0, j = 0
  while i < ours.size and j < theirs.size {
    // What's still to be found is in the windows that are left, and comes after all that's found.
    invariant every minute: Int {
      (covers(ours, minute) and covers(theirs, minute))
        == (covers(both, minute) or (covers(ours[i..], minute) and covers(theirs[j..], minute)))
    }

    invariant if i < ours.size and j < theirs.size {
      every each in both { each.end < max(ours[i].start, theirs[j].start) }
    }

    start = max(ours[i].start, theirs[j].start)
    end = min(ours[i].end, theirs[j].end)
    if start < end { both.push(Window { start, end }) }
    if ours[i].end <= theirs[j].end { i += 1 } else { j += 1 }
  }

  both
}

// Since no two windows touch, minutes that follow one another are all in the same one.
pub proof fn one_window_has_all(windows: [Window], start: Int, end: Int) {
  require are_apart(windows) and start < end
  claim (every minute in start..end { covers(windows, minute) })
    == any window in windows { window.start <= start and end <= window.end }

  if windows.first_where(each => each.start <= start < each.end) is some(window) {
    prove not covers(windows, window.end)
  }
}

// If a minute is fit, so is each record that speaks for it.
pub proof fn fit_by_every_record(
  rules: Rules,
  weather: [Stretch],
  section: Section,
  now: Int,
  minute: Int,
  sample: Sample,
) {
  require section.makes_sense(now) and timeline.describes(weather, section, now)
  require minute >= now and is_fit_at(rules, weather, minute)
  require section.speaks_for(sample, minute, now)
  claim suits(rules.limits, sample)

  samples = timeline.evidence(section, now)
  if weather.find_where(each => each.start <= minute < each.end and is_within(rules.limits, each))
      is some(at) {
    a = samples[at - 1]
    b = samples[at]
    timeline.evidence_is_in_order(section, now)

    // The record is one of those that the minute's stretch takes the worst of.
    prove a.at <= sample.at <= b.at
    prove sample == a
      or sample == b
      or (section.forecast.samples.has(sample) and a.at < sample.at <= now < b.at)
  }
}
