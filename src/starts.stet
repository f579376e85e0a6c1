// Finds when a whole job can start, so that it lies in a window and the new coat dries unharmed.

import ./curing { dried }
import ./progress { Tally, total }
import ./rules { Rules, whole_wait }
import ./timeline { Stretch }
import ./units { JobLength, Minute, Time, end_of_time }
import ./windows { Window, are_apart, covers, fit_windows, is_fit_at }

// A job may start at any minute from `first` up to and including `last`.
pub data StartSpan {
  first: Minute,
  last: Minute,

  // When the new coat is dry, if the job starts at `last`.
  dry_at: Minute,
}

pub data Starts { spans: List<StartSpan>, longest_job: Int }

pub spec fn offers(spans: [StartSpan], minute: Int) -> Bool {
  any span in spans { span.first <= minute <= span.last }
}

// The job lies in a window, and the weather suits the new paint until its last stroke is dry.
pub spec fn can_start(
  open: [Window],
  paint: Rules,
  weather: [Stretch],
  start: Int,
  length: Int,
) -> Bool {
  (every minute in start..start + length { covers(open, minute) })
    and any dry: Time { is_safe_until(dry, paint, weather, start, start + length) }
}

// Paint that goes on from `start` up to `end` is dry by this time, and has fit weather until then.
pub spec fn is_safe_until(
  dry: Int,
  paint: Rules,
  weather: [Stretch],
  start: Int,
  end: Int,
) -> Bool {
  dried(paint, weather, end, dry) >= whole_wait
    and every minute in start..dry { is_fit_at(paint, weather, minute) }
}

// It's the first time at which a job that ended at `end` is dry.
pub spec fn is_just_dry(dry: Int, paint: Rules, weather: [Stretch], end: Int) -> Bool {
  dried(paint, weather, end, dry - 1) < whole_wait <= dried(paint, weather, end, dry)
}

// Finds the starts for a job with this paint, given the last coat's windows.
pub fn find(open: [Window], paint: Rules, weather: [Stretch], length: JobLength) -> Starts {
  proved require are_apart(open) and timeline.cover_all_time(weather)
  claim every start: Int {
    offers(result.spans, start) == can_start(open, paint, weather, start, length)
  }

  drying = Tally(curing.drying_runs(paint, weather))
  workable = windows.common(open, safe_strokes(paint, weather, drying))
  spans = workable.filter(each => each.end - each.start >= length).map(each => StartSpan {
    first: each.start,
    last: each.end - length,
    dry_at: drying.earliest_end(each.end, whole_wait) else panic("a safe stroke dries"),
  })

  Starts { spans, longest_job: workable.map(each => each.end - each.start).max() else 0 }
}

// Returns the minutes whose paint would dry before the weather stops suiting it. Paint that goes on
// later never dries sooner, so they're the first part of each spell of fit weather.
fn safe_strokes(paint: Rules, weather: [Stretch], drying: Tally) -> List<Window> {
  var safe = List<Window>()
  for spell in fit_windows(paint, weather, -end_of_time, end_of_time) {
    if drying.latest_start(spell.end, whole_wait) is some(end) and end > spell.start {
      safe.push(Window { start: spell.start, end })
    }
  }

  safe
}
