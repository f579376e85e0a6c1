// Finds when a whole job can start, so that it lies in a window and the new coat dries unharmed.

import ./curing { dried, longer_dries_more }
import ./progress { Tally, total }
import ./rules { Rules, whole_wait }
import ./timeline { Stretch }
import ./units { JobLength, Minute, Time, end_of_time }
import ./windows { Window, are_apart, covers, fit_windows, is_fit_at, one_window_has_all }

// A job may start at any minute from `first` up to and including `last`.
pub data StartSpan {
  first: Minute,
  last: Minute,

  // When the new coat is dry, if the job starts at `last`.
  dry_at: Minute,
}

pub data Starts { spans: List<StartSpan>, longest_job: Int }

pub spec fn offers(spans: [StartSpan], minute: Int) -> Bool {
  any span in spans { span.first <= minute <= span.last }
}

// The job lies in a window, and the weather suits the new paint until its last stroke is dry.
pub spec fn can_start(
  open: [Window],
  paint: Rules,
  weather: [Stretch],
  start: Int,
  length: Int,
) -> Bool {
  (every minute in start..start + length { covers(open, minute) })
    and dries_safely(paint, weather, start, start + length)
}

// Paint that goes on from `start` up to `end` has fit weather until it's all dry.
pub spec fn dries_safely(paint: Rules, weather: [Stretch], start: Int, end: Int) -> Bool {
  any dry: Time {
    dried(paint, weather, end, dry) >= whole_wait and stays_fit(paint, weather, start, dry)
  }
}

pub spec fn stays_fit(paint: Rules, weather: [Stretch], from: Int, until: Int) -> Bool {
  every minute in from..until { is_fit_at(paint, weather, minute) }
}

// `dry_at` is just when the last start's job is dry, and the weather is fit until then.
pub spec fn has_dry_time(span: StartSpan, paint: Rules, weather: [Stretch], length: Int) -> Bool {
  end = span.last + length
  dried(paint, weather, end, span.dry_at - 1) < whole_wait
    and dried(paint, weather, end, span.dry_at) >= whole_wait
    and stays_fit(paint, weather, span.first, span.dry_at)
}

// They're in order, none is empty, and no two touch.
pub spec fn spans_are_apart(spans: [StartSpan]) -> Bool {
  (every span in spans { span.first <= span.last })
    and every i in 1..spans.size { spans[i - 1].last + 1 < spans[i].first }
}

// A job of that length has a start, unless it's 0, and no longer one has.
pub spec fn is_longest(longest: Int, open: [Window], paint: Rules, weather: [Stretch]) -> Bool {
  (longest == 0
      or (longest > 0 and any start: Int { can_start(open, paint, weather, start, longest) }))
    and every start: Int, length: Int {
      if length > longest { not can_start(open, paint, weather, start, length) }
    }
}

// Finds the starts for a job with this paint, given the last coat's windows.
pub fn find(open: [Window], paint: Rules, weather: [Stretch], length: JobLength) -> Starts {
  proved require are_apart(open) and timeline.cover_all_time(weather)
  claim every start: Int {
    offers(result.spans, start) == can_start(open, paint, weather, start, length)
  }

  claim spans_are_apart(result.spans)
  claim every span in result.spans { has_dry_time(span, paint, weather, length) }
  claim is_longest(result.longest_job, open, paint, weather)

  drying = Tally(curing.drying_runs(paint, weather))

  // A job can start just if each of its strokes could go on by itself.
  workable = windows.common(open, safe_strokes(paint, weather, drying))
  prove every start: Int, minutes: Int {
    if minutes > 0 {
      can_start(open, paint, weather, start, minutes) == has_room(workable, start, minutes)
    }
  } by {
    job_is_its_strokes(workable, open, paint, weather, start, minutes)
  }

  prove every each in workable { dries_safely(paint, weather, each.start, each.end) }

  var spans = List<StartSpan>(), longest_job = 0
  for at, each in workable {
    invariant every start: Int {
      offers(spans, start) == has_room(workable[..at], start, length)
    }

    invariant if spans.last() is some(last) {
      every i in at..workable.size { last.last + 1 < workable[i].start }
    }

    invariant longest_job >= 0
      and every done in workable[..at] { done.end - done.start <= longest_job }
    invariant longest_job == 0
      or any done in workable[..at] { done.end - done.start == longest_job }

    longest_job = max(longest_job, each.end - each.start)
    if each.end - each.start < length { continue }

    // So the panic below can't happen.
    prove drying.earliest_end(each.end, whole_wait) is not none

    dry_at = drying.earliest_end(each.end, whole_wait) else panic("a safe stroke dries")
    spans.push(StartSpan { first: each.start, last: each.end - length, dry_at })
  }

  Starts { spans, longest_job }
}

// Returns the minutes whose paint would dry before the weather stops suiting it. Paint that goes on
// later never dries sooner, so they're the first part of each spell of fit weather.
fn safe_strokes(paint: Rules, weather: [Stretch], drying: Tally) -> List<Window> {
  proved require timeline.cover_all_time(weather) and is_drying(drying, paint, weather)
  claim are_apart(result)
  claim every minute: Int {
    covers(result, minute) == dries_safely(paint, weather, minute, minute + 1)
  }

  spells = fit_windows(paint, weather, -end_of_time, end_of_time)
  var safe = List<Window>()
  for at, spell in spells {
    invariant every each in safe {
      every i in at..spells.size { each.end < spells[i].start }
    }

    invariant every minute: Int {
      covers(safe, minute) == dries_in(spells[..at], paint, weather, minute)
    }

    last = drying.latest_start(spell.end, whole_wait)
    prove every minute: Int {
      if minute >= spell.start {
        (dried(paint, weather, minute + 1, spell.end) >= whole_wait)
          == (last is some(end) and minute < end)
      }
    }

    if last is some(end) and end > spell.start { safe.push(Window { start: spell.start, end }) }
  }

  prove every minute: Int {
    dries_in(spells, paint, weather, minute) == dries_safely(paint, weather, minute, minute + 1)
  } by {
    stroke_dries_in_its_spell(spells, paint, weather, minute)
  }

  safe
}

// The rest of this file is for the proofs.

spec fn is_drying(drying: Tally, paint: Rules, weather: [Stretch]) -> Bool {
  every from: Int, until: Int {
    total(drying.runs, from, until) == dried(paint, weather, from, until)
  }
}

spec fn has_room(workable: [Window], start: Int, length: Int) -> Bool {
  any each in workable { each.start <= start and start + length <= each.end }
}

// That minute's paint is dry by the end of a spell that has begun by then.
spec fn dries_in(spells: [Window], paint: Rules, weather: [Stretch], minute: Int) -> Bool {
  any spell in spells {
    spell.start <= minute and dried(paint, weather, minute + 1, spell.end) >= whole_wait
  }
}

proof fn stroke_dries_in_its_spell(
  spells: [Window],
  paint: Rules,
  weather: [Stretch],
  minute: Int,
) {
  require are_apart(spells)
  require every each: Int { covers(spells, each) == is_fit_at(paint, weather, each) }
  claim dries_in(spells, paint, weather, minute) == dries_safely(paint, weather, minute, minute + 1)

  prove every spell in spells { stays_fit(paint, weather, spell.start, spell.end) }
  prove every dry: Time {
    if dried(paint, weather, minute + 1, dry) >= whole_wait
        and stays_fit(paint, weather, minute, dry) {
      dries_in(spells, paint, weather, minute)
    }
  } by {
    one_window_has_all(spells, minute, dry)
    if spells.first_where(each => each.start <= minute and dry <= each.end) is some(spell) {
      longer_dries_more(paint, weather, minute + 1, dry, minute + 1, spell.end)
    }
  }
}

// If the last stroke dries safely, so does each before it that goes on in fit weather.
proof fn last_stroke_is_wettest(paint: Rules, weather: [Stretch], start: Int, end: Int) {
  require start < end
  claim dries_safely(paint, weather, start, end)
    == every minute in start..end { dries_safely(paint, weather, minute, minute + 1) }

  prove every dry: Time {
    every minute in start..end {
      if dried(paint, weather, end, dry) >= whole_wait and stays_fit(paint, weather, start, dry) {
        dries_safely(paint, weather, minute, minute + 1)
      }
    }
  } by {
    longer_dries_more(paint, weather, end, dry, minute + 1, dry)
  }

  if every minute in start..end { dries_safely(paint, weather, minute, minute + 1) } {
    prove every minute in start..end { is_fit_at(paint, weather, minute) }
  }
}

proof fn job_is_its_strokes(
  workable: [Window],
  open: [Window],
  paint: Rules,
  weather: [Stretch],
  start: Int,
  length: Int,
) {
  require are_apart(workable) and length > 0
  require every minute: Int {
    covers(workable, minute)
      == (covers(open, minute) and dries_safely(paint, weather, minute, minute + 1))
  }

  claim can_start(open, paint, weather, start, length) == has_room(workable, start, length)

  one_window_has_all(workable, start, start + length)
  last_stroke_is_wettest(paint, weather, start, start + length)
}
