// Finds the spans of time whose weather is fit for painting.

import ./rules { Rules }
import ./timeline { Stretch }
import ./units { Minute, Time }

// A coat may go on in any minute from `start` up to, but not including, `end`.
pub data Window { start: Minute, end: Minute }

// Returns the fit weather from `from` up to `until`, in order. No two windows touch.
pub fn fit_windows(rules: Rules, stretches: [Stretch], from: Time, until: Time) -> List<Window> {
  var windows = List<Window>()
  for stretch in stretches {
    start = max(stretch.start, from)
    end = min(stretch.end, until)
    if start >= end or not is_fit(rules, stretch) { continue }

    if windows.last() is some(last) and last.end == start {
      windows[windows.size - 1].end = end
    } else {
      windows.push(Window { start, end })
    }
  }

  windows
}

// The steel may be wet in a gap.
fn is_fit(rules: Rules, stretch: Stretch) -> Bool {
  stretch.conditions is some(conditions) and rules.is_fit_to_paint(conditions)
}
