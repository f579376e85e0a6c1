// Plans, jobs and refusals for sheets in Fahrenheit.

import ../recoat { Plan }
import ../src/sheet
import ../src/sheet_faults { BadSheet }
import ../src/units { Celsius }
import ./helpers { Air, mild_air, plan_at, records_at, sheet_text, span, steady, window }

// Each of its temperatures is a whole number of degrees Celsius.
const primer = sheet_text(
  "at 50 F: 8 h to 32 h\nat 68 F: 4 h to 24 h\nat 104 F: 2 h to 12 h",
  min_curing: "41 F",
  margin: "5.4 F",
)

// Each of its temperatures is between two tenths of a degree Celsius.
const enamel = sheet_text(
  "at 40 F: 12 h to 36 h\nat 60 F: 6 h to 30 h\nat 75 F: 3 h to 20 h\nat 90 F: 2 h to 10 h",
  min_curing: "35 F",
  margin: "5 F",
)

const topcoat = sheet_text(
  "at 50 F: 8 h to 5 d, dry in 4 h\nat 68 F: 4 h to 3 d, dry in 2 h",
  min_curing: "50 F",
  max_humidity: "80 %",
  margin: "5.4 F",
)

// Its dew point is 10 C.
const fog = Air { degrees: 10, humidity: 100 }

const winter_air = Air { degrees: -10, humidity: 40 }

// Plans at the coat's own minute, in weather that's steady until the given time.
fn plan_for(text: Str, steel: Celsius = 20, air: Air = mild_air, until: Int = 2400) -> Plan {
  plan_at(0, steady(0, until, steel, air), sheet.compile(text))
}

test "a sheet gets the same window however its temperatures are written" {
  margin = each("5.4 F", "3 C")
  middle = each("68 F", "20 C", "68F", "68 °F", "68 f", "68.0 F")
  expect plan_for(primer.replace("5.4 F", margin).replace("68 F", middle)).windows
    == [window(240, 1440)]
}

test "steel between two rows, or over the hottest, waits as it does in Celsius" {
  expect plan_for(primer, 15).windows == [window(480, 1440)]

  hot = plan_for(primer, 45)
  expect hot.windows == [window(120, 360)] and hot.hot_minutes == 360
}

test "a margin is a difference" {
  text = primer.replace("85 %", "100 %")
  expect plan_for(text, 13, fog).windows == [window(480, 1440)]

  wet = plan_for(text, each(12, 12.9), fog)
  expect wet.windows.is_empty() and wet.verdict == :will_need_sanding
}

test "a sheet's temperatures needn't be whole tenths of a degree Celsius" {
  expect plan_for(enamel).windows == [window(360, 1200)]
  expect plan_for(enamel, 27).windows == [window(180, 600)]

  frozen = plan_for(enamel, 0, Air { degrees: 0, humidity: 40 })
  expect frozen.earliest is none and frozen.latest == 2160
}

// Returns the earliest and latest times, and the hot minutes.
fn enamel_times(steel: Celsius) -> (Int?, Int?, Int) {
  found = plan_for(enamel, steel)
  (found.earliest, found.latest, found.hot_minutes)
}

// The rows are at 4.44, 15.56, 23.89 and 32.22 C. Rounding them either way would fail one of these.
test enamel_times {
  4.4  => (none, some(2160), 0)
  4.5  => (some(720), some(1800), 0)
  15.5 => (some(720), some(1800), 0)
  15.6 => (some(360), some(1200), 0)
  23.8 => (some(360), some(1200), 0)
  23.9 => (some(180), some(600), 0)
  32.2 => (some(180), some(600), 0)
  32.3 => (some(120), some(300), 300)
  42.2 => (some(120), some(300), 300)
  42.3 => (some(120), some(150), 150)
}

test "the steel has to reach a limit that's between two tenths" {
  // 35 F is 1.67 C, and 34 F is 1.11 C.
  (limit, enough) = each<(Str, Celsius)>(("35 F", 1.7), ("34 F", 1.2))
  text = enamel.replace("35 F", limit).replace("40 F", "20 F")
  expect plan_for(text, enough, winter_air).windows == [window(720, 1800)]
  expect plan_for(text, enough - 0.1, winter_air).earliest is none
}

test "the steel has to keep a margin that's between two tenths" {
  // 5 F is 2.78 C, and 0.1 F is 0.06 C.
  (margin, enough) = each<(Str, Celsius)>(("5 F", 12.8), ("4 F", 12.3), ("0.1 F", 10.1))
  text = enamel.replace("85 %", "100 %").replace("margin: 5 F", "margin: {margin}")
  expect plan_for(text, enough, fog).windows == [window(720, 1800)]
  expect plan_for(text, enough - 0.1, fog).windows.is_empty()
}

test "a gap ages as a hottest row that's between two tenths, and not as a row just below it" {
  text = "{enamel}\nat 32.2 C: 2 h to 15 h"
  expect plan_for(text, 32.2).latest == 900
  expect plan_for(text, each(20, 32.2), until: 0).latest == 600
  expect plan_for(text, 32.3, until: 0).latest == 300
}

test "the new paint's sheet may be in Fahrenheit too" {
  records = records_at(0, steady(0, 2400, 20, mild_air))
  job = records.planned_job(sheet.compile(primer), sheet.compile(topcoat), 180)
  expect job.starts == [span(240, 1260, 1560)]
  expect job.longest_job == 1200
}

test "rows are compared by the temperature that they mean" {
  expect sheet.compile("{primer}\nat 10 C: 8 h to 32 h") fails BadSheet {
    line: 8,
    fault: :repeated,
  }

  expect sheet.compile("{primer}\nat 25 C: 5 h to 24 h") fails BadSheet {
    line: 8,
    fault: :slower_when_warmer,
  }
}

// Returns the line and the message, if the primer's sheet is refused with this change.
fn refusal(before: Str, after: Str) -> Text? {
  _ = sheet.compile(primer.replace(before, after)) catch bad {
    return "{bad.line}: {bad.message()}"
  }

  none
}

test "a temperature has to be in range, to a tenth and with a unit" {
  expect refusal("41 F", each("-148 F", "302 F")) is none
  expect refusal("41 F", each("-148.1 F", "302.1 F", "41.25 F", "41", "278 K"))
    == "2: expected a temperature from -100 C to 150 C or -148 F to 302 F, to a tenth of a degree"
}

test "a margin has to be in range" {
  expect refusal("5.4 F", each("0.1 F", "270 F")) is none
  expect refusal("5.4 F", each("0 F", "-5 F", "270.1 F"))
    == "4: expected a margin from 0.1 C to 150 C or 0.1 F to 270 F, to a tenth of a degree"
}
