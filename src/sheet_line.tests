import ../tests/helpers { paint_with, sheet_text }
import ./rules { Limits }
import ./sheet { compile }
import ./sheet_faults { BadSheet }
import ./units { Temperature, fahrenheit }

test "a row's drying time is the one that it gives, or else its minimum wait" {
  expect paint_with("at 10 C: 8 h to Unlimited ,DRY IN  1.5H").rows[0].drying_time() == 90
  expect paint_with("at 10 C: 8 h to unlimited").rows[0].drying_time() == 480
}

test "any row that's written down is read back" (waits: Row, steel: Temperature) {
  row = Row { ..waits, steel: fahrenheit(steel) }
  longest = if row.max_wait is some(wait) { "{wait} min" } else { "unlimited" }
  ending = if row.dry_in is some(time) { ", dry in {time} min" } else { "" }
  text = "at {steel} C: {row.min_wait} min to {longest}{ending}"
  if row.max_wait is some(wait) and wait <= row.min_wait {
    expect paint_with(text) fails BadSheet { line: 5, fault: :max_not_after_min }
  } else if row.dry_in is some(time) and time > row.min_wait {
    expect paint_with(text) fails BadSheet { line: 5, fault: :dry_after_min }
  } else {
    expect paint_with(text).rows == [row]
  }
}

type Hundredths = Int where 1 <= it <= 3_650_000

test "a wait in any unit is read as its minutes, or refused if they aren't whole" (
  hundredths: Hundredths,
) {
  (unit, minutes) = each(("min", 1), ("h", 60), ("d", 1440))
  text = "at 20 C: {hundredths / 100}.{(hundredths % 100).zero_pad(2)} {unit} to unlimited"
  if hundredths * minutes % 100 == 0 {
    expect paint_with(text).rows[0].min_wait * 100 == hundredths * minutes
  } else {
    expect paint_with(text) fails BadSheet { line: 5, fault: :bad_wait }
  }
}

test "every wait that can be written exactly is read, however many decimal places that takes" {
  (unit, minutes) = each(("min", 1), ("h", 60), ("d", 1440))
  billion = 1_000_000_000
  for wait in 1..=2 * 1440 {
    billionths = wait * billion / minutes
    text = "at 20 C: {billionths / billion}.{(billionths % billion).zero_pad(9)} {unit} to 9 d"
    if billionths * minutes == wait * billion {
      expect paint_with(text).rows[0].min_wait == wait
    } else {
      expect paint_with(text) fails BadSheet { line: 5, fault: :bad_wait }
    }
  }
}

fn tenths_text(tenths: Int) -> Text {
  "{if tenths < 0 { "-" } else { "" }}{tenths.abs() / 10}.{tenths.abs() % 10}"
}

// Takes tenths, and returns the temperatures in hundredths of a degree Fahrenheit.
fn limits_of(min_curing: Int, max_humidity: Int, dew_margin: Int) -> (Int, Int, Int) {
  text = sheet_text(
    "at 20 C: 8 h to 3 d",
    min_curing: "{tenths_text(min_curing)} C",
    max_humidity: "{tenths_text(max_humidity)} %",
    margin: "{tenths_text(dew_margin)} C",
  )

  limits = compile(text).limits
  (limits.min_curing.units, limits.max_humidity.units, limits.dew_margin.units)
}

test "every value of each limit is read back, and those past its ends are refused" {
  for tenths in -1100..=1600 {
    if -1000 <= tenths <= 1500 {
      expect limits_of(tenths, 850, 30) == (3200 + 18 * tenths, 850, 540)
    } else {
      expect limits_of(tenths, 850, 30) fails BadSheet { line: 2, fault: :bad_temperature }
    }

    if 1 <= tenths <= 1000 {
      expect limits_of(50, tenths, 30) == (4100, tenths, 540)
    } else {
      expect limits_of(50, tenths, 30) fails BadSheet { line: 3, fault: :bad_humidity }
    }

    if 1 <= tenths <= 1500 {
      expect limits_of(50, 850, tenths) == (4100, 850, 18 * tenths)
    } else {
      expect limits_of(50, 850, tenths) fails BadSheet { line: 4, fault: :bad_margin }
    }
  }
}

fn fahrenheit_limits(min_curing: Int, dew_margin: Int) -> Limits {
  text = sheet_text(
    "at 68 F: 8 h to 3 d",
    min_curing: "{tenths_text(min_curing)} F",
    margin: "{tenths_text(dew_margin)} F",
  )

  compile(text).limits
}

test "every value in Fahrenheit is read back, and those past the ends are refused" {
  for tenths in -1600..=3100 {
    row = "at {tenths_text(tenths)} F: 8 h to 3 d"
    if -1480 <= tenths <= 3020 {
      expect fahrenheit_limits(tenths, 50).min_curing.units == 10 * tenths
      expect paint_with(row).rows[0].steel.units == 10 * tenths
    } else {
      expect fahrenheit_limits(tenths, 50) fails BadSheet { line: 2, fault: :bad_temperature }
      expect paint_with(row) fails BadSheet { line: 5, fault: :bad_temperature }
    }

    if 1 <= tenths <= 2700 {
      expect fahrenheit_limits(350, tenths).dew_margin.units == 10 * tenths
    } else {
      expect fahrenheit_limits(350, tenths) fails BadSheet { line: 4, fault: :bad_margin }
    }
  }
}

// Each half of a degree Celsius is 0.9 F.
test "each temperature and margin that both units can give is read the same in either" {
  for halves in -200..=300 {
    celsius = "{tenths_text(5 * halves)} C"
    expect read_temperature("{tenths_text(320 + 9 * halves)} F") == read_temperature(celsius)
    if halves > 0 {
      expect read_margin("{tenths_text(9 * halves)} F") == read_margin(celsius)
    }
  }
}

test "both units have the same freedom of spaces and case" {
  (number, letter) = each(("20", "C"), ("20.0", "c"), ("68", "F"), ("68.0", "f"))
  expect read_temperature(" {number}{each("", " ", " \t ", "°", " °")}{letter} ") == 68
  expect read_temperature("{number}{each("° ", "°°", " deg ")}{letter}") fails :bad_temperature
}

test "other ways of printing a temperature are refused" {
  printed = each("60° F", "60ºF", "60℉", "20℃", "\u{2212}5 F", "60\u{a0}F")
  expect read_temperature(printed) fails :bad_temperature
}
