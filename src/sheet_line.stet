// Reads one line of a data sheet. All of this is only tested: the proofs in sheet.stet take each
// line as it's read here, and those in degrees.stet take each number.

import ./degrees { Degrees, Scale, Tenths }
import ./rules { Margin, Row, Wait }
import ./sheet_faults { SheetFault }
import ./units { Humidity, Percent, SheetTemperature }

// What one line says.
pub type Entry =
  | nothing
  | product(Text)
  | min_curing(SheetTemperature)
  | max_humidity(Humidity)
  | dew_margin(Margin)
  | row(Row)
  | unreadable(SheetFault)

const other_line_breaks: List<Text> = ["\r", "\u{b}", "\u{c}", "\u{85}", "\u{2028}", "\u{2029}"]

pub fn entry_of(bytes: [u8]) -> Entry {
  read_line(bytes) catch fault { :unreadable(fault) }
}

fn read_line(bytes: [u8]) -> Entry {
  text = bytes.trim().utf8() else fail SheetFault.not_utf8

  // An editor may show two lines here, and a comment or a name would swallow the second.
  if other_line_breaks.any(mark => text.contains(mark)) { fail SheetFault.bad_line_break }
  if text.is_empty() or text.starts_with("#") { return :nothing }

  (label, some(rest)) = text.cut(':') else fail SheetFault.unknown_line
  key = label.trim().lower_ascii()
  value = rest.trim()
  match key {
    "product" => :product(read_product(value))
    "minimum curing temperature" => :min_curing(read_temperature(value))
    "maximum humidity" => :max_humidity(read_humidity(value))
    "dew point margin" => :dew_margin(read_margin(value))
    else => {
      steel = key.strip_prefix("at ") else fail SheetFault.unknown_line
      :row(read_row(steel, value))
    }
  }
}

fn read_row(steel_text: Str, waits: Str) -> Row {
  steel = read_temperature(steel_text)
  lowered = waits.lower_ascii()
  (shortest, some(rest)) = lowered.cut_text(" to ") else fail SheetFault.bad_waits
  (longest, ending) = rest.cut(',')
  min_wait = read_wait(shortest)
  max_wait: Wait? = if longest.trim() == "unlimited" { none } else { read_wait(longest) }
  if max_wait is some(wait) and wait <= min_wait { fail SheetFault.max_not_after_min }

  drying = ending else return Row { steel, min_wait, max_wait }
  dry_in = read_wait(drying.trim().strip_prefix("dry in ") else fail SheetFault.bad_drying)
  if dry_in > min_wait { fail SheetFault.dry_after_min }
  Row { steel, min_wait, max_wait, dry_in }
}

fn read_product(text: Str) -> Text {
  if text.is_empty() { fail SheetFault.bad_product }
  text
}

fn read_temperature(text: Str) -> SheetTemperature {
  degrees = parse_degrees(text) else fail SheetFault.bad_temperature
  degrees.as_temperature() else fail SheetFault.bad_temperature
}

fn read_margin(text: Str) -> Margin {
  degrees = parse_degrees(text) else fail SheetFault.bad_margin
  degrees.as_margin() else fail SheetFault.bad_margin
}

fn read_humidity(text: Str) -> Humidity {
  number = number_before("%", text) else fail SheetFault.bad_humidity
  percent = Percent.read(number) else fail SheetFault.bad_humidity
  Humidity.of(percent) else fail SheetFault.bad_humidity
}

fn read_wait(text: Str) -> Wait { parse_wait(text) else fail SheetFault.bad_wait }

// The unit is required, so that a sheet in Fahrenheit can't be taken for one in Celsius.
fn parse_degrees(text: Str) -> Degrees? {
  lowered = text.lower_ascii()
  for scale in Scale.all {
    number = lowered.trim().strip_suffix(scale.letter) else continue
    return Degrees { number: try Tenths.read(number.trim_suffix("°").trim()), scale }
  }

  none
}

pub table TimeUnit | minutes: Int {
  min              | 1
  h                | 60
  d                | 1440
}

// No whole number of minutes that can be written exactly needs more places. 9 min is 0.00625 d.
type Amount = Decimal(5)
const amount_scale = 100_000

fn parse_wait(text: Str) -> Wait? {
  for unit in TimeUnit.all {
    number = number_before(unit.name, text) else continue
    scaled = try (try Amount.read(number)).units.checked_mul(unit.minutes)
    return if scaled % amount_scale == 0 { Wait.of(scaled / amount_scale) } else { none }
  }

  none
}

fn number_before(unit: Str, text: Str) -> Str? { (try text.trim().strip_suffix(unit)).trim() }
