// Compiles the text of a data sheet into rules. README.md describes the format.

import ./rules { Limits, Margin, Row, Rules, Wait, may_follow }
import ./units { Celsius, Humidity, Percent, Temperature }

pub table SheetFault | message: Str {
  unknown_line       | "expected a setting, or a row such as `at 20 C: 8 h to 3 d`"
  not_utf8           | "the text isn't UTF-8"
  bad_product        | "the product's name is blank"
  bad_temperature    | "expected a temperature from -100 C to 150 C, to a tenth of a degree"
  bad_humidity       | "expected a humidity from 0.1 % to 100 %, to a tenth of a percent"
  bad_margin         | "expected a margin from 0.1 C to 150 C, to a tenth of a degree"
  bad_waits          | "expected two waits, such as `8 h to 3 d` or `8 h to unlimited`"
  bad_wait           | "expected a wait in min, h or d, of whole minutes from 1 min to 100 years"
  max_not_after_min  | "the maximum wait has to be longer than the minimum"
  repeated           | "an earlier line gives this already"
  slower_when_warmer | "this row waits longer than a colder one"
  no_product         | "the sheet has no `product`"
  no_min_curing      | "the sheet has no `minimum curing temperature`"
  no_max_humidity    | "the sheet has no `maximum humidity`"
  no_dew_margin      | "the sheet has no `dew point margin`"
  no_rows            | "the sheet has no row of waits"
}

pub data BadSheet {
  // Counts from 1. It's 0 if the fault is that something is missing.
  line: Int,
  fault: SheetFault,
}

// Says in English what's wrong. The text lasts for good, and isn't to be freed.
export fn BadSheet.message(self) -> Str { @fault.message }

// Compiles a data sheet. The rules keep no pointer to its text.
export fn compile(sheet: [u8]) -> Rules fails BadSheet {
  var draft = Draft {}, line = 0
  for bytes in (sheet.strip_prefix(byte_order_mark) else sheet).split('\n') {
    line += 1
    draft.read(bytes, line) catch fault { fail BadSheet { line, fault } }
  }

  product = draft.product else fail missing(:no_product)
  limits = Limits {
    min_curing: draft.min_curing else fail missing(:no_min_curing),
    max_humidity: draft.max_humidity else fail missing(:no_max_humidity),
    dew_margin: draft.dew_margin else fail missing(:no_dew_margin),
  }

  Rules(product, limits, from_cold_to_hot(draft.rows))
}

const byte_order_mark: [u8; 3] = [0xef, 0xbb, 0xbf]

fn missing(fault: SheetFault) -> BadSheet { BadSheet { line: 0, fault } }

type NumberedRow { row: Row, line: Int }

// What the lines so far have said.
type Draft {
  product: Text? = none,
  min_curing: Temperature? = none,
  max_humidity: Humidity? = none,
  dew_margin: Margin? = none,
  rows: List<NumberedRow> = [],
}

fn Draft.read(edit self, bytes: [u8], line: Int) {
  text = bytes.trim().utf8() else fail SheetFault.not_utf8
  if text.is_empty() or text.starts_with("#") { return }

  (label, some(rest)) = text.cut(':') else fail SheetFault.unknown_line
  key = label.trim().lower_ascii()
  value = rest.trim()
  match key {
    "product" => set_once(edit @product, read_product(value))
    "minimum curing temperature" => set_once(edit @min_curing, read_temperature(value))
    "maximum humidity" => set_once(edit @max_humidity, read_humidity(value))
    "dew point margin" => set_once(edit @dew_margin, read_margin(value))
    else => {
      steel = key.strip_prefix("at ") else fail SheetFault.unknown_line
      row = read_row(steel, value)
      if @rows.any(earlier => earlier.row.steel == row.steel) { fail SheetFault.repeated }
      @rows.push(NumberedRow { row, line })
    }
  }
}

fn set_once<T: Owned>(edit setting: T?, take value: T) {
  if setting is not none { fail SheetFault.repeated }
  setting = value
}

fn from_cold_to_hot(numbered: [NumberedRow]) -> List<Row> {
  if numbered.is_empty() { fail missing(:no_rows) }

  var rows = List<Row>()
  for next in numbered.sorted_by(each => each.row.steel) {
    if rows.last() is some(colder) and not may_follow(colder, next.row) {
      fail BadSheet { line: next.line, fault: :slower_when_warmer }
    }

    rows.push(next.row)
  }

  rows
}

fn read_row(steel_text: Str, waits: Str) -> Row {
  steel = read_temperature(steel_text)
  lowered = waits.lower_ascii()
  (shortest, some(longest)) = lowered.cut_text(" to ") else fail SheetFault.bad_waits
  min_wait = read_wait(shortest)
  if longest.trim() == "unlimited" { return Row { steel, min_wait, max_wait: none } }

  max_wait = read_wait(longest)
  if max_wait <= min_wait { fail SheetFault.max_not_after_min }
  Row { steel, min_wait, max_wait }
}

fn read_product(text: Str) -> Text {
  if text.is_empty() { fail SheetFault.bad_product }
  text
}

fn read_temperature(text: Str) -> Temperature {
  degrees = parse_celsius(text) else fail SheetFault.bad_temperature
  Temperature.of(degrees) else fail SheetFault.bad_temperature
}

fn read_margin(text: Str) -> Margin {
  degrees = parse_celsius(text) else fail SheetFault.bad_margin
  Margin.of(degrees) else fail SheetFault.bad_margin
}

fn read_humidity(text: Str) -> Humidity {
  number = number_before("%", text) else fail SheetFault.bad_humidity
  percent = Percent.read(number) else fail SheetFault.bad_humidity
  Humidity.of(percent) else fail SheetFault.bad_humidity
}

fn read_wait(text: Str) -> Wait { parse_wait(text) else fail SheetFault.bad_wait }

// The unit is required, so that a sheet in Fahrenheit can't be taken for one in Celsius.
fn parse_celsius(text: Str) -> Celsius? {
  lowered = text.lower_ascii()
  Celsius.read(try (number_before("°c", lowered) else number_before("c", lowered)))
}

table TimeUnit | minutes: Int {
  min          | 1
  h            | 60
  d            | 1440
}

type Amount = Decimal(2)

fn parse_wait(text: Str) -> Wait? {
  for unit in TimeUnit.all {
    number = number_before(unit.name, text) else continue
    hundredths = try (try Amount.read(number)).units.checked_mul(unit.minutes)
    return if hundredths % 100 == 0 { Wait.of(hundredths / 100) } else { none }
  }

  none
}

fn number_before(unit: Str, text: Str) -> Str? { (try text.trim().strip_suffix(unit)).trim() }
