import random
import ../tests/helpers { paint_with, sheet_text }
import ./rules { Wait }
import ./sheet_line { TimeUnit }
import ./units { Celsius, Temperature, fahrenheit, fahrenheit_difference }

const settings = sheet_text("", product: "Primer #4")

test "the example sheet compiles, with its temperatures kept in Fahrenheit" {
  rules = compile(primer_sheet)
  expect rules.product_name() == "Meadowlark 400 epoxy primer"
  expect rules.limits == Limits { min_curing: 41, max_humidity: 85, dew_margin: 5.4 }
  expect rules.rows.size == 8
  expect rules.rows[0] == Row { steel: 41, min_wait: 2160, max_wait: 30_240 }
  expect rules.rows[6] == Row { steel: 104, min_wait: 210, max_wait: 2160 }
  expect rules.rows[7] == Row { steel: 131, min_wait: 90, max_wait: 960 }
}

const primer_sheet: [u8] = embed "../examples/primer.sheet"

test "order, case, spacing, CR LF and a byte order mark make no difference" {
  loose = "  AT 20.5°C :8H  TO  3D\r\n\r\nat -5c: 2 d to Unlimited\r\n{settings}\r\n"
  rules = compile(concat([byte_order_mark, loose]))
  expect rules.product_name() == "Primer #4"
  expect rules.rows == [
    Row { steel: 23, min_wait: 2880, max_wait: none },
    Row { steel: 68.9, min_wait: 480, max_wait: 4320 },
  ]
}

fn fault_on_line_6(text: Str) -> SheetFault? {
  _ = paint_with("at 10 C: 10 h to 10 d\n{text}") catch bad {
    expect bad.line == 6
    return bad.fault
  }

  none
}

test fault_on_line_6 {
  "at 20 C: 10 h to 10 d"                 => none
  "at 20 C 8 h to 3 d"                    => some(:unknown_line)
  "maximum humdity: 50 %"                 => some(:unknown_line)
  "product:"                              => some(:bad_product)
  "at 68 F: 8 h to 3 d"                   => none
  "at 293 K: 8 h to 3 d"                  => some(:bad_temperature)
  "at 68.25 F: 8 h to 3 d"                => some(:bad_temperature)
  "at 302.1 F: 8 h to 3 d"                => some(:bad_temperature)
  "at -148.1 F: 8 h to 3 d"               => some(:bad_temperature)
  "at 922337203685477580 F: 8 h to 3 d"   => some(:bad_temperature)
  "at 68 CF: 8 h to 3 d"                  => some(:bad_temperature)
  "at 68°: 8 h to 3 d"                    => some(:bad_temperature)
  "at 20: 8 h to 3 d"                     => some(:bad_temperature)
  "at 20.25 C: 8 h to 3 d"                => some(:bad_temperature)
  "at 150.1 C: 8 h to 3 d"                => some(:bad_temperature)
  "maximum humidity: 0 %"                 => some(:bad_humidity)
  "maximum humidity: 100.1 %"             => some(:bad_humidity)
  "maximum humidity: 85"                  => some(:bad_humidity)
  "maximum humidity: 85.05 %"             => some(:bad_humidity)
  "dew point margin: 5"                   => some(:bad_margin)
  "dew point margin: 5.45 F"              => some(:bad_margin)
  "dew point margin: 5 F"                 => some(:repeated)
  "dew point margin: 0 C"                 => some(:bad_margin)
  "at 20 C: 8 h"                          => some(:bad_waits)
  "at 20 C: 8 to 30 h"                    => some(:bad_wait)
  "at 20 C: 0 h to 3 d"                   => some(:bad_wait)
  "at 20 C: -8 h to 3 d"                  => some(:bad_wait)
  "at 20 C: 1.5 min to 3 d"               => some(:bad_wait)
  "at 20 C: 0.125 d to 3 d"               => none
  "at 20 C: 0.124 d to 3 d"               => some(:bad_wait)
  "at 20 C: unlimited to 3 d"             => some(:bad_wait)
  "at 20 C: 8 h to 36501 d"               => some(:bad_wait)
  "at 20 C: 8 h to 9999999999999999 d"    => some(:bad_wait)
  "at 20 C: 8 h to 480 min"               => some(:max_not_after_min)
  "at 10.0 C: 10 h to 10 d"               => some(:repeated)
  "at 50 F: 10 h to 10 d"                 => some(:repeated)
  "at 50.1 F: 10 h to 10 d"               => none
  "at 50.1 F: 11 h to 10 d"               => some(:slower_when_warmer)
  "at 49.9 F: 11 h to 10 d"               => none
  "product: Other"                        => some(:repeated)
  "minimum curing temperature: 5 C"       => some(:repeated)
  "at 20 C: 11 h to 3 d"                  => some(:slower_when_warmer)
  "at 20 C: 8 h to 11 d"                  => some(:slower_when_warmer)
  "at 20 C: 8 h to unlimited"             => some(:slower_when_warmer)
  "at 20 C: 8 h to 1,5 d"                 => some(:bad_wait)
  "at 20 C: 8 h to 3 d dry in 2 h"        => some(:bad_wait)
  "at 20 C: 8 h to 3 d,"                  => some(:bad_drying)
  "at 20 C: 8 h to 3 d, 2 h"              => some(:bad_drying)
  "at 20 C: 8 h to 3 d, dry in"           => some(:bad_drying)
  "at 20 C: 8 h to 3 d, dry in 2"         => some(:bad_wait)
  "at 20 C: 8 h to 3 d, dry in 0 h"       => some(:bad_wait)
  "at 20 C: 8 h to 3 d, dry in 1 h, 2 h"  => some(:bad_wait)
  "at 20 C: 8 h to 3 d, dry in unlimited" => some(:bad_wait)
}

// The 10 C row is line 5, and the 20 C row is line 6.
fn drying_fault(at_10: Str, at_20: Str) -> (Int, SheetFault)? {
  _ = paint_with("at 10 C: 8 h to 5 d{at_10}\nat 20 C: 4 h to 3 d{at_20}") catch bad {
    return (bad.line, bad.fault)
  }

  none
}

test drying_fault {
  ", dry in 4 h", ", dry in 2 h"     => none
  ", dry in 4 h", ", dry in 4 h"     => none
  ", dry in 6 h", ", dry in 241 min" => some((6, :dry_after_min))
  ", dry in 1 h", ", dry in 2 h"     => some((6, :wetter_when_warmer))
  ", dry in 4 h", ""                 => some((6, :no_drying))
  "", ", dry in 2 h"                 => some((5, :no_drying))
}

test "no setting has a default" {
  faults: [SheetFault; 4] = [:no_product, :no_min_curing, :no_max_humidity, :no_dew_margin]
  left_out = each(0..4)
  var lines = settings.lines()
  _ = lines.remove(left_out)
  _ = compile("{lines.join("\n")}\nat 20 C: 8 h to 3 d") catch bad {
    expect bad == BadSheet { line: 0, fault: faults[left_out] }
    return
  }

  expect false
}

test "a sheet needs a row, and has to be text" {
  expect paint_with("") fails BadSheet { line: 0, fault: :no_rows }
  expect compile(['\n', 0xff]) fails BadSheet { line: 2, fault: :not_utf8 }
}

test "a row isn't lost in a comment that ends with a bare CR" {
  expect fault_on_line_6("# Full sun\rat 55 C: 90 min to 16 h") == :bad_line_break
}

test "whichever way a line is ended, the sheet means the same or is refused at that line" {
  ending = each("\r\n", "\n\u{c}", "\r", "\u{b}", "\u{c}", "\u{85}", "\u{2028}", "\u{2029}")
  lines = (primer_sheet.utf8() else panic("it's text")).lines()
  at = each(1..lines.size)
  rules = compile(lines[..at].join("\n") + ending + lines[at..].join("\n")) catch bad {
    expect bad.line == at and not ending.has('\n')
    return
  }

  usual = compile(primer_sheet)
  expect rules.product_name() == usual.product_name()
  expect rules.limits == usual.limits and rules.rows == usual.rows
}

test "rows that are less than a tenth of a degree Celsius apart are kept, in order" {
  rules = paint_with("""
    at 60.1 F: 1 h to 1 d
    at 15.5 C: 4 h to 4 d
    at 15.6 C: 2 h to 2 d
    at 60 F: 3 h to 3 d
    """)

  expect rules.rows.map(row => row.min_wait / 60) == [4, 3, 2, 1]
}

type Step = Int where 0 <= it <= 500

// How much colder a row is than the one before, and how much longer it waits, in steps of 72
// minutes, which can be written exactly in each unit.
data Colder {
  tenths: Step,
  min_steps: Step,
  max_steps: Step?,
  min_unit: TimeUnit,
  max_unit: TimeUnit,
}

type TwoPlaces = Decimal(2)

fn wait_text(minutes: Int, unit: TimeUnit) -> Text {
  match unit {
    :min => "{minutes} min"
    :h => "{TwoPlaces.units(minutes * 100 / 60)} h"
    :d => "{TwoPlaces.units(minutes * 100 / 1440)} d"
  }
}

// Returns up to eight rows from cold to hot, each with its line.
fn written_rows(hottest: Colder, others: [Colder], drying_unit: TimeUnit?) -> List<(Row, Text)> {
  var rows = List<(Row, Text)>(), tenths = 1501, min_wait = 72, slack: Int? = 72, dry_in = 72
  for step in [hottest] + others.first_items(7) {
    tenths -= 1 + step.tenths % 300
    min_wait += 72 * step.min_steps
    dry_in += 72 * (step.min_steps / 2)
    slack = if slack is some(minutes) and step.max_steps is some(more) {
      minutes + 72 * more
    } else {
      none
    }

    row = Row {
      steel: fahrenheit(Celsius.units(tenths)),
      min_wait,
      max_wait: slack.map(minutes => Wait.of(min_wait + minutes) else panic("that's in range")),
      dry_in: if drying_unit is none { none } else { Wait.of(dry_in) },
    }

    longest = if row.max_wait is some(wait) { wait_text(wait, step.max_unit) } else { "unlimited" }
    line = "at {Celsius.units(tenths)} C: {wait_text(min_wait, step.min_unit)} to {longest}"
    ending = if drying_unit is some(unit) { ", dry in {wait_text(dry_in, unit)}" } else { "" }
    rows.insert(0, (row, line + ending))
  }

  rows
}

type CelsiusMargin = Temperature where it > 0

test "a whole sheet is read back, whatever its units and the order of its lines" (
  min_curing: Temperature,
  max_humidity: Humidity,
  margin: CelsiusMargin,
  hottest: Colder,
  others: [Colder],
  drying_unit: TimeUnit?,
  seed: Int,
) {
  limits = Limits {
    min_curing: fahrenheit(min_curing),
    max_humidity,
    dew_margin: fahrenheit_difference(margin),
  }

  rows = written_rows(hottest, others, drying_unit)
  var lines = rows.map(((_, line)) => line) + [
    "product: Primer: grey",
    "minimum curing temperature: {min_curing} C",
    "maximum humidity: {max_humidity} %",
    "dew point margin: {margin} C",
    "# at 150 C: 1 min to 2 min",
    "",
  ]

  var rng = random.new(seed)
  rng.shuffle(edit lines)
  rules = compile(lines.join("\n"))
  expect rules.product_name() == "Primer: grey" and rules.limits == limits
  expect rules.rows == rows.map(((row, _)) => row)

  // Any line that says something is refused if it's given twice, at the later one.
  for at, line in lines {
    if line.is_empty() or line.starts_with("#") { continue }

    _ = compile(([line] + lines).join("\n")) catch bad {
      expect bad == BadSheet { line: at + 2, fault: :repeated }
      continue
    }

    expect false
  }
}
