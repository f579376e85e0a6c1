const settings = """
  product: Primer #4
  minimum curing temperature: 5 C
  maximum humidity: 85 %
  dew point margin: 3 C
  """

// These begin at line 5.
fn with_lines(lines: Str) -> Rules { compile("{settings}\n{lines}") }

test "the example sheet compiles" {
  rules = compile(primer_sheet)
  expect rules.product_name() == "Meadowlark 400 epoxy primer"
  expect rules.limits == Limits { min_curing: 5, max_humidity: 85, dew_margin: 3 }
  expect rules.rows.size == 8
  expect rules.rows[0] == Row { steel: 5, min_wait: 2160, max_wait: 30_240 }
  expect rules.rows[6] == Row { steel: 40, min_wait: 210, max_wait: 2160 }
  expect rules.rows[7] == Row { steel: 55, min_wait: 90, max_wait: 960 }
}

const primer_sheet: [u8] = embed "../examples/primer.sheet"

test "order, case, spacing, CR LF and a byte order mark make no difference" {
  loose = "  AT 20.5°C :8H  TO  3D\r\n\r\nat -5c: 2 d to Unlimited\r\n{settings}\r\n"
  rules = compile(concat([byte_order_mark, loose]))
  expect rules.product_name() == "Primer #4"
  expect rules.rows == [
    Row { steel: -5, min_wait: 2880, max_wait: none },
    Row { steel: 20.5, min_wait: 480, max_wait: 4320 },
  ]
}

fn fault_on_line_6(text: Str) -> SheetFault? {
  _ = with_lines("at 10 C: 10 h to 10 d\n{text}") catch bad {
    expect bad.line == 6
    return bad.fault
  }

  none
}

test fault_on_line_6 {
  "at 20 C: 10 h to 10 d"              => none
  "at 20 C 8 h to 3 d"                 => some(:unknown_line)
  "maximum humdity: 50 %"              => some(:unknown_line)
  "product:"                           => some(:bad_product)
  "at 68 F: 8 h to 3 d"                => some(:bad_temperature)
  "at 20: 8 h to 3 d"                  => some(:bad_temperature)
  "at 20.25 C: 8 h to 3 d"             => some(:bad_temperature)
  "at 150.1 C: 8 h to 3 d"             => some(:bad_temperature)
  "maximum humidity: 0 %"              => some(:bad_humidity)
  "maximum humidity: 100.1 %"          => some(:bad_humidity)
  "dew point margin: 0 C"              => some(:bad_margin)
  "at 20 C: 8 h"                       => some(:bad_waits)
  "at 20 C: 8 to 30 h"                 => some(:bad_wait)
  "at 20 C: 0 h to 3 d"                => some(:bad_wait)
  "at 20 C: -8 h to 3 d"               => some(:bad_wait)
  "at 20 C: 1.5 min to 3 d"            => some(:bad_wait)
  "at 20 C: unlimited to 3 d"          => some(:bad_wait)
  "at 20 C: 8 h to 36501 d"            => some(:bad_wait)
  "at 20 C: 8 h to 9999999999999999 d" => some(:bad_wait)
  "at 20 C: 8 h to 480 min"            => some(:max_not_after_min)
  "at 10.0 C: 10 h to 10 d"            => some(:repeated)
  "product: Other"                     => some(:repeated)
  "minimum curing temperature: 5 C"    => some(:repeated)
  "at 20 C: 11 h to 3 d"               => some(:slower_when_warmer)
  "at 20 C: 8 h to 11 d"               => some(:slower_when_warmer)
  "at 20 C: 8 h to unlimited"          => some(:slower_when_warmer)
}

test "no setting has a default" {
  faults: [SheetFault; 4] = [:no_product, :no_min_curing, :no_max_humidity, :no_dew_margin]
  left_out = each(0..4)
  var lines = settings.lines()
  _ = lines.remove(left_out)
  _ = compile("{lines.join("\n")}\nat 20 C: 8 h to 3 d") catch bad {
    expect bad == BadSheet { line: 0, fault: faults[left_out] }
    return
  }

  expect false
}

test "a sheet needs a row, and has to be text" {
  expect with_lines("") fails BadSheet { line: 0, fault: :no_rows }
  expect compile(['\n', 0xff]) fails BadSheet { line: 2, fault: :not_utf8 }
}

test "any row that's written down is read back" (row: Row) {
  longest = if row.max_wait is some(wait) { "{wait} min" } else { "unlimited" }
  text = "at {row.steel} C: {row.min_wait} min to {longest}"
  if row.max_wait is some(wait) and wait <= row.min_wait {
    expect with_lines(text) fails BadSheet { line: 5, fault: :max_not_after_min }
  } else {
    expect with_lines(text).rows == [row]
  }
}
