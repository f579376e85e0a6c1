// Compiles the text of a data sheet into rules. README.md describes the format.

import ./rules { Limits, Margin, Row, Rules, Wait, may_follow, rows_are_ordered, waits_longer }
import ./units {
  Celsius, Fahrenheit, Humidity, Percent, SheetTemperature, fahrenheit, fahrenheit_difference,
  in_fahrenheit,
}

pub table SheetFault | message: Str {
  unknown_line       | "expected a setting, or a row such as `at 20 C: 8 h to 3 d`"
  not_utf8           | "the text isn't UTF-8"
  bad_product        | "the product's name is blank"
  bad_temperature    | "expected a temperature from -100 C to 150 C or -148 F to 302 F, to a tenth of a degree"
  bad_humidity       | "expected a humidity from 0.1 % to 100 %, to a tenth of a percent"
  bad_margin         | "expected a margin from 0.1 C to 150 C or 0.1 F to 270 F, to a tenth of a degree"
  bad_waits          | "expected two waits, such as `8 h to 3 d` or `8 h to unlimited`"
  bad_wait           | "expected a wait in min, h or d, of whole minutes from 1 min to 100 years"
  max_not_after_min  | "the maximum wait has to be longer than the minimum"
  repeated           | "an earlier line gives this already"
  slower_when_warmer | "this row waits longer than a colder one"
  no_product         | "the sheet has no `product`"
  no_min_curing      | "the sheet has no `minimum curing temperature`"
  no_max_humidity    | "the sheet has no `maximum humidity`"
  no_dew_margin      | "the sheet has no `dew point margin`"
  no_rows            | "the sheet has no row of waits"
  bad_line_break     | "a line has to end with LF or CR LF"
  bad_drying         | "expected only a drying time after the waits, such as `, dry in 4 h`"
  dry_after_min      | "the drying time can't be longer than the minimum wait"
  wetter_when_warmer | "this row takes longer to dry than a colder one"
  no_drying          | "this row has no drying time, though another row has"
}

pub data BadSheet {
  // Counts from 1. It's 0 if the fault is that something is missing.
  line: Int,
  fault: SheetFault,
}

// Says in English what's wrong. The text lasts for good, and isn't to be freed.
export fn BadSheet.message(self) -> Str { @fault.message }

// Compiles a data sheet. The rules keep no pointer to its text.
export fn compile(sheet: [u8]) -> Rules fails BadSheet {
  spec lines = (sheet.strip_prefix(byte_order_mark) else sheet).parts('\n')
  spec entries = lines.map(entry_of)

  // The rules have all that the lines say, and nothing else.
  claim if succeeds { say_just(entries, result) }

  // Every row leaves some time for painting.
  claim if succeeds {
    every row in result.rows { leaves_time(row) }
  }

  // No row dries later than it's ready, and either all the rows have a drying time or none does.
  claim if succeeds {
    every row in result.rows {
      row.drying_time() <= row.min_wait and (row.dry_in is none) == (result.rows[0].dry_in is none)
    }
  }

  // A sheet is refused only for a fault that it has, at the line that has it.
  claim if fails bad { has_fault(entries, bad) }

  var draft = Draft {}, line = 0
  for bytes in (sheet.strip_prefix(byte_order_mark) else sheet).split('\n') {
    invariant 0 <= line <= lines.size and _rest.remaining() == lines[line..]
    invariant draft.entries == entries[..line]

    line += 1
    draft.add(entry_of(bytes), line) catch fault { fail BadSheet { line, fault } }
  }

  draft.finish()
}

// What one line says.
type Entry =
  | nothing
  | product(Text)
  | min_curing(SheetTemperature)
  | max_humidity(Humidity)
  | dew_margin(Margin)
  | row(Row)
  | unreadable(SheetFault)

const byte_order_mark: [u8; 3] = [0xef, 0xbb, 0xbf]
const other_line_breaks: List<Text> = ["\r", "\u{b}", "\u{c}", "\u{85}", "\u{2028}", "\u{2029}"]

fn missing(fault: SheetFault) -> BadSheet { BadSheet { line: 0, fault } }

type NumberedRow { row: Row, line: Int }

// What the lines so far have said.
type Draft {
  product: Text? = none,
  min_curing: SheetTemperature? = none,
  max_humidity: Humidity? = none,
  dew_margin: Margin? = none,
  rows: List<NumberedRow> = [],
  entries: ProofOnly<List<Entry>> = proof_only([]),
}
  claim @holds(@entries)

fn Draft.add(edit self, entry: Entry, line: Int) fails SheetFault {
  proved require line == @entries.size + 1
  claim if succeeds { @entries == old @entries + [entry] }
  claim if fails fault {
    entry == :unreadable(fault)
      or (fault is :repeated and any earlier in old @entries { repeats(earlier, entry) })
  }

  match entry {
    :nothing => {}
    :product(name) => set_once(edit @product, name)
    :min_curing(steel) => set_once(edit @min_curing, steel)
    :max_humidity(humidity) => set_once(edit @max_humidity, humidity)
    :dew_margin(margin) => set_once(edit @dew_margin, margin)
    :row(row) => {
      if @rows.any(earlier => earlier.row.steel == row.steel) { fail SheetFault.repeated }
      @rows.push(NumberedRow { row, line })
    }
    :unreadable(fault) => fail fault
  }

  @entries = proof_only(@entries + [entry])
}

fn Draft.finish(self) -> Rules fails BadSheet {
  claim if succeeds { say_just(@entries, result) }
  claim if succeeds {
    every row in result.rows { (row.dry_in is none) == (result.rows[0].dry_in is none) }
  }

  claim if fails bad { has_fault(@entries, bad) }

  product = @product else fail missing(:no_product)
  limits = Limits {
    min_curing: @min_curing else fail missing(:no_min_curing),
    max_humidity: @max_humidity else fail missing(:no_max_humidity),
    dew_margin: @dew_margin else fail missing(:no_dew_margin),
  }

  if @rows.is_empty() { fail missing(:no_rows) }
  if @rows.first_where(each => each.row.dry_in is none) is some(bare)
      and @rows.any(each => each.row.dry_in is not none) {
    fail BadSheet { line: bare.line, fault: :no_drying }
  }

  Rules(product, limits, from_cold_to_hot(@rows))
}

fn set_once<T: Owned>(edit setting: T?, take value: T) {
  if setting is not none { fail SheetFault.repeated }
  setting = value
}

fn from_cold_to_hot(numbered: [NumberedRow]) -> List<Row> fails BadSheet {
  proved require have_own_temperatures(numbered)
  proved require every a in numbered {
    every b in numbered { (a.row.dry_in is none) == (b.row.dry_in is none) }
  }

  claim if succeeds {
    result.size == numbered.size
      and (every at in 1..result.size { may_follow(result[at - 1], result[at]) })
      and (every each in numbered { result.has(each.row) })
      and every row in result {
        any each in numbered { each.row == row }
      }
  }

  claim if fails bad {
    any warmer in numbered {
      warmer.line == bad.line
        and any colder in numbered { is_slower(warmer.row, colder.row, bad.fault) }
    }
  }

  sorted = numbered.sorted_by(each => each.row.steel)
  for at in 1..sorted.size {
    colder = sorted[at - 1].row
    warmer = sorted[at].row
    if may_follow(colder, warmer) { continue }

    is_wetter = warmer.dry_in is some(longer) and colder.dry_in is some(time) and longer > time
    fault: SheetFault = if is_wetter { :wetter_when_warmer } else { :slower_when_warmer }
    fail BadSheet { line: sorted[at].line, fault }
  }

  sorted.map(each => each.row)
}

fn entry_of(bytes: [u8]) -> Entry {
  read_line(bytes) catch fault { :unreadable(fault) }
}

fn read_line(bytes: [u8]) -> Entry {
  text = bytes.trim().utf8() else fail SheetFault.not_utf8

  // An editor may show two lines here, and a comment or a name would swallow the second.
  if other_line_breaks.any(mark => text.contains(mark)) { fail SheetFault.bad_line_break }
  if text.is_empty() or text.starts_with("#") { return :nothing }

  (label, some(rest)) = text.cut(':') else fail SheetFault.unknown_line
  key = label.trim().lower_ascii()
  value = rest.trim()
  match key {
    "product" => :product(read_product(value))
    "minimum curing temperature" => :min_curing(read_temperature(value))
    "maximum humidity" => :max_humidity(read_humidity(value))
    "dew point margin" => :dew_margin(read_margin(value))
    else => {
      steel = key.strip_prefix("at ") else fail SheetFault.unknown_line
      :row(read_row(steel, value))
    }
  }
}

fn read_row(steel_text: Str, waits: Str) -> Row {
  steel = read_temperature(steel_text)
  lowered = waits.lower_ascii()
  (shortest, some(rest)) = lowered.cut_text(" to ") else fail SheetFault.bad_waits
  (longest, ending) = rest.cut(',')
  min_wait = read_wait(shortest)
  max_wait: Wait? = if longest.trim() == "unlimited" { none } else { read_wait(longest) }
  if max_wait is some(wait) and wait <= min_wait { fail SheetFault.max_not_after_min }

  drying = ending else return Row { steel, min_wait, max_wait }
  dry_in = read_wait(drying.trim().strip_prefix("dry in ") else fail SheetFault.bad_drying)
  if dry_in > min_wait { fail SheetFault.dry_after_min }
  Row { steel, min_wait, max_wait, dry_in }
}

fn read_product(text: Str) -> Text {
  if text.is_empty() { fail SheetFault.bad_product }
  text
}

fn read_temperature(text: Str) -> SheetTemperature {
  degrees = parse_degrees(text) else fail SheetFault.bad_temperature
  degrees.as_temperature() else fail SheetFault.bad_temperature
}

fn read_margin(text: Str) -> Margin {
  degrees = parse_degrees(text) else fail SheetFault.bad_margin
  degrees.as_margin() else fail SheetFault.bad_margin
}

fn read_humidity(text: Str) -> Humidity {
  number = number_before("%", text) else fail SheetFault.bad_humidity
  percent = Percent.read(number) else fail SheetFault.bad_humidity
  Humidity.of(percent) else fail SheetFault.bad_humidity
}

fn read_wait(text: Str) -> Wait { parse_wait(text) else fail SheetFault.bad_wait }

table Scale  | letter: Str {
  celsius    | "c"
  fahrenheit | "f"
}

type Tenths = Decimal(1)

// A temperature or a margin, as it's written.
data Degrees { number: Tenths, scale: Scale }

// The unit is required, so that a sheet in Fahrenheit can't be taken for one in Celsius.
fn parse_degrees(text: Str) -> Degrees? {
  lowered = text.lower_ascii()
  for scale in Scale.all {
    number = lowered.trim().strip_suffix(scale.letter) else continue
    return Degrees { number: try Tenths.read(number.trim_suffix("°").trim()), scale }
  }

  none
}

fn Degrees.as_temperature(self) -> SheetTemperature? {
  // Both units have the same range, and nothing is rounded.
  claim (result is not none) == (-100 * 90 <= @ninetieths(zero: 32) <= 150 * 90)
  claim if result is some(kept) { (kept - 32).units == 2 * @ninetieths(zero: 32) }

  tenths = @number.units
  match @scale {
    :celsius if -100 <= @number <= 150 => fahrenheit(Celsius.units(tenths))
    :fahrenheit if -148 <= @number <= 302 => Fahrenheit.units(10 * tenths)
    else => none
  }
}

fn Degrees.as_margin(self) -> Margin? {
  claim (result is not none) == (0 < @ninetieths(zero: 0) <= 150 * 90)
  claim if result is some(kept) { kept.units == 2 * @ninetieths(zero: 0) }

  tenths = @number.units
  match @scale {
    :celsius if 0 < @number <= 150 => fahrenheit_difference(Celsius.units(tenths))
    :fahrenheit if 0 < @number <= 270 => Fahrenheit.units(10 * tenths)
    else => none
  }
}

table TimeUnit | minutes: Int {
  min          | 1
  h            | 60
  d            | 1440
}

// No whole number of minutes that can be written exactly needs more places. 9 min is 0.00625 d.
type Amount = Decimal(5)
const amount_scale = 100_000

fn parse_wait(text: Str) -> Wait? {
  for unit in TimeUnit.all {
    number = number_before(unit.name, text) else continue
    scaled = try (try Amount.read(number)).units.checked_mul(unit.minutes)
    return if scaled % amount_scale == 0 { Wait.of(scaled / amount_scale) } else { none }
  }

  none
}

fn number_before(unit: Str, text: Str) -> Str? { (try text.trim().strip_suffix(unit)).trim() }

// Temperatures are equal, or in order, just when those that they mean are, whatever their units.
// One is refused only if any other way of writing it would be.
pub proof fn units_make_no_difference(a: Degrees, b: Degrees) {
  claim if a.ninetieths(zero: 32) == b.ninetieths(zero: 32) {
    a.as_temperature() == b.as_temperature()
  }

  claim if a.ninetieths(zero: 0) == b.ninetieths(zero: 0) { a.as_margin() == b.as_margin() }
  claim if a.as_temperature() is some(first) and b.as_temperature() is some(second) {
    (first < second) == (a.ninetieths(zero: 32) < b.ninetieths(zero: 32))
  }
}

// A number in Celsius is compared with the records just as if nothing had been converted. `steps`
// are those of 10 C, or 18 F, by which the maximum wait is halved.
pub proof fn celsius_keeps_its_meaning(written: Degrees, steel: Celsius, dew: Celsius, steps: Int) {
  spec number = Celsius.units(written.number.units)

  require written.scale is :celsius

  claim if written.as_temperature() is some(kept) {
    (in_fahrenheit(steel) >= kept) == (steel >= number)
      and (in_fahrenheit(steel) > kept + Fahrenheit(18) * steps)
        == (steel > number + Celsius(10) * steps)
  }

  claim if written.as_margin() is some(kept) {
    (in_fahrenheit(steel) >= in_fahrenheit(dew) + kept) == (steel >= dew + number)
  }
}

// A line's entry doesn't have its unit. So sheets that differ only in their units get the same
// rules, and with them the same plans and jobs.
pub proof fn same_entries_give_same_rules(a: [u8], b: [u8]) {
  require entries_of(a) == entries_of(b)
  claim if compile(a) returns ours and compile(b) returns theirs {
    ours.product_name() == theirs.product_name()
      and ours.limits == theirs.limits
      and ours.rows == theirs.rows
  }

  if compile(a) returns ours and compile(b) returns theirs {
    rows_are_ordered(ours.rows)
    rows_are_ordered(theirs.rows)
    only_one_order(ours.rows, theirs.rows)
  }
}

proof fn only_one_order(ours: [Row], theirs: [Row]) {
  require go_from_cold_to_hot(ours) and go_from_cold_to_hot(theirs)
  require (every row in ours { theirs.has(row) }) and every row in theirs { ours.has(row) }
  claim ours == theirs

  // Both end with the hottest row, and what's left of each has the same rows again.
  if ours.size > 0 and theirs.size > 0 {
    only_one_order(ours[..ours.size - 1], theirs[..theirs.size - 1])
  }
}

// The rest of this file defines the terms of the claims above.

// What it means, in ninetieths of a degree Celsius: 9 degrees Fahrenheit are 5 degrees Celsius.
// `zero` is 0 C in Fahrenheit, which is 32 for a temperature and 0 for a margin.
spec fn Degrees.ninetieths(self, zero: Tenths) -> Int {
  match @scale {
    :celsius => 9 * @number.units
    :fahrenheit => 5 * (@number - zero).units
  }
}

spec fn entries_of(sheet: [u8]) -> [Entry] {
  (sheet.strip_prefix(byte_order_mark) else sheet).parts('\n').map(entry_of)
}

spec fn go_from_cold_to_hot(rows: [Row]) -> Bool {
  every j in 0..rows.size {
    every i in 0..j { rows[i].steel < rows[j].steel }
  }
}

spec fn say_just(entries: [Entry], rules: Rules) -> Bool {
  (every entry in entries { is_kept(entry, rules) })
    and (every row in rules.rows { entries.has(:row(row)) })
    and (any entry in entries { entry is :product(_) })
    and entries.has(:min_curing(rules.limits.min_curing))
    and entries.has(:max_humidity(rules.limits.max_humidity))
    and entries.has(:dew_margin(rules.limits.dew_margin))
    and has_no_repeats(entries)
}

spec fn is_kept(entry: Entry, rules: Rules) -> Bool {
  match entry {
    :nothing => true
    :product(name) => rules.product_name() == name
    :min_curing(steel) => rules.limits.min_curing == steel
    :max_humidity(humidity) => rules.limits.max_humidity == humidity
    :dew_margin(margin) => rules.limits.dew_margin == margin
    :row(row) => rules.rows.has(row)
    :unreadable(_) => false
  }
}

spec fn leaves_time(row: Row) -> Bool {
  if row.max_wait is some(wait) { wait > row.min_wait }
}

spec fn has_no_repeats(entries: [Entry]) -> Bool {
  every j in 0..entries.size {
    every i in 0..j { not repeats(entries[i], entries[j]) }
  }
}

spec fn repeats(earlier: Entry, later: Entry) -> Bool {
  match earlier {
    :product(_) => later is :product(_)
    :min_curing(_) => later is :min_curing(_)
    :max_humidity(_) => later is :max_humidity(_)
    :dew_margin(_) => later is :dew_margin(_)
    :row(first) => later is :row(second) and first.steel == second.steel
    :nothing | :unreadable(_) => false
  }
}

// Line 0 stands for something that no line gives.
spec fn has_fault(entries: [Entry], bad: BadSheet) -> Bool {
  if bad.line == 0 {
    return every entry in entries {
      match bad.fault {
        :no_product => entry is not :product(_)
        :no_min_curing => entry is not :min_curing(_)
        :no_max_humidity => entry is not :max_humidity(_)
        :no_dew_margin => entry is not :dew_margin(_)
        :no_rows => entry is not :row(_)
        else => false
      }
    }
  }

  entry = entries.get(bad.line - 1) else return false
  entry == :unreadable(bad.fault)
    or (bad.fault is :repeated
      and any earlier in entries[..bad.line - 1] { repeats(earlier, entry) })
    or (entry is :row(row)
      and any other in entries { other is :row(colder) and is_slower(row, colder, bad.fault) })
    or (bad.fault is :no_drying
      and entry is :row(bare)
      and bare.dry_in is none
      and any other in entries { other is :row(full) and full.dry_in is not none })
}

// The row is warmer than the other, and yet slower in the way that the fault says.
spec fn is_slower(row: Row, other: Row, fault: SheetFault) -> Bool {
  other.steel < row.steel and match fault {
    :slower_when_warmer => waits_longer(row, other)
    :wetter_when_warmer =>
      row.dry_in is some(longer) and other.dry_in is some(time) and longer > time
    else => false
  }
}

// The draft has all that the entries say and nothing else, and knows the line of each row.
spec fn Draft.holds(self, entries: [Entry]) -> Bool {
  has_no_repeats(entries)
    and (every entry in entries {
      match entry {
        :nothing => true
        :product(name) => @product == name
        :min_curing(steel) => @min_curing == steel
        :max_humidity(humidity) => @max_humidity == humidity
        :dew_margin(margin) => @dew_margin == margin
        :row(row) => any each in @rows { each.row == row }
        :unreadable(_) => false
      }
    })
    and (if @product is some(name) { entries.has(:product(name)) })
    and (if @min_curing is some(steel) { entries.has(:min_curing(steel)) })
    and (if @max_humidity is some(humidity) { entries.has(:max_humidity(humidity)) })
    and (if @dew_margin is some(margin) { entries.has(:dew_margin(margin)) })
    and (every each in @rows {
      1 <= each.line <= entries.size and entries[each.line - 1] == :row(each.row)
    })
    and have_own_temperatures(@rows)
}

spec fn have_own_temperatures(rows: [NumberedRow]) -> Bool {
  every j in 0..rows.size {
    every i in 0..j { rows[i].row.steel != rows[j].row.steel }
  }
}
