// Assembles a data sheet's lines into rules. README.md describes the format.
//
// This is proved, given what each line says. Reading a line is in sheet_line.stet, and is only
// tested. The terms of the claims, and the lemmas, are in the parts.

part sheet/terms, sheet/lemmas

import ./rules { Limits, Margin, Row, Rules, may_follow, rows_are_ordered, waits_longer }
import ./sheet_faults { BadSheet, SheetFault }
import ./sheet_line { Entry, entry_of }
import ./units { Humidity, SheetTemperature }

// Compiles a data sheet. The rules keep no pointer to its text.
export fn compile(sheet: [u8]) -> Rules fails BadSheet {
  spec lines = (sheet.strip_prefix(byte_order_mark) else sheet).parts('\n')
  spec entries = lines.map(entry_of)

  // The rules have all that the lines say, and nothing else.
  claim if succeeds { say_just(entries, result) }

  // Every row leaves some time for painting.
  claim if succeeds {
    every row in result.rows { leaves_time(row) }
  }

  // No row dries later than it's ready, and either all the rows have a drying time or none does.
  claim if succeeds {
    every row in result.rows {
      row.drying_time() <= row.min_wait and (row.dry_in is none) == (result.rows[0].dry_in is none)
    }
  }

  // A sheet is refused only for a fault that it has, at the line that has it.
  claim if fails bad { has_fault(entries, bad) }

  var draft = Draft {}, line = 0
  for bytes in (sheet.strip_prefix(byte_order_mark) else sheet).split('\n') {
    invariant 0 <= line <= lines.size and _rest.remaining() == lines[line..]
    invariant draft.entries == entries[..line]

    line += 1
    draft.add(entry_of(bytes), line) catch fault { fail BadSheet { line, fault } }
  }

  draft.finish()
}

const byte_order_mark: [u8; 3] = [0xef, 0xbb, 0xbf]

fn missing(fault: SheetFault) -> BadSheet { BadSheet { line: 0, fault } }

type NumberedRow { row: Row, line: Int }

// What the lines so far have said.
type Draft {
  product: Text? = none,
  min_curing: SheetTemperature? = none,
  max_humidity: Humidity? = none,
  dew_margin: Margin? = none,
  rows: List<NumberedRow> = [],
  entries: ProofOnly<List<Entry>> = proof_only([]),
}
  claim @holds(@entries)

fn Draft.add(edit self, entry: Entry, line: Int) fails SheetFault {
  proved require line == @entries.size + 1
  claim if succeeds { @entries == old @entries + [entry] }
  claim if fails fault {
    entry == :unreadable(fault)
      or (fault is :repeated and any earlier in old @entries { repeats(earlier, entry) })
  }

  match entry {
    :nothing => {}
    :product(name) => set_once(edit @product, name)
    :min_curing(steel) => set_once(edit @min_curing, steel)
    :max_humidity(humidity) => set_once(edit @max_humidity, humidity)
    :dew_margin(margin) => set_once(edit @dew_margin, margin)
    :row(row) => {
      if @rows.any(earlier => earlier.row.steel == row.steel) { fail SheetFault.repeated }
      @rows.push(NumberedRow { row, line })
    }
    :unreadable(fault) => fail fault
  }

  @entries = proof_only(@entries + [entry])
}

fn Draft.finish(self) -> Rules fails BadSheet {
  claim if succeeds { say_just(@entries, result) }
  claim if succeeds {
    every row in result.rows { (row.dry_in is none) == (result.rows[0].dry_in is none) }
  }

  claim if fails bad { has_fault(@entries, bad) }

  product = @product else fail missing(:no_product)
  limits = Limits {
    min_curing: @min_curing else fail missing(:no_min_curing),
    max_humidity: @max_humidity else fail missing(:no_max_humidity),
    dew_margin: @dew_margin else fail missing(:no_dew_margin),
  }

  if @rows.is_empty() { fail missing(:no_rows) }
  if @rows.first_where(each => each.row.dry_in is none) is some(bare)
      and @rows.any(each => each.row.dry_in is not none) {
    fail BadSheet { line: bare.line, fault: :no_drying }
  }

  Rules(product, limits, from_cold_to_hot(@rows))
}

fn set_once<T: Owned>(edit setting: T?, take value: T) {
  if setting is not none { fail SheetFault.repeated }
  setting = value
}

fn from_cold_to_hot(numbered: [NumberedRow]) -> List<Row> fails BadSheet {
  proved require have_own_temperatures(numbered)
  proved require every a in numbered {
    every b in numbered { (a.row.dry_in is none) == (b.row.dry_in is none) }
  }

  claim if succeeds {
    result.size == numbered.size
      and (every at in 1..result.size { may_follow(result[at - 1], result[at]) })
      and (every each in numbered { result.has(each.row) })
      and every row in result {
        any each in numbered { each.row == row }
      }
  }

  claim if fails bad {
    any warmer in numbered {
      warmer.line == bad.line
        and any colder in numbered { is_slower(warmer.row, colder.row, bad.fault) }
    }
  }

  sorted = numbered.sorted_by(each => each.row.steel)
  for at in 1..sorted.size {
    colder = sorted[at - 1].row
    warmer = sorted[at].row
    if may_follow(colder, warmer) { continue }

    is_wetter = warmer.dry_in is some(longer) and colder.dry_in is some(time) and longer > time
    fault: SheetFault = if is_wetter { :wetter_when_warmer } else { :slower_when_warmer }
    fail BadSheet { line: sorted[at].line, fault }
  }

  sorted.map(each => each.row)
}
