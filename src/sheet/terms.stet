// Defines the terms that claims about a sheet are written in. None of this runs.

part of sheet

spec fn entries_of(sheet: [u8]) -> [Entry] {
  (sheet.strip_prefix(byte_order_mark) else sheet).parts('\n').map(entry_of)
}

spec fn go_from_cold_to_hot(rows: [Row]) -> Bool {
  every j in 0..rows.size {
    every i in 0..j { rows[i].steel < rows[j].steel }
  }
}

spec fn say_just(entries: [Entry], rules: Rules) -> Bool {
  (every entry in entries { is_kept(entry, rules) })
    and (every row in rules.rows { entries.has(:row(row)) })
    and (any entry in entries { entry is :product(_) })
    and entries.has(:min_curing(rules.limits.min_curing))
    and entries.has(:max_humidity(rules.limits.max_humidity))
    and entries.has(:dew_margin(rules.limits.dew_margin))
    and has_no_repeats(entries)
}

spec fn is_kept(entry: Entry, rules: Rules) -> Bool {
  match entry {
    :nothing => true
    :product(name) => rules.product_name() == name
    :min_curing(steel) => rules.limits.min_curing == steel
    :max_humidity(humidity) => rules.limits.max_humidity == humidity
    :dew_margin(margin) => rules.limits.dew_margin == margin
    :row(row) => rules.rows.has(row)
    :unreadable(_) => false
  }
}

spec fn leaves_time(row: Row) -> Bool {
  if row.max_wait is some(wait) { wait > row.min_wait }
}

spec fn has_no_repeats(entries: [Entry]) -> Bool {
  every j in 0..entries.size {
    every i in 0..j { not repeats(entries[i], entries[j]) }
  }
}

spec fn repeats(earlier: Entry, later: Entry) -> Bool {
  match earlier {
    :product(_) => later is :product(_)
    :min_curing(_) => later is :min_curing(_)
    :max_humidity(_) => later is :max_humidity(_)
    :dew_margin(_) => later is :dew_margin(_)
    :row(first) => later is :row(second) and first.steel == second.steel
    :nothing | :unreadable(_) => false
  }
}

// Line 0 stands for something that no line gives.
spec fn has_fault(entries: [Entry], bad: BadSheet) -> Bool {
  if bad.line == 0 {
    return every entry in entries {
      match bad.fault {
        :no_product => entry is not :product(_)
        :no_min_curing => entry is not :min_curing(_)
        :no_max_humidity => entry is not :max_humidity(_)
        :no_dew_margin => entry is not :dew_margin(_)
        :no_rows => entry is not :row(_)
        else => false
      }
    }
  }

  entry = entries.get(bad.line - 1) else return false
  entry == :unreadable(bad.fault)
    or (bad.fault is :repeated
      and any earlier in entries[..bad.line - 1] { repeats(earlier, entry) })
    or (entry is :row(row)
      and any other in entries { other is :row(colder) and is_slower(row, colder, bad.fault) })
    or (bad.fault is :no_drying
      and entry is :row(bare)
      and bare.dry_in is none
      and any other in entries { other is :row(full) and full.dry_in is not none })
}

// The row is warmer than the other, and yet slower in the way that the fault says.
spec fn is_slower(row: Row, other: Row, fault: SheetFault) -> Bool {
  other.steel < row.steel and match fault {
    :slower_when_warmer => waits_longer(row, other)
    :wetter_when_warmer =>
      row.dry_in is some(longer) and other.dry_in is some(time) and longer > time
    else => false
  }
}

// The draft has all that the entries say and nothing else, and knows the line of each row.
spec fn Draft.holds(self, entries: [Entry]) -> Bool {
  has_no_repeats(entries)
    and (every entry in entries {
      match entry {
        :nothing => true
        :product(name) => @product == name
        :min_curing(steel) => @min_curing == steel
        :max_humidity(humidity) => @max_humidity == humidity
        :dew_margin(margin) => @dew_margin == margin
        :row(row) => any each in @rows { each.row == row }
        :unreadable(_) => false
      }
    })
    and (if @product is some(name) { entries.has(:product(name)) })
    and (if @min_curing is some(steel) { entries.has(:min_curing(steel)) })
    and (if @max_humidity is some(humidity) { entries.has(:max_humidity(humidity)) })
    and (if @dew_margin is some(margin) { entries.has(:dew_margin(margin)) })
    and (every each in @rows {
      1 <= each.line <= entries.size and entries[each.line - 1] == :row(each.row)
    })
    and have_own_temperatures(@rows)
}

spec fn have_own_temperatures(rows: [NumberedRow]) -> Bool {
  every j in 0..rows.size {
    every i in 0..j { rows[i].row.steel != rows[j].row.steel }
  }
}
