// Shows that a sheet's rules depend only on what its lines say. None of this runs.

part of sheet

// A line's entry doesn't have its unit. So sheets that differ only in their units get the same
// rules, and with them the same plans and jobs.
pub proof fn same_entries_give_same_rules(a: [u8], b: [u8]) {
  require entries_of(a) == entries_of(b)
  claim if compile(a) returns ours and compile(b) returns theirs {
    ours.product_name() == theirs.product_name()
      and ours.limits == theirs.limits
      and ours.rows == theirs.rows
  }

  if compile(a) returns ours and compile(b) returns theirs {
    rows_are_ordered(ours.rows)
    rows_are_ordered(theirs.rows)
    only_one_order(ours.rows, theirs.rows)
  }
}

proof fn only_one_order(ours: [Row], theirs: [Row]) {
  require go_from_cold_to_hot(ours) and go_from_cold_to_hot(theirs)
  require (every row in ours { theirs.has(row) }) and every row in theirs { ours.has(row) }
  claim ours == theirs

  // Both end with the hottest row, and what's left of each has the same rows again.
  if ours.size > 0 and theirs.size > 0 {
    only_one_order(ours[..ours.size - 1], theirs[..theirs.size - 1])
  }
}
