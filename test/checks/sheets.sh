# Data sheets, as the small caller reads them.

# expect_bad_sheet SHEET MESSAGE
expect_bad_sheet() { echo "$2" | expect 1 "$1" $coat $now examples/sunny.csv; }

# Prints a sheet with each temperature, and the margin, put into Fahrenheit.
in_fahrenheit() {
  awk 'match($0, /[0-9]+ C/) { sub(/[0-9]+ C/, substr($0, RSTART) * 1.8 + (/margin/ ? 0 : 32) " °F") } 1' "$1"
}

# Prints a sheet with a row for each of the 6,501 temperatures that can be written, each a minute
# quicker than the last. 60 C is the 4,161st. The count is in ninetieths of a degree Celsius.
largest_sheet() {
  in_fahrenheit examples/primer.sheet | head -5
  awk 'BEGIN { for (n = -9000; n <= 13500; n++) if (n % 9 == 0 || n % 5 == 0) {
    printf "at %.1f %s: 1 h to %d min\n", n % 9 ? n / 50 + 32 : n / 90, n % 9 ? "F" : "C", 7000 - ++rows
  } }'
}

check_a_bad_row_is_refused_at_its_line() {
  sed 's/12 h to 7 d/21 h to 7 d/' examples/primer.sheet >slow_row.sheet
  expect_bad_sheet slow_row.sheet "slow_row.sheet:11: this row waits longer than a colder one"
}

check_a_missing_setting_is_refused_with_no_line() {
  sed '/^dew point margin/d' examples/primer.sheet >no_margin.sheet
  expect_bad_sheet no_margin.sheet 'no_margin.sheet: the sheet has no `dew point margin`'
}

check_a_bad_sheet_for_the_new_paint_is_refused() {
  sed 's/, dry in 2 h//' examples/topcoat.sheet >no_drying.sheet
  expect 1 --job 180 no_drying.sheet examples/primer.sheet $coat $now examples/sunny.csv <<END
no_drying.sheet:10: this row has no drying time, though another row has
END
}

check_the_last_line_of_a_sheet_needs_no_line_end() {
  printf '%s' "$(cat examples/primer.sheet)" >unended.sheet
  expect 0 unended.sheet $coat $now examples/shaded.csv <<END
Meadowlark 400 epoxy primer
$(shaded_report)
END
}

check_sheets_in_fahrenheit_give_the_same_report() {
  in_fahrenheit examples/primer.sheet >primer.sheet
  in_fahrenheit examples/topcoat.sheet >topcoat.sheet
  grep -q '^at 131 °F: 90 min' primer.sheet
  grep -q '^dew point margin: 5.4 °F' topcoat.sheet

  hot_records >hot.csv
  chilly_records >chilly.csv
  sections="examples/sunny.csv examples/shaded.csv hot.csv chilly.csv"
  next_coat --job 180 examples/topcoat.sheet examples/primer.sheet $coat $now $sections >in_celsius
  expect 0 --job 180 topcoat.sheet primer.sheet $coat $now $sections <in_celsius
}

check_a_temperature_out_of_range_is_refused() {
  in_fahrenheit examples/primer.sheet | sed 's/131 °F/302.1 °F/' >too_hot.sheet
  expect_bad_sheet too_hot.sheet \
    "too_hot.sheet:15: expected a temperature from -100 C to 150 C or -148 F to 302 F, to a tenth of a degree"
}

# Nine hours at 60 C use 540 of its 2,839 minutes, and the rest goes as the hottest row's 499 do.
check_the_largest_sheet_gives_a_plan() {
  largest_sheet >largest.sheet
  hot_records >hot.csv
  expect 0 largest.sheet $coat $now hot.csv <<END
Meadowlark 400 epoxy primer

hot.csv is 100% cured, and may be painted in these windows
  window      2027-09-14T21:00 to 2027-09-15T00:00
  ready at    2027-09-14T16:00
  sand from   2027-09-15T06:44
END
}

check_one_more_row_on_the_largest_sheet_is_a_repeat() {
  { largest_sheet; echo "at 140 F: 1 h to 2 h"; } >repeat.sheet
  expect_bad_sheet repeat.sheet "repeat.sheet:6507: an earlier line gives this already"
}
