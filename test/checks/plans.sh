# The report on a plan.

check_each_section_is_reported_in_turn() {
  { sunny_report; shaded_report; } | expect_plan 0 examples/sunny.csv examples/shaded.csv
}

check_refused_sections_leave_the_others_reported() {
  broken_records >broken.csv
  echo "reading,2027-02-30T00:00,20,20,50" >garbled.csv
  expect 1 examples/primer.sheet $coat $a_day_later broken.csv garbled.csv examples/sunny.csv <<END
Meadowlark 400 epoxy primer
$(sunny_report_a_day_later)
broken.csv: reading for $now: a temperature is outside -100 C to 150 C
garbled.csv:1: expected KIND,TIME,STEEL,AIR,HUMIDITY
END
}

check_a_missing_file_leaves_the_others_reported() {
  expect_plan 1 missing.csv examples/sunny.csv <<END
$(sunny_report)
missing.csv: No such file or directory
END
}

check_a_refused_forecast_point_is_named_by_its_time() {
  sed '/^forecast,2027-09-15T09:00/s/93$/101/' examples/sunny.csv >soaked.csv
  expect_plan 1 soaked.csv <<END
soaked.csv: forecast for 2027-09-15T09:00: the humidity is outside 0.1 % to 100 %
END
}

check_steel_just_under_the_minimum_temperature_never_cures() {
  chilly_records >chilly.csv
  expect_plan 0 chilly.csv <<END

chilly.csv is 0% cured, and has no window in this forecast
  sand from   2027-09-15T12:48
END
}

check_sanding_is_foreseen_if_the_air_is_never_dry_enough() {
  sed 's/85 %/25 %/' examples/primer.sheet >fussy.sheet
  expect 0 fussy.sheet $coat $now examples/sunny.csv <<END
Meadowlark 400 epoxy primer

examples/sunny.csv is 100% cured, and will need sanding before the weather is fit
  ready at    2027-09-14T19:54
  sand from   2027-09-15T21:33
END
}

# Steel at 60 C halves the 16 hours of the 55 C row.
check_steel_hotter_than_the_sheet_halves_the_wait_with_a_warning() {
  hot_records >hot.csv
  expect_plan 0 hot.csv <<END

hot.csv is 100% cured, and may be painted in these windows
  window      2027-09-14T21:00 to 2027-09-14T23:00
  ready at    2027-09-14T16:30
  sand from   2027-09-14T23:00
  warning     480 min are hotter than the sheet goes, so sanding may be due sooner
              halving the maximum wait for each 10 C over is only a rule of thumb,
              and a row from the paint's maker is better
END
}

# Standard output is open only for reading here, so it fails as a full disk would.
check_a_report_that_is_lost_is_a_failure() {
  code=0
  next_coat examples/primer.sheet $coat $now examples/sunny.csv 1</dev/null 2>stderr || code=$?
  expect_equal "$code" 1
  echo "next_coat: couldn't write the report" | diff -u - stderr
}

check_a_plan_needs_all_its_arguments() {
  expect_usage
  expect_usage examples/primer.sheet
  expect_usage examples/primer.sheet $coat
  expect_usage examples/primer.sheet $coat $now
}
