# Times, in records and in arguments.

# Prints the sunny side's records with a warning of fog at line 10, for the year that's given.
with_fog_in() { sed "10i forecast,$1-09-14T22:00,20,20,99" examples/sunny.csv; }

# Expects a time to be refused wherever it's given: in either kind of record, as the coat's, or as now.
expect_bad_time() {
  for kind in reading forecast; do
    echo "$kind,$1,20,20,50" >time.csv
    expect_bad_line time.csv 1
  done
  expect_usage examples/primer.sheet "$1" $now examples/sunny.csv
  expect_usage --job 180 examples/topcoat.sheet examples/primer.sheet $coat "$1" examples/sunny.csv
}

check_a_warning_of_fog_is_heeded_if_its_year_is_whole() {
  with_fog_in 2027 >fog.csv
  next_coat examples/primer.sheet $coat $now fog.csv >stdout
  expect_equal "$(grep -m 1 '^  window' stdout)" "  window      2027-09-15T00:00 to 2027-09-15T03:00"
}

check_a_record_with_part_of_a_year_is_refused() {
  for year in 27 207 -27 0027; do
    with_fog_in $year >fog.csv
    expect_bad_line fog.csv 10
  done
}

check_an_argument_with_part_of_a_year_is_refused() {
  expect_usage examples/primer.sheet 27-09-14T15:00 $now examples/sunny.csv
  expect_usage examples/primer.sheet $coat 27-09-14T15:00 examples/sunny.csv
}

check_a_time_with_any_run_of_characters_missing_is_refused() {
  for first in $(seq 1 ${#now}); do
    for last in $(seq "$first" ${#now}); do
      expect_bad_time "$(echo $now | cut --complement -c "$first-$last")"
    done
  done
}

check_a_year_has_to_be_four_digits_from_1000_to_9999() {
  for year in 0 999 0000 0999 -1 -999 -2027 +999 +2027 " 999" " 2027" 02027 10000 20270; do
    expect_bad_time "$year-09-14T21:00"
  done

  for time in 1000-01-01T00:00 9999-12-31T23:59; do
    printf '%s\n' "reading,$time,20,20,50" "forecast,$time,20,20,50" >time.csv
    next_coat examples/primer.sheet $time $time time.csv >stdout
  done
}
