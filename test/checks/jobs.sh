# The report on a job, and the arguments that ask for one.

# expect_job CODE MINUTES NOW SECTION...
# Standard input has what follows the two products' names.
expect_job() {
  wanted_code=$1 minutes=$2
  shift 2
  { echo "Meadowlark 400 epoxy primer"; echo "Next coat: Bluestem 700 urethane topcoat"; cat; } |
    expect "$wanted_code" --job "$minutes" examples/topcoat.sheet examples/primer.sheet $coat "$@"
}

# The sunny side's first window has no start, since the night's cold would reach the wet topcoat.
check_the_starts_follow_each_plan() {
  expect_job 0 180 $now examples/sunny.csv examples/shaded.csv <<END
$(sunny_report)
  job         180 min, may start at these times
  start       2027-09-15T15:00 to 2027-09-15T18:33, dry by 2027-09-15T23:33
  longest job 393 min
$(shaded_report)
  job         180 min, may start at these times
  start       2027-09-16T15:00 to 2027-09-16T20:15, dry by 2027-09-17T03:00
  start       2027-09-17T15:00 to 2027-09-17T15:00, dry by 2027-09-17T21:00
  longest job 495 min
END
}

check_a_job_with_no_start_is_told_why() {
  broken_records >broken.csv
  chilly_records >chilly.csv
  expect_job 1 394 $now examples/sunny.csv broken.csv chilly.csv <<END
$(sunny_report)
  job         394 min, will need sanding before it can start
  longest job 393 min

chilly.csv is 0% cured, and has no window in this forecast
  sand from   2027-09-15T12:48
  job         394 min, has no start in this forecast
  longest job 0 min
broken.csv: reading for $now: a temperature is outside -100 C to 150 C
END
}

check_a_job_after_the_maximum_wait_needs_sanding_first() {
  expect_job 0 1 $a_day_later examples/sunny.csv <<END
$(sunny_report_a_day_later)
  job         1 min, needs sanding first
  longest job 0 min
END
}

check_a_length_out_of_range_is_refused() {
  for length in 0 -1 525601 18446744073709551796; do
    expect_job 1 $length $now examples/sunny.csv <<END
examples/sunny.csv: the job's length is outside 1 to 525,600 minutes
END
  done
}

check_a_length_has_to_be_a_whole_number() {
  for length in 3h 1.5 ""; do
    expect_usage --job "$length" examples/topcoat.sheet examples/primer.sheet $coat $now examples/sunny.csv
  done
}

check_a_job_needs_all_its_arguments() {
  expect_usage --job 180 examples/topcoat.sheet examples/primer.sheet $coat $now
  expect_usage --job
}
