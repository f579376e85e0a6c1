# The lines of a records file, and files that are damaged or cut short.

damp_forecast=forecast,2027-09-15T00:00,20.6,20.4,95
cut_short="the last line has no line end, so the file may be cut short"

sunny_readings() { head -9 examples/sunny.csv; }

# A logger that loses power may leave zero bytes where the rest of a line was.
check_zero_bytes_never_hide_the_rest_of_a_line() {
  printf 'reading,2027-09-14T20:30,20,20,9\0\0\0reading,%s,10,12,99\n' $now >torn.csv
  expect_bad_line torn.csv 1
}

check_a_zero_byte_anywhere_in_a_line_is_refused() {
  for line in "reading,$now,20,20,50" "# A comment" " "; do
    for size in $(seq 0 ${#line}); do
      { printf '%s' "$line" | head -c "$size"; printf '\0\n'; } >torn.csv
      expect_bad_line torn.csv 1
    done
  done
}

check_a_bare_CR_never_hides_a_record_in_a_comment() {
  printf '# North\r\nreading,2027-09-14T20:00,20,20,50\r\n# Fog\rreading,%s,10,12,99\n' $now >mixed.csv
  expect_bad_line mixed.csv 3
}

check_a_line_may_end_with_LF_or_CR_LF() {
  for ending in '\n' '\r\n'; do
    { sunny_readings; printf "$damp_forecast$ending"; } >damp.csv
    expect_plan 0 damp.csv <<END

damp.csv is 100% cured, and has no window in this forecast
  ready at    2027-09-14T19:54
  sand from   2027-09-15T08:06
END
  done
}

# Nobody can tell 9% from the start of 95%. The other section is still reported.
check_a_last_line_with_no_line_end_is_refused() {
  for line in ${damp_forecast%5} $damp_forecast; do
    { sunny_readings; printf '%s' $line; } >cut.csv
    expect_plan 1 cut.csv examples/shaded.csv <<END
$(shaded_report)
cut.csv:10: $cut_short
END
  done
}

# A cut between lines can't be noticed, and neither can one that leaves nothing.
check_a_file_cut_inside_any_line_is_refused_at_that_line() {
  for ending in '\n' '\r\n'; do
    printf "%s$ending" "# North" "reading,$now,20,20,50" "" " " $damp_forecast "# End" >whole.csv
    for size in $(seq 0 "$(wc -c <whole.csv)"); do
      head -c "$size" whole.csv >cut.csv
      if [ -z "$(tail -c 1 cut.csv)" ]; then
        next_coat examples/primer.sheet $coat $now cut.csv >stdout
      else
        echo "cut.csv:$(($(wc -l <cut.csv) + 1)): $cut_short" | expect_plan 1 cut.csv
      fi
    done
  done
}
