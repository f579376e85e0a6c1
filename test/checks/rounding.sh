# How the small caller rounds records to tenths. However many decimal places a record has, it's held
# to each limit exactly.

# with_limits MIN_CURING MAX_HUMIDITY
# Writes the sheet that `verdict` uses. Its margin is 3 C.
with_limits() {
  printf '%s\n' "product: Quick" "minimum curing temperature: $1 C" "maximum humidity: $2 %" \
    "dew point margin: 3 C" "at -50 C: 1 min to unlimited" >limits.sheet
}

# verdict STEEL,AIR,HUMIDITY
# Says whether that weather has a window.
verdict() {
  printf '%s\n' "reading,$now,$1" "forecast,2027-09-14T22:00,$1" >steady.csv
  if ! next_coat limits.sheet $now $now steady.csv >stdout 2>stderr; then
    echo refused
  elif grep -q '^  window' stdout; then
    echo fit
  else
    echo unfit
  fi
}

# sweep WEATHER LIMIT BELOW AT ABOVE
# Puts each hundredth near the limit in place of the weather's X, and expects the verdicts that are
# given for numbers below it, at it and above it.
sweep() {
  for step in -1e-9 $(seq -0.12 0.01 -0.01) 0 $(seq 0.01 0.01 0.12) 1e-9; do
    case $step in -*) wanted=$3 ;; 0) wanted=$4 ;; *) wanted=$5 ;; esac
    weather=$(awk "BEGIN { s = \"$1\"; sub(/X/, sprintf(\"%.9f\", $2 + $step), s); print s }")
    found=$(verdict "$weather")
    [ "$found" = "$wanted" ] || fail "$weather is $found, not $wanted"
  done
}

# sanding_time SHEET STEEL
sanding_time() {
  echo "reading,$coat,$2,20,50" >one_reading.csv
  next_coat "$1" $coat $coat one_reading.csv | sed -n 's/^  sand from  *//p'
}

check_the_steel_has_to_reach_the_minimum_temperature() {
  with_limits 5 85
  sweep X,-30,50 5 unfit fit fit
  with_limits -4.1 85
  sweep X,-30,50 -4.1 unfit fit fit
}

# At 100% the dew point is the air's own temperature.
check_the_steel_has_to_keep_its_margin_from_the_dew_point() {
  with_limits 5 100
  sweep X,12.3,100 15.3 unfit fit fit
  sweep 15.3,X,100 12.3 fit fit unfit
}

# Air at -8.2 C and 100% has its frost point at -7.2 C.
check_the_steel_has_to_keep_its_margin_from_the_frost_point() {
  with_limits -20 100
  sweep -4.2,X,100 -8.2 fit fit unfit
}

check_the_air_has_to_keep_to_the_maximum_humidity() {
  with_limits 5 85.1
  sweep 30,0,X 85.1 fit fit unfit
}

check_an_impossible_humidity_is_never_rounded_into_range() {
  with_limits 5 100
  sweep 30,0,X 100 fit fit refused
  with_limits 5 85
  sweep 30,0,X 0.1 refused fit fit
}

# 90 F is 32.22 C. Steel at 32.29 C is over that, but gets the row's whole wait.
check_rounding_the_steel_down_can_lengthen_the_maximum_wait() {
  { head -5 examples/primer.sheet; echo "at 90 F: 2 h to 10 h"; } >one_row.sheet
  expect_equal "$(sanding_time one_row.sheet 32.29)" 2027-09-15T01:00
  expect_equal "$(sanding_time one_row.sheet 32.3)" 2027-09-14T20:00
}
