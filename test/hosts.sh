#!/bin/sh
# Builds the library for C, and tests it and its caller. It runs in the package's folder.
set -eu
export LC_ALL=C

stet build --lib c recoat.stet -o dist/c

build() {
  cc -O2 -Wall -Wextra -Werror -iquote dist/c "hosts/c/$1.c" dist/c/librecoat.a -pthread -lm -o "dist/$1"
}

build tests
dist/tests

build next_coat
coat=2027-09-14T15:00
now=2027-09-14T21:00

# Runs next_coat, and compares its exit code and all that it prints with standard input.
expect() {
  wanted=$1
  shift
  code=0
  dist/next_coat "$@" >dist/stdout 2>dist/stderr </dev/null || code=$?
  cat dist/stdout dist/stderr >dist/printed
  diff -u - dist/printed
  [ "$code" = "$wanted" ] || { echo "next_coat $* exited with $code, not $wanted"; exit 1; }
}

expect 0 examples/primer.sheet $coat $now examples/sunny.csv examples/shaded.csv <<END
Meadowlark 400 epoxy primer

examples/sunny.csv is 100% cured, and may be painted in these windows
  window      2027-09-14T21:00 to 2027-09-15T03:00
  window      2027-09-15T15:00 to 2027-09-15T21:33
  ready at    2027-09-14T19:54
  sand from   2027-09-15T21:33

examples/shaded.csv is 20% cured, and may be painted in these windows
  window      2027-09-15T21:00 to 2027-09-16T03:00
  window      2027-09-16T15:00 to 2027-09-17T03:00
  window      2027-09-17T15:00 to 2027-09-17T21:00
  ready at    2027-09-15T21:00
  sand from   2027-09-18T03:28
  note        180 min have no readings
END

# A day later with no new readings, the old forecast doesn't stand in for them. The other two
# sections are refused.
echo "reading,$now,-127,20,50" >dist/broken.csv
echo "reading,2027-02-30T00:00,20,20,50" >dist/garbled.csv
expect 1 examples/primer.sheet $coat 2027-09-15T21:00 dist/broken.csv dist/garbled.csv examples/sunny.csv <<END
Meadowlark 400 epoxy primer

examples/sunny.csv is 100% cured, and needs sanding first
  ready at    2027-09-14T19:54
  sand from   2027-09-15T08:06
  note        1440 min have no readings
dist/broken.csv: reading for $now: a temperature is outside -100 C to 150 C
dist/garbled.csv:1: expected KIND,TIME,STEEL,AIR,HUMIDITY
END

sed 's/12 h to 7 d/21 h to 7 d/' examples/primer.sheet >dist/typo.sheet
expect 1 dist/typo.sheet $coat $now examples/sunny.csv <<END
dist/typo.sheet:11: this row waits longer than a colder one
END

# Steel that stays just under the minimum curing temperature never cures.
for hour in 15 16 17 18 19 20 21; do echo "reading,2027-09-14T$hour:00,4.96,0,50"; done >dist/chilly.csv
expect 0 examples/primer.sheet $coat $now dist/chilly.csv <<END
Meadowlark 400 epoxy primer

dist/chilly.csv is 0% cured, and has no window in this forecast
  sand from   2027-09-15T12:48
END

# Steel at 60 C halves the 16 hours of the 55 C row, with a warning.
for hour in 15 16 17 18 19 20 21; do echo "reading,2027-09-14T$hour:00,60,25,40"; done >dist/hot.csv
echo "forecast,2027-09-15T00:00,60,25,40" >>dist/hot.csv
expect 0 examples/primer.sheet $coat $now dist/hot.csv <<END
Meadowlark 400 epoxy primer

dist/hot.csv is 100% cured, and may be painted in these windows
  window      2027-09-14T21:00 to 2027-09-14T23:00
  ready at    2027-09-14T16:30
  sand from   2027-09-14T23:00
  warning     480 min are hotter than the sheet goes, so sanding may be due sooner
              halving the maximum wait for each 10 C over is only a rule of thumb,
              and a row from the paint's maker is better
END

# A job's lines follow each plan. The sunny side's first window has no start, since the night's cold
# would reach the wet topcoat.
job="examples/topcoat.sheet examples/primer.sheet $coat"
expect 0 --job 180 $job $now examples/sunny.csv examples/shaded.csv <<END
Meadowlark 400 epoxy primer
Next coat: Bluestem 700 urethane topcoat

examples/sunny.csv is 100% cured, and may be painted in these windows
  window      2027-09-14T21:00 to 2027-09-15T03:00
  window      2027-09-15T15:00 to 2027-09-15T21:33
  ready at    2027-09-14T19:54
  sand from   2027-09-15T21:33
  job         180 min, may start at these times
  start       2027-09-15T15:00 to 2027-09-15T18:33, dry by 2027-09-15T23:33
  longest job 393 min

examples/shaded.csv is 20% cured, and may be painted in these windows
  window      2027-09-15T21:00 to 2027-09-16T03:00
  window      2027-09-16T15:00 to 2027-09-17T03:00
  window      2027-09-17T15:00 to 2027-09-17T21:00
  ready at    2027-09-15T21:00
  sand from   2027-09-18T03:28
  note        180 min have no readings
  job         180 min, may start at these times
  start       2027-09-16T15:00 to 2027-09-16T20:15, dry by 2027-09-17T03:00
  start       2027-09-17T15:00 to 2027-09-17T15:00, dry by 2027-09-17T21:00
  longest job 495 min
END

expect 1 --job 394 $job $now examples/sunny.csv dist/broken.csv dist/chilly.csv <<END
Meadowlark 400 epoxy primer
Next coat: Bluestem 700 urethane topcoat

examples/sunny.csv is 100% cured, and may be painted in these windows
  window      2027-09-14T21:00 to 2027-09-15T03:00
  window      2027-09-15T15:00 to 2027-09-15T21:33
  ready at    2027-09-14T19:54
  sand from   2027-09-15T21:33
  job         394 min, will need sanding before it can start
  longest job 393 min

dist/chilly.csv is 0% cured, and has no window in this forecast
  sand from   2027-09-15T12:48
  job         394 min, has no start in this forecast
  longest job 0 min
dist/broken.csv: reading for $now: a temperature is outside -100 C to 150 C
END

expect 0 --job 1 $job 2027-09-15T21:00 examples/sunny.csv <<END
Meadowlark 400 epoxy primer
Next coat: Bluestem 700 urethane topcoat

examples/sunny.csv is 100% cured, and needs sanding first
  ready at    2027-09-14T19:54
  sand from   2027-09-15T08:06
  note        1440 min have no readings
  job         1 min, needs sanding first
  longest job 0 min
END

for length in 0 -1 525601 18446744073709551796; do
  expect 1 --job $length $job $now examples/sunny.csv <<END
Meadowlark 400 epoxy primer
Next coat: Bluestem 700 urethane topcoat
examples/sunny.csv: the job's length is outside 1 to 525,600 minutes
END
done

cat >dist/usage <<END
usage: next_coat [--job MINUTES NEW_SHEET] SHEET COATED_AT NOW SECTION.csv...
Times look like 2027-09-14T15:00.
END
for length in 3h 1.5 ""; do expect 2 --job "$length" $job $now examples/sunny.csv <dist/usage; done
expect 2 --job 180 $job $now <dist/usage
expect 2 --job <dist/usage

sed 's/, dry in 2 h//' examples/topcoat.sheet >dist/typo.sheet
expect 1 --job 180 dist/typo.sheet examples/primer.sheet $coat $now examples/sunny.csv <<END
dist/typo.sheet:10: this row has no drying time, though another row has
END

# Both sheets, put into Fahrenheit, give the same report from the same records in Celsius.
in_fahrenheit() {
  awk 'match($0, /[0-9]+ C/) { sub(/[0-9]+ C/, substr($0, RSTART) * 1.8 + (/margin/ ? 0 : 32) " °F") } 1' "$1"
}

in_fahrenheit examples/primer.sheet >dist/primer.sheet
in_fahrenheit examples/topcoat.sheet >dist/topcoat.sheet
grep -q '^at 131 °F: 90 min' dist/primer.sheet
grep -q '^dew point margin: 5.4 °F' dist/topcoat.sheet
sections="examples/sunny.csv examples/shaded.csv dist/hot.csv dist/chilly.csv"
dist/next_coat --job 180 $job $now $sections >dist/celsius
expect 0 --job 180 dist/topcoat.sheet dist/primer.sheet $coat $now $sections <dist/celsius

sed 's/131 °F/302.1 °F/' dist/primer.sheet >dist/typo.sheet
expect 1 dist/typo.sheet $coat $now examples/sunny.csv <<END
dist/typo.sheet:15: expected a temperature from -100 C to 150 C or -148 F to 302 F, to a tenth of a degree
END

# The largest sheet has a row for each of the 6,501 temperatures that can be written, each a minute
# quicker than the last. 60 C is the 4,161st. The count is in ninetieths of a degree Celsius.
{
  head -5 dist/primer.sheet
  awk 'BEGIN { for (n = -9000; n <= 13500; n++) if (n % 9 == 0 || n % 5 == 0) {
    printf "at %.1f %s: 1 h to %d min\n", n % 9 ? n / 50 + 32 : n / 90, n % 9 ? "F" : "C", 7000 - ++rows
  } }'
  echo "at 140 F: 1 h to 2 h"
} >dist/typo.sheet
expect 1 dist/typo.sheet $coat $now dist/hot.csv <<END
dist/typo.sheet:6507: an earlier line gives this already
END

# Nine hours at 60 C use 540 of its 2,839 minutes, and the rest goes as the hottest row's 499 do.
sed '$d' dist/typo.sheet >dist/largest.sheet
expect 0 dist/largest.sheet $coat $now dist/hot.csv <<END
Meadowlark 400 epoxy primer

dist/hot.csv is 100% cured, and may be painted in these windows
  window      2027-09-14T21:00 to 2027-09-15T00:00
  ready at    2027-09-14T16:00
  sand from   2027-09-15T06:44
END

# Says whether steady weather has a window, given the minimum curing temperature, the maximum
# humidity, and STEEL,AIR,HUMIDITY. The margin is 3 C, and at 100% the dew point is the air's.
# Air at -8.2 C and 100% has its frost point at -7.2 C.
verdict() {
  printf '%s\n' "product: Quick" "minimum curing temperature: $1 C" "maximum humidity: $2 %" \
    "dew point margin: 3 C" "at -50 C: 1 min to unlimited" >dist/edge.sheet
  printf '%s\n' "reading,$now,$3" "forecast,2027-09-14T22:00,$3" >dist/edge.csv
  if ! dist/next_coat dist/edge.sheet $now $now dist/edge.csv >dist/stdout 2>dist/stderr; then
    echo refused
  elif grep -q '^  window' dist/stdout; then
    echo fit
  else
    echo unfit
  fi
}

# Puts each hundredth near LIMIT in place of X, and expects the verdicts that are given for numbers
# below it, at it and above it. The other arguments are those of `verdict`.
sweep() {
  for step in -1e-9 $(seq -0.12 0.01 -0.01) 0 $(seq 0.01 0.01 0.12) 1e-9; do
    case $step in -*) wanted=$2 ;; 0) wanted=$3 ;; *) wanted=$4 ;; esac
    weather=$(awk "BEGIN { s = \"$7\"; sub(/X/, sprintf(\"%.9f\", $1 + $step), s); print s }")
    found=$(verdict "$5" "$6" "$weather")
    [ "$found" = "$wanted" ] || { echo "$weather is $found, not $wanted"; exit 1; }
  done
}

# However many decimal places a record has, it's held to each limit exactly.
sweep 5 unfit fit fit 5 85 X,-30,50
sweep -4.1 unfit fit fit -4.1 85 X,-30,50
sweep 15.3 unfit fit fit 5 100 X,12.3,100
sweep 12.3 fit fit unfit 5 100 15.3,X,100
sweep -8.2 fit fit unfit -20 100 -4.2,X,100
sweep 85.1 fit fit unfit 5 85.1 30,0,X
sweep 100 fit fit refused 5 100 30,0,X
sweep 0.1 refused fit fit 5 85 30,0,X

# 90 F is 32.22 C. Steel at 32.29 C is over that, but is rounded down and so gets the row's whole wait.
{ head -5 examples/primer.sheet; echo "at 90 F: 2 h to 10 h"; } >dist/edge.sheet
sanding_at() {
  echo "reading,$coat,$1,20,50" >dist/edge.csv
  dist/next_coat dist/edge.sheet $coat $coat dist/edge.csv | sed -n 's/^  sand from  *//p'
}
[ "$(sanding_at 32.29)" = 2027-09-15T01:00 ]
[ "$(sanding_at 32.3)" = 2027-09-14T20:00 ]

# A logger that loses power may leave zero bytes where the rest of a line was.
printf 'reading,2027-09-14T20:30,20,20,9\0\0\0reading,%s,10,12,99\n' $now >dist/torn.csv
expect 1 examples/primer.sheet $coat $now dist/torn.csv <<END
Meadowlark 400 epoxy primer
dist/torn.csv:1: expected KIND,TIME,STEEL,AIR,HUMIDITY
END

# Wherever in a line the zero byte is, that line is refused.
for line in "reading,$now,20,20,50" "# A comment" " "; do
  for size in $(seq 0 ${#line}); do
    { printf '%s' "$line" | head -c "$size"; printf '\0\n'; } >dist/torn.csv
    expect 1 examples/primer.sheet $coat $now dist/torn.csv <<END
Meadowlark 400 epoxy primer
dist/torn.csv:1: expected KIND,TIME,STEEL,AIR,HUMIDITY
END
  done
done

# A line may end with CR LF, but a bare CR doesn't hide a record in a comment.
printf '# North\r\nreading,2027-09-14T20:00,20,20,50\r\n# Fog\rreading,%s,10,12,99\n' $now >dist/mixed.csv
expect 1 examples/primer.sheet $coat $now dist/mixed.csv <<END
Meadowlark 400 epoxy primer
dist/mixed.csv:3: expected KIND,TIME,STEEL,AIR,HUMIDITY
END

# This forecast of damp air leaves no window, whichever way its line ends.
damp=forecast,2027-09-15T00:00,20.6,20.4,95
for ending in '\n' '\r\n'; do
  { head -9 examples/sunny.csv; printf "$damp$ending"; } >dist/damp.csv
  expect 0 examples/primer.sheet $coat $now dist/damp.csv <<END
Meadowlark 400 epoxy primer

dist/damp.csv is 100% cured, and has no window in this forecast
  ready at    2027-09-14T19:54
  sand from   2027-09-15T08:06
END
done

# With no line end, nobody can tell 9% from the start of 95%. The other section is still reported.
cut_short="the last line has no line end, so the file may be cut short"
dist/next_coat examples/primer.sheet $coat $now examples/shaded.csv >dist/shaded
for line in ${damp%5} $damp; do
  { head -9 examples/sunny.csv; printf '%s' $line; } >dist/cut.csv
  { cat dist/shaded; echo "dist/cut.csv:10: $cut_short"; } >dist/wanted
  expect 1 examples/primer.sheet $coat $now dist/cut.csv examples/shaded.csv <dist/wanted
done

# Wherever a file is cut, in whatever kind of line, it's refused at that line. A cut between lines
# can't be noticed, and neither can one that leaves nothing.
for ending in '\n' '\r\n'; do
  printf "%s$ending" "# North" "reading,$now,20,20,50" "" " " $damp "# End" >dist/whole.csv
  for size in $(seq 0 "$(wc -c <dist/whole.csv)"); do
    head -c "$size" dist/whole.csv >dist/cut.csv
    if [ -z "$(tail -c 1 dist/cut.csv)" ]; then
      dist/next_coat examples/primer.sheet $coat $now dist/cut.csv >dist/stdout
    else
      expect 1 examples/primer.sheet $coat $now dist/cut.csv <<END
Meadowlark 400 epoxy primer
dist/cut.csv:$(($(wc -l <dist/cut.csv) + 1)): $cut_short
END
    fi
  done
done

# A sheet's last line needs no line end.
printf '%s' "$(cat examples/primer.sheet)" >dist/unended.sheet
expect 0 dist/unended.sheet $coat $now examples/shaded.csv <dist/shaded

# A warning of fog is heeded if its year is whole, and refused if it isn't.
with_fog_in() { sed "10i forecast,$1-09-14T22:00,20,20,99" examples/sunny.csv >dist/fog.csv; }
with_fog_in 2027
dist/next_coat examples/primer.sheet $coat $now dist/fog.csv >dist/stdout
[ "$(grep -m 1 '^  window' dist/stdout)" = "  window      2027-09-15T00:00 to 2027-09-15T03:00" ]

for year in 27 207 -27 0027; do
  with_fog_in $year
  expect 1 examples/primer.sheet $coat $now dist/fog.csv <<END
Meadowlark 400 epoxy primer
dist/fog.csv:10: expected KIND,TIME,STEEL,AIR,HUMIDITY
END
done

expect 2 examples/primer.sheet 27-09-14T15:00 $now examples/sunny.csv <dist/usage
expect 2 examples/primer.sheet $coat 27-09-14T15:00 examples/sunny.csv <dist/usage

# Expects a time to be refused wherever it's given: in either kind of record, as the coat's, or as now.
expect_bad_time() {
  for kind in reading forecast; do
    echo "$kind,$1,20,20,50" >dist/time.csv
    expect 1 examples/primer.sheet $coat $now dist/time.csv <<END
Meadowlark 400 epoxy primer
dist/time.csv:1: expected KIND,TIME,STEEL,AIR,HUMIDITY
END
  done
  expect 2 examples/primer.sheet "$1" $now examples/sunny.csv <dist/usage
  expect 2 --job 180 $job "$1" examples/sunny.csv <dist/usage
}

# A time is refused if any run of its characters is missing.
for first in $(seq 1 ${#now}); do
  for last in $(seq "$first" ${#now}); do
    expect_bad_time "$(echo $now | cut --complement -c "$first-$last")"
  done
done

# A year is just four digits, from 1000 to 9999.
for year in 0 999 0000 0999 -1 -999 -2027 +999 +2027 " 999" " 2027" 02027 10000 20270; do
  expect_bad_time "$year-09-14T21:00"
done
for time in 1000-01-01T00:00 9999-12-31T23:59; do
  printf '%s\n' "reading,$time,20,20,50" "forecast,$time,20,20,50" >dist/time.csv
  dist/next_coat examples/primer.sheet $time $time dist/time.csv >dist/stdout
done

# A report that couldn't be written, as on a full disk, isn't a success.
code=0
dist/next_coat examples/primer.sheet $coat $now examples/sunny.csv 1</dev/null 2>dist/stderr || code=$?
[ "$code" = 1 ] || { echo "next_coat lost its report, and exited with $code"; exit 1; }
echo "next_coat: couldn't write the report" | diff -u - dist/stderr

# With at most 25% allowed, the air is never dry enough.
sed 's/85 %/25 %/' examples/primer.sheet >dist/fussy.sheet
expect 0 dist/fussy.sheet $coat $now examples/sunny.csv <<END
Meadowlark 400 epoxy primer

examples/sunny.csv is 100% cured, and will need sanding before the weather is fit
  ready at    2027-09-14T19:54
  sand from   2027-09-15T21:33
END

# A refused forecast point is named by its time.
sed '/^forecast,2027-09-15T09:00/s/93$/101/' examples/sunny.csv >dist/soaked.csv
expect 1 examples/primer.sheet $coat $now dist/soaked.csv <<END
Meadowlark 400 epoxy primer
dist/soaked.csv: forecast for 2027-09-15T09:00: the humidity is outside 0.1 % to 100 %
END

# A missing setting has no line number.
sed '/^dew point margin/d' examples/primer.sheet >dist/no_margin.sheet
expect 1 dist/no_margin.sheet $coat $now examples/sunny.csv <<'END'
dist/no_margin.sheet: the sheet has no `dew point margin`
END

# A missing file doesn't stop the section after it.
expect 1 examples/primer.sheet $coat $now dist/missing.csv examples/sunny.csv <<END
Meadowlark 400 epoxy primer

examples/sunny.csv is 100% cured, and may be painted in these windows
  window      2027-09-14T21:00 to 2027-09-15T03:00
  window      2027-09-15T15:00 to 2027-09-15T21:33
  ready at    2027-09-14T19:54
  sand from   2027-09-15T21:33
dist/missing.csv: No such file or directory
END
