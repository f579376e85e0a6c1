#!/bin/sh
# Builds the library for C, and tests it and its caller. It runs in the package's folder.
set -eu

stet build --lib c recoat.stet -o dist/c

build() {
  cc -O2 -Wall -Wextra -Werror -iquote dist/c "hosts/c/$1.c" dist/c/librecoat.a -pthread -lm -o "dist/$1"
}

build tests
dist/tests

build next_coat
coat=2027-09-14T15:00
now=2027-09-14T21:00

# Runs next_coat, and compares its exit code and all that it prints with standard input.
expect() {
  wanted=$1
  shift
  code=0
  dist/next_coat "$@" >dist/stdout 2>dist/stderr </dev/null || code=$?
  cat dist/stdout dist/stderr >dist/printed
  diff -u - dist/printed
  [ "$code" = "$wanted" ] || { echo "next_coat $* exited with $code, not $wanted"; exit 1; }
}

expect 0 examples/primer.sheet $coat $now examples/sunny.csv examples/shaded.csv <<END
Meadowlark 400 epoxy primer

examples/sunny.csv is 100% cured, and may be painted in these windows
  window      2027-09-14T21:00 to 2027-09-15T03:00
  window      2027-09-15T15:00 to 2027-09-15T21:33
  ready at    2027-09-14T19:54
  sand from   2027-09-15T21:33

examples/shaded.csv is 20% cured, and may be painted in these windows
  window      2027-09-15T21:00 to 2027-09-16T03:00
  window      2027-09-16T15:00 to 2027-09-17T03:00
  window      2027-09-17T15:00 to 2027-09-17T21:00
  ready at    2027-09-15T21:00
  sand from   2027-09-18T03:28
  note        180 min have no readings
END

# A day later with no new readings, the old forecast doesn't stand in for them. The other two
# sections are refused.
echo "reading,$now,-127,20,50" >dist/broken.csv
echo "reading,2027-02-30T00:00,20,20,50" >dist/garbled.csv
expect 1 examples/primer.sheet $coat 2027-09-15T21:00 dist/broken.csv dist/garbled.csv examples/sunny.csv <<END
Meadowlark 400 epoxy primer

examples/sunny.csv is 100% cured, and needs sanding first
  ready at    2027-09-14T19:54
  sand from   2027-09-15T08:06
  note        1440 min have no readings
dist/broken.csv: reading for $now: a temperature is outside -100 C to 150 C
dist/garbled.csv:1: expected KIND,TIME,STEEL,AIR,HUMIDITY
END

sed 's/12 h to 7 d/21 h to 7 d/' examples/primer.sheet >dist/typo.sheet
expect 1 dist/typo.sheet $coat $now examples/sunny.csv <<END
dist/typo.sheet:11: this row waits longer than a colder one
END

# Steel that stays just under the minimum curing temperature never cures.
for hour in 15 16 17 18 19 20 21; do echo "reading,2027-09-14T$hour:00,4.96,0,50"; done >dist/chilly.csv
expect 0 examples/primer.sheet $coat $now dist/chilly.csv <<END
Meadowlark 400 epoxy primer

dist/chilly.csv is 0% cured, and has no window in this forecast
  sand from   2027-09-15T12:48
END
