# What the checks in test/checks/ share. test/hosts.sh reads this.

# The times in README.md's commands.
coat=2027-09-14T15:00
now=2027-09-14T21:00

# build SOURCE PROGRAM
build() {
  cc -O2 -Wall -Wextra -Werror -iquote "$project/dist/c" "$1" "$project/dist/c/librecoat.a" -pthread -lm -o "$2"
}

next_coat() { "$project/dist/next_coat" "$@"; }

fail() {
  echo "$1"
  exit 1
}

# expect_equal FOUND WANTED
expect_equal() { [ "$1" = "$2" ] || fail "found '$1', not '$2'"; }

# expect CODE ARGUMENT...
# Runs next_coat, and compares its exit code and all that it prints with standard input.
expect() {
  wanted_code=$1
  shift
  code=0
  next_coat "$@" >stdout 2>stderr </dev/null || code=$?
  cat stdout stderr >printed
  diff -u - printed || fail "next_coat $* printed something else"
  [ "$code" = "$wanted_code" ] || fail "next_coat $* exited with $code, not $wanted_code"
}

# expect_plan CODE SECTION...
# The same for README.md's first command. Standard input has what follows the product's name.
expect_plan() {
  wanted_code=$1
  shift
  { echo "Meadowlark 400 epoxy primer"; cat; } | expect "$wanted_code" examples/primer.sheet $coat $now "$@"
}

# expect_usage ARGUMENT...
expect_usage() {
  expect 2 "$@" <<END
usage: next_coat [--job MINUTES NEW_SHEET] SHEET COATED_AT NOW SECTION.csv...
Times look like 2027-09-14T15:00.
END
}

# expect_bad_line FILE NUMBER
expect_bad_line() { echo "$1:$2: expected KIND,TIME,STEEL,AIR,HUMIDITY" | expect_plan 1 "$1"; }

# hourly_readings STEEL,AIR,HUMIDITY
# Prints a reading for each hour from the coat until now.
hourly_readings() {
  for hour in 15 16 17 18 19 20 21; do echo "reading,2027-09-14T$hour:00,$1"; done
}

# Each of these prints a section's records.
broken_records() { echo "reading,$now,-127,20,50"; }
chilly_records() { hourly_readings 4.96,0,50; }
hot_records() {
  hourly_readings 60,25,40
  echo "forecast,2027-09-15T00:00,60,25,40"
}

# Each of these prints the report on an example, with the blank line that comes before it.
sunny_report() {
  cat <<END

examples/sunny.csv is 100% cured, and may be painted in these windows
  window      2027-09-14T21:00 to 2027-09-15T03:00
  window      2027-09-15T15:00 to 2027-09-15T21:33
  ready at    2027-09-14T19:54
  sand from   2027-09-15T21:33
END
}

shaded_report() {
  cat <<END

examples/shaded.csv is 20% cured, and may be painted in these windows
  window      2027-09-15T21:00 to 2027-09-16T03:00
  window      2027-09-16T15:00 to 2027-09-17T03:00
  window      2027-09-17T15:00 to 2027-09-17T21:00
  ready at    2027-09-15T21:00
  sand from   2027-09-18T03:28
  note        180 min have no readings
END
}

# With no new readings by then, the old forecast doesn't stand in for them.
a_day_later=2027-09-15T21:00
sunny_report_a_day_later() {
  cat <<END

examples/sunny.csv is 100% cured, and needs sanding first
  ready at    2027-09-14T19:54
  sand from   2027-09-15T08:06
  note        1440 min have no readings
END
}
