#!/bin/sh
# Builds the library for C, and tests it and its caller. It runs in the package's folder.
#
# A check is a function in test/checks/ whose name begins with check_ and states a rule. It fails at
# its first command that does. Each runs by itself, in a new folder that has only a copy of examples/.
set -eu
export LC_ALL=C

project=$PWD
. test/helpers.sh

stet build --lib c recoat.stet -o dist/c
build hosts/c/tests.c dist/tests
build hosts/c/next_coat.c dist/next_coat
dist/tests

rm -rf dist/checks
status=0
for file in test/checks/*.sh; do
  for name in $(sed -n 's/^check_\([A-Za-z0-9_]*\) *().*/\1/p' "$file"); do
    folder=dist/checks/$name
    mkdir -p "$folder/examples"
    cp examples/* "$folder/examples"

    # The shell would ignore `set -e` inside the check if this were the condition of an `if`.
    set +e
    (set -e; . "./$file"; cd "$folder"; "check_$name")
    code=$?
    set -e

    if [ "$code" != 0 ]; then
      echo "FAILED: $(echo "$name" | tr _ ' ') ($file, with its files left in $folder)"
      status=1
    fi
  done
done
exit $status
