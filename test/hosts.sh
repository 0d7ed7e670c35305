#!/bin/sh
# Builds the library for C, and runs the C tests. It runs in the package's folder.
set -eu

stet build --lib c fairtrack.stet -o dist/c

compile() {
  cc -O2 -Wall -Wextra -iquote dist/c "$1" dist/c/libfairtrack.a -pthread -lm \
    -o "dist/$(basename "$1" .c)"
}

compile hosts/c/test_library.c
dist/test_library

# README.md's example runs as it's shown there.
readme_block() { awk -v fence='```'"$1" '$0 == "```" { on = 0 } on; $0 == fence { on = 1 }' README.md; }
readme_block c > dist/example.c
compile dist/example.c
dist/example > dist/example.out
readme_block text | diff - dist/example.out

# The sample's courier rides 600 m among tall buildings and waits. Then they ride 800 m, of which
# 400 m are in an underpass.
compile hosts/c/check_trip.c
dist/check_trip 0 90000 130000 240000 < hosts/c/sample.csv | diff hosts/c/sample.expected -
dist/check_trip 0 90000 130000 240000 --paid 500 0 800 < hosts/c/sample.csv |
  diff hosts/c/sample_paid.expected -

# A unit changes only the shortfalls.
sed 's/ 48 m short/ 100 m short/' hosts/c/sample_paid.expected > dist/sample_units.expected
dist/check_trip 0 90000 130000 240000 --paid 500 0 800 --unit 100 < hosts/c/sample.csv |
  diff dist/sample_units.expected -

# A poor step, a sparse one and then nothing, in a leg that's left unchecked.
printf '0,0,0,20\n1000,10,0,5\n9000,90,0,5\n' | dist/check_trip 0 10000 --paid -1 |
  diff hosts/c/unchecked.expected -

# Expects check_trip to refuse a log, with the given message. Any more arguments are passed on.
refuses() {
  log=$1 expected=$2 status=0
  shift 2
  message=$(printf "$log" | dist/check_trip 0 1000 "$@" 2>&1) || status=$?
  [ "$status: $message" = "1: check_trip: $expected" ] || { echo "got $status: $message"; exit 1; }
}

refuses '5,0,0,6\n4,0,0,6\n' "the time goes back on line 2"
refuses '5,0,0,6\n6,0,0\n' "line 2 isn't time_ms,east_m,north_m,accuracy_m"
refuses '5,0,0,6\n4,0,0,6\n' "the time goes back on line 2" --paid -2
refuses '' "there has to be one payment for each leg" --paid 5 5
refuses '' "the payment for leg 2 is below -1" 2000 --paid 5 -2
refuses '' "'5.5' isn't a payment in whole meters" --paid 5.5
refuses '' "'2.5' isn't a unit in whole meters" --paid 5 --unit 2.5
for unit in 0 -100 10001; do
  refuses '' "the unit has to be from 1 to 10000 meters" --paid 5 5 --unit "$unit"
done

usage="usage: check_trip START_MS END_MS... [--paid METERS... [--unit METERS]] < log.csv"
refuses '' "$usage" --paid
refuses '' "$usage" --paid --unit 100
refuses '' "$usage" --paid 5 --unit
refuses '' "$usage" --paid 5 --unit 100 100
refuses '' "$usage" --unit 100
refuses '' "$usage" --unit 100 --paid 5
