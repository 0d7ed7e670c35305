#!/bin/sh
# Builds the library for C, and runs the C tests. It runs in the package's folder.
set -eu

stet build --lib c fairtrack.stet -o dist/c

compile() {
  cc -O2 -Wall -Wextra -iquote dist/c "hosts/c/$1.c" dist/c/libfairtrack.a -pthread -lm -o "dist/$1"
}

compile test_library
dist/test_library

# The sample's courier rides 600 m among tall buildings and waits. Then they ride 800 m, of which
# 400 m are in an underpass.
compile check_trip
dist/check_trip 0 90000 130000 240000 < hosts/c/sample.csv | diff hosts/c/sample.expected -

# Expects check_trip to refuse a log, with the given message.
refuses() {
  status=0
  message=$(printf "$1" | dist/check_trip 0 1000 2>&1) || status=$?
  [ "$status: $message" = "1: check_trip: $2" ] || { echo "got $status: $message"; exit 1; }
}

refuses '5,0,0,6\n4,0,0,6\n' "the time goes back on line 2"
refuses '5,0,0,6\n6,0,0\n' "line 2 isn't time_ms,east_m,north_m,accuracy_m"
