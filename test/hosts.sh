#!/bin/sh
# Builds the library for C, and runs the C tests. It runs in the package's folder.
set -eu

stet build --lib c fairtrack.stet -o dist/c

compile() {
  cc -O2 -Wall -Wextra -iquote dist/c "hosts/c/$1.c" dist/c/libfairtrack.a -pthread -lm -o "dist/$1"
}

compile test_library
dist/test_library
