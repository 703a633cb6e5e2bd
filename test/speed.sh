#!/bin/sh
# Gives the built program, $PROGRAM, scenarios of other shapes than `invent` makes. Each takes a few
# seconds at most, so the limit leaves room for a slower machine, and none for a slower method.
set -eu

cpu_seconds=20

# Prints a scenario in which any laptop may meet any other, and 7 in 10 may hold each recording.
# The archive is visited `often`, `once` at the start, or `never`.
scenario() {
  awk -v laptops="$1" -v recordings="$2" -v visits="$3" -v archive="$4" '
    function below(n) { return int(rand() * n) }

    function record(number,   origin, line, laptop) {
      origin = below(laptops)
      line = "record r" number " on d" origin " permit d" laptops
      for (laptop = 0; laptop < laptops; laptop++)
        if (laptop == origin || rand() < 0.7) line = line " d" laptop
      print line
    }

    function visit(devices,   first) {
      first = below(devices)
      print "visit d" first " d" (first + 1 + below(devices - 1)) % devices
    }

    BEGIN {
      srand(1)
      print "archive d" laptops
      for (laptop = 0; laptop < laptops; laptop++) print "laptops d" laptop
      if (archive == "once") print "visit d0 d" laptops

      for (step = 1; step <= visits; step++) {
        while (made < recordings * step / visits) record(made++)
        visit(archive == "often" ? laptops + 1 : laptops)
      }
    }'
}

expect_quick() {
  scenario "$@" > scenario
  (ulimit -t $cpu_seconds; exec "$PROGRAM" run scenario > out) ||
    { echo "scenario $*: no report after $cpu_seconds s of work"; exit 1; }
  grep -q "^Copies unaccounted for: " out
}

# Many laptops or many recordings, however far behind the deliveries are.
for archive in often once never; do
  expect_quick 40 1200 6000 $archive
  expect_quick 120 150 6000 $archive
  expect_quick 10 12000 3000 $archive
done

"$PROGRAM" invent --laptops 10 --recordings 100000 --days 365 > scenario
(ulimit -t $cpu_seconds; exec "$PROGRAM" run scenario > out) ||
  { echo "100,000 recordings: no report after $cpu_seconds s of work"; exit 1; }
