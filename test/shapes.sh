# For the scripts that give the built program, $PROGRAM, large scenarios of many shapes. Most take a
# few seconds, so the limit leaves room for a slower machine, and none for a slower method.
cpu_seconds=20

# Prints a scenario in which any laptop may meet any other, and 7 in 10 may hold each recording.
# The archive is visited `often`, `once` at the start, or `never`. The withdrawals are `none`, one
# for every third recording `as_it_goes`, or one for each `at_the_end`, when nobody hears of them.
# With `changes`, each recording has a carrier allowed and dropped. That one is `another` laptop, or
# a `lost` one that never meets anybody, so that the drop stays open.
scenario() {
  awk -v laptops="$1" -v recordings="$2" -v visits="$3" -v archive="$4" -v withdrawals="$5" \
      -v changes="${6:-}" '
    function below(n) { return int(rand() * n) }

    function record(number,   line, laptop) {
      origin[number] = below(laptops)
      line = "record r" number " on d" origin[number] " permit d" laptops
      for (laptop = 0; laptop < laptops; laptop++)
        if (laptop == origin[number] || rand() < 0.7) line = line " d" laptop
      print line
      if (withdrawals == "as_it_goes" && number % 3 == 0) withdraw(below(number + 1))
      if (changes) change(number, changes == "lost" ? "lost" : "d" (origin[number] + 1) % laptops)
    }

    function change(number, carrier) {
      print "allow " carrier " for r" number " at d" below(laptops)
      print "drop " carrier " from r" number " at d" origin[number]
    }

    function withdraw(number) { print "withdraw r" number " at d" origin[number] }

    function visit(devices,   first) {
      first = below(devices)
      print "visit d" first " d" (first + 1 + below(devices - 1)) % devices
    }

    BEGIN {
      srand(1)
      print "archive d" laptops
      for (laptop = 0; laptop < laptops; laptop++) print "laptops d" laptop
      if (changes == "lost") print "laptops lost"
      if (archive == "once") print "visit d0 d" laptops

      for (step = 1; step <= visits; step++) {
        while (made < recordings * step / visits) record(made++)
        visit(archive == "often" ? laptops + 1 : laptops)
      }

      if (withdrawals == "at_the_end") for (number = 0; number < made; number++) withdraw(number)
    }'
}

# Runs the scenario on standard input. The diary is asked for since that does the most work.
expect_quick() {
  (ulimit -t $cpu_seconds; exec "$PROGRAM" run - --diary > out) ||
    { echo "$1: no report within $cpu_seconds s of work"; exit 1; }
  grep -q "^Copies unaccounted for: " out
}

try() { scenario "$@" | expect_quick "scenario $*"; }
