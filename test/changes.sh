#!/bin/sh
# Adds allows and drops to a year of 100 laptops and 1,000 recordings, runs it through the built
# program, $PROGRAM, and checks the diary against the speakers' three rules.
set -eu

# Each day, some recordings gain a carrier and some lose one, at any device.
"$PROGRAM" invent --laptops 100 --recordings 1000 --days 365 | awk '
  function any(count) { return 1 + int(rand() * count) }

  function change(   name, carrier, at) {
    name = names[made + 1 - any(made < 60 ? made : 60)]
    carrier = devices[any(device_count)]
    at = rand() < 0.5 ? origin[name] : devices[any(device_count)]
    if (!((name, carrier) in listed)) {
      listed[name, carrier]
      print "allow " carrier " for " name " at " at
    } else if (carrier != devices[1] && carrier != origin[name] && rand() < 0.5) {
      print "drop " carrier " from " name " at " at
    }
  }

  BEGIN { srand(1) }
  { print }
  $1 == "archive" || $1 == "laptops" { for (i = 2; i <= NF; i++) devices[++device_count] = $i }
  $1 == "record" {
    names[++made] = $2
    origin[$2] = $4
    for (i = 8; i <= NF; i++) listed[$2, $i]
  }
  $1 == "day" && made { for (i = 0; i < 20; i++) change() }
' > scenario

"$PROGRAM" run scenario --diary > out
grep -q "^Dropped carriers: " out

awk '
  function fail(why) { print why ": " $0; failed = 1; exit 1 }
  function bare(word) { sub(/,$/, "", word); return word }

  FNR == NR {
    if ($1 == "record") {
      holders[$2] = $4
      for (i = 8; i <= NF; i++) listed[$2, $i]
    }
    next
  }

  /^After day/ { exit }

  $1 == "Day" && $5 == "allowed" { allowed[$7, $3] }
  $2 == "learns" && $6 == "withdrawn," { confirmed[$4, $1]; delete holds[$4, $1] }
  $2 == "learns" && $6 == "delivered," { confirmed[$4, $1]; delete holds[$4, $1] }
  $2 == "learns" && $6 == "dropped" { knows_drop[$8, $4, $1] }
  $2 == "learns" && $5 == "dropped" {
    name = bare($7)
    if (((name, $1) in holds) != ($9 == "deletes")) fail("the deletion is told wrongly")
    deletions += $9 == "deletes"
    confirmed[name, $1]
    delete holds[name, $1]
  }
  $2 == "sends" {
    to = bare($8)
    if (!(($6, to) in listed)) {
      if (!(($6, to) in allowed)) fail("sent to a device that had not been listed or allowed")
      sent_by_allow++
    }
    if (($6, to, $1) in knows_drop) fail("sent by a device that knew of the drop")
    if (($6, $1) in confirmed || ($6, to) in confirmed) fail("one of these had given it up")
    holders[$6] = holders[$6] " " to
    if ($11 != "nothing") holds[$6, to]
  }
  $2 == "declares" && $4 == "drop" {
    if (!(($8, $6) in confirmed)) fail("the carrier had not confirmed")
    drops++
  }
  $2 == "declares" && $4 == "withdrawal" {
    for (i = split(holders[$6], list); i > 0; i--)
      if (!(($6, list[i]) in confirmed)) fail(list[i] " had not confirmed")
    withdrawals++
  }

  END {
    if (failed) exit 1
    if (sent_by_allow < 50 || deletions < 50 || drops < 500 || withdrawals < 100)
      fail("too little happened: " sent_by_allow " " deletions " " drops " " withdrawals)
  }
' scenario out
