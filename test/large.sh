#!/bin/sh
# Runs a year of 100 laptops and 1,000 recordings through the built program, $PROGRAM, and checks
# the diary and the report against the scenario's text.
set -eu

"$PROGRAM" invent --laptops 100 --recordings 1000 --days 365 > scenario
"$PROGRAM" run scenario --diary > out
grep -q "^After day 365: " out

awk '
  function fail(why) { print why ": " $0; failed = 1; exit 1 }

  FNR == NR {
    if ($1 == "record") {
      recordings[$2]
      origin[$2] = $4
      may_hold[$2, $4]
      for (i = 8; i <= NF; i++) permitted[$2, $i]
    }
    if ($1 == "laptops") for (i = 2; i <= NF; i++) devices[$i]
    if ($1 == "archive") devices[archive = $2]
    next
  }

  /^After day/ { in_report = 1 }
  in_report { reported[$1]; next }

  $2 == "learns" && $6 == "withdrawn," { knows[$4, $1]; delete holds[$4, $1] }
  $2 == "learns" && $6 == "delivered," {
    if (!($4 in archived)) fail("cleared before the archive had all of it")
    if ($1 == archive || $1 == origin[$4]) fail("cleared by a device that has to keep it")
    if (!(($4, $1) in holds)) fail("there was nothing to clear")
    cleared[$4, $1]; clearings++
    delete holds[$4, $1]
  }
  $2 == "sends" {
    to = $8; sub(/,$/, "", to); sends++
    if (!(($6, to) in permitted)) fail("sent to a device that is not permitted")
    if (($6, $1) in knows) fail("sent by a device that knew of the withdrawal")
    if ($6 in complete) fail("sent after the withdrawal was complete")
    if (($6, $1) in cleared || ($6, to) in cleared) fail("one of these had cleared it")
    may_hold[$6, to]
    if ($11 != "nothing") holds[$6, to]
    if (to == archive && $12 == "whole") archived[$6]
  }
  $2 == "declares" {
    complete[$6]; completions++
    for (device in devices)
      if (($6, device) in may_hold && !(($6, device) in knows || ($6, device) in cleared))
        fail(device " had not confirmed")
  }

  END {
    if (failed) exit 1
    for (name in recordings) if (!(name in reported)) fail(name " is not in the report")
    if (sends < 1000 || completions < 100 || clearings < 1000)
      fail("too little happened to show anything")
  }
' scenario out
