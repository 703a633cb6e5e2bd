#!/bin/sh
# Limits the time for collections of 100,000 recordings.
set -eu
. "$(dirname "$0")/shapes.sh"

# A large collection, delivered or piling up, with withdrawals that complete or stay open.
for withdrawals in none as_it_goes at_the_end; do
  try 3 100000 30000 often $withdrawals
  try 3 100000 100 never $withdrawals
done

# The same kinds of size, with drops that complete or stay open.
for changes in another lost; do
  try 3 100000 30000 often as_it_goes $changes
  try 3 100000 100 never at_the_end $changes
done

"$PROGRAM" invent --laptops 10 --recordings 100000 --days 365 | expect_quick "100,000 recordings"
