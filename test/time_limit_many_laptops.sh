#!/bin/sh
# Limits the time for scenarios with many laptops or many visits.
set -eu
. "$(dirname "$0")/shapes.sh"

# Many laptops or many recordings, however far behind the deliveries are.
for archive in often once never; do
  try 40 1200 6000 $archive none
  try 120 150 6000 $archive none
  try 10 12000 3000 $archive none
done

# The same, with drops.
try 120 150 6000 never none another
