#!/bin/sh
# Limits the time for a busy region, where any of 200 laptops may meet any other.
set -eu
. "$(dirname "$0")/shapes.sh"

cpu_seconds=60
try 200 2000 20000 often none
