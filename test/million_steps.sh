#!/bin/sh
# Designs from recordings of a million steps. Each design has to take under a minute, refuse nothing,
# and need at most a quarter more than its peak. A margin of 100 has to double that room.
set -eu
folder=$(mktemp -d)
trap 'rm -r "$folder"' EXIT
stet build bench/design.stet -o "$folder/design" > /dev/null
"$folder/design" > "$folder/report"
cat "$folder/report"

awk '
  NR == 1 || $5 != 0 || $6 >= 60 { next }
  $7 == 0 && $3 <= 1.25 * $2 { passed++; bare = $3 }
  $7 == 100 && $3 == 2 * bare { passed++ }
  END { exit passed != 8 }
' "$folder/report"
