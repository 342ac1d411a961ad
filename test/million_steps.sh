#!/bin/sh
# Designs from recordings of a million steps. Each design has to take under a minute, refuse nothing,
# and need at most a quarter more than its peak.
set -eu
folder=$(mktemp -d)
trap 'rm -r "$folder"' EXIT
stet build bench/design.stet -o "$folder/design" > /dev/null
"$folder/design" > "$folder/report"
cat "$folder/report"

awk 'NR > 1 && $3 <= 1.25 * $2 && $5 == 0 && $6 < 60 { passed++ } END { exit passed != 4 }' \
  "$folder/report"
