#!/bin/sh
# Plants loops that may not end in a copy of the package, in calls that only an importer makes. The
# proof has to reject each of them. It takes seconds once the package itself has been proved.
set -eu
folder=$(mktemp -d)
trap 'rm -r "$folder"' EXIT
cp -R ./* "$folder"
cd "$folder"

stuck='while @used == 777 {}'
unproved='var n = 27; while n != 1 and n < 100_000 { n = if n % 2 == 0 { n / 2 } else { 3 * n + 1 } }'

# Edits a file with sed, and fails if that changes nothing.
plant() {
  sed "$2" "$1" > edited
  if cmp -s edited "$1"; then echo "nothing was planted in $1"; exit 1; fi
  mv edited "$1"
}

plant allocator.stet "s|^  granted = |  $stuck; granted = |"
plant allocator.stet "
  s|^  fn text(self) -> Text { |&$unproved; |
  s|^  fn text(self) -> Text {\$|&\\
    $unproved|"
printf '\npub fn Allocator.stall(self) { %s }\n' "$stuck" >> allocator.stet

grep -rnF --include='*.stet' -e "$stuck" -e "$unproved" -- * | cut -d: -f1,2 | sort > planted
if stet prove > report 2>&1; then echo "the proof passed"; exit 1; fi
grep 'may-not-terminate.*a release rejects it' report | cut -d: -f1,2 | sort -u > rejected
diff planted rejected || { cat report; exit 1; }
