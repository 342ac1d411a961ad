#!/bin/sh
# Plants loops that may not end in a copy of the package, in calls that only an importer makes. The
# proof has to reject each of them. It takes seconds once the package itself has been proved.
set -eu
folder=$(mktemp -d)
trap 'rm -r "$folder"' EXIT
cp -R ./* "$folder"
cd "$folder"
rm -rf dist out tmp

stuck='while @used == 777 {}'
unproved='var n = 27; while n != 1 and n < 100_000 { n = if n % 2 == 0 { n / 2 } else { 3 * n + 1 } }'

sources_with() { grep -rl --include='*.stet' "$@" -- *; }

# Edits a file with sed, and fails if that changes nothing.
plant() {
  sed "$2" "$1" > edited
  if cmp -s edited "$1"; then echo "nothing was planted in $1"; exit 1; fi
  mv edited "$1"
}

plant allocator.stet "s|^  granted = |  $stuck; granted = |"
printf '\npub fn Allocator.stall(self) { %s }\n' "$stuck" >> allocator.stet

# Every wording gets one, whether it's written on one line or several.
for file in $(sources_with -F 'fn text(self)'); do
  plant "$file" "
    s|^  fn text(self) -> Text { |&$unproved; |
    s|^  fn text(self) -> Text {\$|&\\
    $unproved|"
done

# Every public module gains a function, and every type that one lists gains a method.
modules=$(sources_with -x 'pub module')
for file in $modules; do
  printf '\npub fn spin() { %s }\n' "$unproved" >> "$file"
done

for type in $(awk '/^pub (type|data) / { print $3 }' $modules | sort -u); do
  file=$(sources_with -E "^pub (type|data) $type (\{|=\$|= [^.]*\$)")
  printf '\npub fn %s.spin() { %s }\n' "$type" "$unproved" >> "$file"
done

grep -rnF --include='*.stet' -e "$stuck" -e "$unproved" -- * | cut -d: -f1,2 | sort > planted
if stet prove > report 2>&1; then echo "the proof passed"; exit 1; fi
grep 'may-not-terminate.*a release rejects it' report | cut -d: -f1,2 | sort -u > rejected
diff planted rejected || { cat report; exit 1; }
