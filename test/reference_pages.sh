#!/bin/sh
# An importer gets a reference page for each public module, and finds that module's calls and errors
# only there. So the README has to name every one. slow/importer.sh reads the pages themselves.
set -eu

for file in $(grep -lx 'pub module' ./*.stet); do
  module=$(basename "$file" .stet)
  if [ "$module" = buddies ]; then page=local/buddies; else page=local/buddies/$module; fi
  grep -qF "\`stet doc $page\`" README.md || { echo "README.md doesn't name $page"; exit 1; }
done
