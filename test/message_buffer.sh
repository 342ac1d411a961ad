#!/bin/sh
# Runs the message buffer's loads in full. Their digests were taken before the allocator was tuned,
# and change if any message is given another offset.
set -eu
folder=$(mktemp -d)
trap 'rm -r "$folder"' EXIT
stet build bench/messages.stet -o "$folder/messages" > /dev/null

for kib in 256 65536; do
  for ladder in binary fibonacci weighted custom; do
    echo "$ladder $kib $("$folder/messages" $ladder $kib)"
  done
done > "$folder/digests"

diff - "$folder/digests" <<END
binary 256 offsets b0bd90d0aa832ef0, waste 2051292581
fibonacci 256 offsets 413fee59b4e436d0, waste 1152739911
weighted 256 offsets 4823d7b257d38c90, waste 556817488
custom 256 offsets 33715b860f3a8670, waste 909060893
binary 65536 offsets 0bdeb6f6848fdd40, waste 2053684962
fibonacci 65536 offsets 5d01ec53cc6c0568, waste 1154432898
weighted 65536 offsets 9e5353fb56bc4a70, waste 557587923
custom 65536 offsets c823ab6e24e5dae0, waste 915089903
END
