#!/bin/sh
# Checks the table limit against real memory. A peak never goes down, so each case runs in a
# process of its own.
set -eu

folder=$(mktemp -d)
trap 'rm -r "$folder"' EXIT
stet build bench/memory.stet -o "$folder/memory"

names=$("$folder/memory")
status=0
for name in $names; do
  "$folder/memory" "$name" || { echo "failed: $name"; status=1; }
done
exit $status
