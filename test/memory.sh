#!/bin/sh
# Checks the table limit against real memory. A peak never goes down, so each check runs in a
# process of its own.
set -eu

folder=$(mktemp -d)
trap 'rm -r "$folder"' EXIT
stet build bench/memory.stet -o "$folder/memory"

"$folder/memory" >"$folder/checks"
status=0
while read -r check; do
  output=$("$folder/memory" $check 2>&1) || { echo "failed: $check: $output"; status=1; }
done <"$folder/checks"
exit $status
