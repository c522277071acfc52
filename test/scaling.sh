#!/bin/sh
# Checks that the time to count or refuse a problem grows in step with its size.
set -eu

folder=$(mktemp -d)
trap 'rm -r "$folder"' EXIT
stet build bench/scaling.stet -o "$folder/scaling"
"$folder/scaling"
