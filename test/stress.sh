#!/bin/sh
# Builds stress/main.stet, so that it's optimized, and makes each of the runs that it lists. A
# run's limit is on the processor's time, so that a busy machine doesn't fail it.
set -eu
folder=$(mktemp -d)
trap 'rm -rf "$folder"' EXIT
stet build stress/main.stet -o "$folder/stress"
"$folder/stress" > "$folder/runs"

status=0
while read -r name seconds; do
  (ulimit -t "$seconds" && "$folder/stress" "$name") || { echo "$name was wrong or too slow"; status=1; }
done < "$folder/runs"
exit $status
