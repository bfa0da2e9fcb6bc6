#!/bin/sh
# Builds tests/large_resizes.stet, so that it's optimized, and runs it.
set -eu
folder=$(mktemp -d)
trap 'rm -rf "$folder"' EXIT
stet build tests/large_resizes.stet -o "$folder/large_resizes"
"$folder/large_resizes"
