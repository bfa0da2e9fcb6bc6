#!/bin/sh
# Builds tests/large_saves.stet and runs it. Without a build's optimizing, it takes two minutes.
set -eu
folder=$(mktemp -d)
trap 'rm -rf "$folder"' EXIT
stet build tests/large_saves.stet -o "$folder/large_saves"
"$folder/large_saves"
