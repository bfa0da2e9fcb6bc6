#!/bin/sh
# Runs the benchmark's load, and expects the answers that the heap gave before it was tuned.
set -eu
folder=$(mktemp -d)
trap 'rm -rf "$folder"' EXIT
stet build bench/load.stet -o "$folder/load"

expect() {
  actual=$("$folder/load" "$1" "$2")
  [ "$actual" = "$3" ] || { echo "$1 MiB gave '$actual', and should give '$3'"; exit 1; }
}

expect 1 2 "6144 blocks, 57270 dropped, hash 5626470906178071232"
expect 64 2 "399569 blocks, 52538 dropped, hash 4789891063002576000"
expect 512 1 "3324377 blocks, 27239 dropped, hash 5400967036406819392"
