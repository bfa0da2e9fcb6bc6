#!/bin/sh
# Builds tests/long_loops.stet, and gives each of its loops 8 s, where it needs about one at most.
# That's the processor's time, so that a busy machine doesn't fail the test.
set -eu
folder=$(mktemp -d)
trap 'rm -rf "$folder"' EXIT
stet build tests/long_loops.stet -o "$folder/long_loops"

status=0
run() {
  (ulimit -t 8 && "$folder/long_loops" "$1") || { echo "$1 was wrong or too slow"; status=1; }
}

run extend_one_buffer
run resize_one_buffer
run extend_seven_buffers
run empty_full_heap
run empty_opened_heap
run ask_in_new_heap
run ask_in_used_heap
run ask_across_free_space
run ask_across_drawn_stretches
exit $status
