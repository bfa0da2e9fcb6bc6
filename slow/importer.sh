#!/bin/sh
# Builds, runs and proves the README's examples in a project of its own, as a user would. That proves
# some of the package's claims again with no saved proofs, which can fail while the gate passes.
set -eu
package=$(cd "$(dirname "$0")/.." && pwd)
folder=$(mktemp -d)
trap 'rm -rf "$folder"' EXIT

stet new "$folder/user" tool empty > /dev/null
cd "$folder/user"
stet add "$package" local/bitmapheap

# Takes an example's number and what it should print.
try_example() {
  awk -v wanted="$1" '/^```/ { inside = $0 == "```stet" && ++seen == wanted; next } inside' \
    "$package/README.md" > src/main.stet
  stet build
  actual=$(tmp/main)
  [ "$actual" = "$2" ] || { echo "example $1 printed '$actual'"; exit 1; }
  stet prove
}

try_example 1 "24
hello
no live block starts at that offset"

try_example 2 "352 is now at 364
356 is now at 352
360 is now at 372"

try_example 3 "352: tern"
