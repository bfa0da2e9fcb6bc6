#!/bin/sh
# Builds, runs and proves the README's example in a project of its own, as a user would. That proves
# some of the package's claims again with no saved proofs, which can fail while the gate passes.
set -eu
package=$(cd "$(dirname "$0")/.." && pwd)
folder=$(mktemp -d)
trap 'rm -rf "$folder"' EXIT

stet new "$folder/user" tool empty > /dev/null
cd "$folder/user"
stet add "$package" local/bitmapheap
sed -n '/^```stet$/,/^```$/p' "$package/README.md" | grep -v '^```' > src/main.stet

stet build
actual=$(tmp/main)
expected="24
no live block starts at that offset"
[ "$actual" = "$expected" ] || { echo "the example printed '$actual'"; exit 1; }

stet prove
