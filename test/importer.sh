#!/bin/sh
# Adds the package to a fresh program, which is one of README.md's examples. That has to print what's
# shown there, and pass `stet prove`, which assumes less than the package's own run and has no saved
# proofs. The argument is the example's number. The second calls `compare`, and so `generate` too.
#
# With nothing cached this takes over a minute, but the owner wants it run on every change.
set -e
example=${1:-2}
package=$(cd "$(dirname "$0")/.." && pwd)
program=$(mktemp -d)
trap 'rm -rf "$program"' EXIT

cd "$program"
stet new . tool empty
stet add "$package" rules/ruleslips
awk -v language=stet -v number="$example" -f "$package/test/block.awk" "$package/README.md" \
  > src/main.stet
stet run src/main.stet > printed.txt
awk -v language=text -v number="$example" -f "$package/test/block.awk" "$package/README.md" |
  diff - printed.txt
stet prove
