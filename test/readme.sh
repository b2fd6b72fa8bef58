#!/bin/sh
# Runs each of README.md's examples, which has to print what's shown there. They import the package in
# place, since adding it is slow. test/importer.sh does that.
set -e
cd "$(dirname "$0")/.."
mkdir -p tmp
programs=$(mktemp -d tmp/readme_XXXXXX)
trap 'rm -rf "$programs"' EXIT

for example in 1 2; do
  awk -v language=stet -v number=$example -f test/block.awk README.md |
    sed 's|^import rules/ruleslips|import ruleslips|' > "$programs/example.stet"
  stet run "$programs/example.stet" > "$programs/printed.txt"
  awk -v language=text -v number=$example -f test/block.awk README.md |
    diff - "$programs/printed.txt"
done
