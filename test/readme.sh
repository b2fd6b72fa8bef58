#!/bin/sh
# Runs each of README.md's examples, which has to print what's shown there. They import the package in
# place, since adding it is slow. test/importer.sh does that.
set -e
cd "$(dirname "$0")/.."
mkdir -p tmp
programs=$(mktemp -d tmp/readme_XXXXXX)
trap 'rm -rf "$programs"' EXIT

# Prints the block that has this language, and this number among those that do.
block() {
  awk -v fence="\`\`\`$1" -v wanted="$2" '
    $0 == "```" { inside = 0 }
    inside { print }
    $0 == fence { inside = ++count == wanted }
  ' README.md
}

for example in 1 2; do
  block stet $example | sed 's|^import rules/ruleslips|import ruleslips|' > "$programs/example.stet"
  stet run "$programs/example.stet" > "$programs/printed.txt"
  block text $example | diff - "$programs/printed.txt"
done
