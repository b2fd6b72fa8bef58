#!/bin/sh
# Adds the package to a fresh program for each of README.md's examples. That has to print what's shown
# there, and pass `stet prove`, which assumes less than the package's own run and has no saved proofs.
# That takes about two minutes at first, so the gate leaves it out. Run it after changing a proof.
set -e
package=$(cd "$(dirname "$0")/.." && pwd)
programs=$(mktemp -d)
trap 'rm -rf "$programs"' EXIT

# Prints the block that has this language, and this number among those that do.
block() {
  awk -v fence="\`\`\`$1" -v wanted="$2" '
    $0 == "```" { inside = 0 }
    inside { print }
    $0 == fence { inside = ++count == wanted }
  ' "$package/README.md"
}

for example in 1 2; do
  mkdir "$programs/example$example"
  cd "$programs/example$example"
  stet new . tool empty
  stet add "$package" rules/ruleslips
  block stet $example > src/main.stet
  stet run src/main.stet > printed.txt
  block text $example | diff - printed.txt
  stet prove
done
