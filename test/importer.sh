#!/bin/sh
# Adds the package to a fresh program, which is README.md's example. That has to print what's shown
# there, and pass `stet prove`, which assumes less than the package's own run and has no saved proofs.
set -e
package=$(cd "$(dirname "$0")/.." && pwd)
program=$(mktemp -d)
trap 'rm -rf "$program"' EXIT
cd "$program"

block() { sed -n "/^\`\`\`$1\$/,/^\`\`\`\$/p" "$package/README.md" | sed '1d;$d'; }

stet new . tool empty
stet add "$package" rules/ruleslips
block stet > src/main.stet
stet run src/main.stet > printed.txt
block text | diff - printed.txt
stet prove
