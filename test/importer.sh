#!/bin/sh
# Adds the package to a fresh program, which is one of README.md's examples. That has to print what's
# shown there, and pass `stet prove`, which assumes less than the package's own run and has no saved
# proofs. The argument is the example's number. The second calls `compare`, and so `generate` too.
#
# With nothing cached this takes over a minute, but the owner wants it run on every change.
set -e
example=${1:-2}
package=$(cd "$(dirname "$0")/.." && pwd)
program=$(mktemp -d)
trap 'rm -rf "$program"' EXIT

# Prints the example's block that has this language.
block() {
  awk -v fence="\`\`\`$1" -v wanted="$example" '
    $0 == "```" { inside = 0 }
    inside { print }
    $0 == fence { inside = ++count == wanted }
  ' "$package/README.md"
}

cd "$program"
stet new . tool empty
stet add "$package" rules/ruleslips
block stet > src/main.stet
stet run src/main.stet > printed.txt
block text | diff - printed.txt
stet prove
