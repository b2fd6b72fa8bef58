#!/bin/sh
# Proves README.md's first example in a fresh program, as the gate does for the second.
exec "$(dirname "$0")/../test/importer.sh" 1
