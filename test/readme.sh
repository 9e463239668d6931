#!/bin/sh
# Checks that README.md's first file, command and plan run exactly as they're shown.
set -eu
project=$(dirname "$0")/..

# Prints what's inside one of the README's fenced blocks, counting from 1.
block() {
  awk -v wanted="$1" '/^```/ { fences++; next } fences == 2 * wanted - 1' "$project/README.md"
}

mkdir examples tmp
block 1 > examples/first.txt
cmp examples/first.txt "$project/examples/first.txt"

# The program is already built, so that command is skipped.
ln -s "$PROGRAM" tmp/couplers
block 2 | grep -v '^stet build' | sh -e > printed
block 3 | diff - printed
