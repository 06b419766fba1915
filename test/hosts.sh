#!/bin/sh
# Builds the library for C++, and runs the demo and README.md's example. It runs in the package's folder.
set -eu

# Prints README.md's first block of code in a language.
first_block() {
  awk -v fence='```' -v language="$1" 'inside && $0 == fence { exit } inside; $0 == fence language { inside = 1 }' README.md
}

mkdir -p dist
first_block cpp > dist/example.cpp
sh hosts/cpp/build.sh dist hosts/cpp/render.cpp dist/example.cpp

# The header's figure for the stack only holds if no call recurses.
if grep 'uses recursion' dist/c/lightning.h; then exit 1; fi

dist/example > dist/example.txt
first_block text | diff - dist/example.txt

rm -rf dist/frames
dist/render dist/frames > dist/render.txt
test "$(ls dist/frames | wc -l)" -eq 16
grep -q '^frame 1011: 0 segments, 0 lights, brightness 0$' dist/render.txt
grep -q '^frame 1012: .* brightness 2000000$' dist/render.txt
