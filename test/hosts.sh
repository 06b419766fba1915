#!/bin/sh
# Builds the library for C++, and runs the demo. It runs in the package's folder.
set -eu

sh hosts/cpp/build.sh dist hosts/cpp/render.cpp

# The header's figure for the stack only holds if no call recurses.
if grep 'uses recursion' dist/c/lightning.h; then exit 1; fi

rm -rf dist/frames
dist/render dist/frames > dist/render.txt
test "$(ls dist/frames | wc -l)" -eq 16
grep -q '^frame 1011: 0 segments, 0 lights, brightness 0$' dist/render.txt
grep -q '^frame 1012: .* brightness 2000000$' dist/render.txt
