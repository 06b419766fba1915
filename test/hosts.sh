#!/bin/sh
# Builds the library for C++, and runs the C++ tests and the demo. It runs in the package's folder.
set -eu

stet build --lib c lightning.stet -o dist/c

# The header's figure for the stack only holds if no call recurses.
if grep 'uses recursion' dist/c/lightning.h; then exit 1; fi

cc -O2 -DSTET_HIDES_NOTHING -c dist/c/lightning_rt.c -o dist/lightning_rt.o

compile() {
  c++ -std=c++17 -O2 -Wall -Wextra -Werror -Idist/c "hosts/cpp/$1.cpp" \
    dist/lightning_rt.o dist/c/liblightning.a -pthread -o "dist/$1"
}

compile tests
dist/tests

compile render
rm -rf dist/frames
dist/render dist/frames > dist/render.txt
test "$(ls dist/frames | wc -l)" -eq 16
grep -q '^frame 1011: 0 segments, 0 lights, brightness 0$' dist/render.txt
grep -q '^frame 1012: .* brightness 2000000$' dist/render.txt
