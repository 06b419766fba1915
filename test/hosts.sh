#!/bin/sh
# Builds the library for C++, and runs the C++ tests. It runs in the package's folder.
set -eu

stet build --lib c lightning.stet -o dist/c
cc -O2 -DSTET_HIDES_NOTHING -c dist/c/lightning_rt.c -o dist/lightning_rt.o

compile() {
  c++ -std=c++17 -O2 -Wall -Wextra -Werror -Idist/c "hosts/cpp/$1.cpp" \
    dist/lightning_rt.o dist/c/liblightning.a -pthread -o "dist/$1"
}

compile tests
dist/tests
