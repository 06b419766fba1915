#!/bin/sh
# Usage: build.sh FOLDER FILE...
# Builds the library into a folder, and then a program from each C++ file. It runs in the package's folder.
set -eu

out=$1
shift
stet build --lib c lightning.stet -o "$out/c"
cc -O2 -DSTET_HIDES_NOTHING -c "$out/c/lightning_rt.c" -o "$out/lightning_rt.o"
for file in "$@"; do
  c++ -std=c++17 -O2 -Wall -Wextra -Werror -I"$out/c" -Ihosts/cpp "$file" \
    "$out/lightning_rt.o" "$out/c/liblightning.a" -pthread -o "$out/$(basename "$file" .cpp)"
done
