#!/bin/sh
# Usage: test.sh FOLDER TOPIC...
# Builds and runs the tests in hosts/cpp/tests/TOPIC.cpp, for each topic. It runs in the package's folder.
set -eu

out=$1
shift
sh hosts/cpp/build.sh "$out" $(printf 'hosts/cpp/tests/%s.cpp ' "$@")
for topic in "$@"; do
  "$out/$topic"
  echo "$topic: passed"
done
