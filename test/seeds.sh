#!/bin/sh
# Runs the C++ tests that grow a large scene with many seeds. It runs in the package's folder.
set -eu

sh hosts/cpp/build.sh dist/seeds hosts/cpp/tests.cpp
dist/seeds/tests seeds
