#!/bin/sh
# Runs the C++ tests of following a route. It runs in the package's folder.
exec sh hosts/cpp/test.sh dist/routes routes attractors
