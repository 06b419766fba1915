#!/bin/sh
# Runs the C++ tests of sparing later waypoints. It runs in the package's folder.
exec sh hosts/cpp/test.sh dist/sparing sparing
