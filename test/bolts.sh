#!/bin/sh
# Runs the C++ tests, but for those of following a route. It runs in the package's folder.
exec sh hosts/cpp/test.sh dist/bolts growth targets floors approved calls costs
