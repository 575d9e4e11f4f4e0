#!/bin/sh
set -eu
# Runs the C++ tests that are long, or draw the most problems. It runs in the package's folder.

out=dist/load_tests
. cpp/build.sh

compile cpp/load.cpp -o $out/load
$out/load
