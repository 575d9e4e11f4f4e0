#!/bin/sh
set -eu
# Runs the C++ draws of single crossings. It runs in the package's folder.

out=dist/crossing_tests
. cpp/build.sh

compile cpp/crossings.cpp -o $out/crossings
$out/crossings 10000
run_with_cuts $out/crossings 2000
