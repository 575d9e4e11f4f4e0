#!/bin/sh
set -eu
# Runs the draws of single crossings.

out=dist/test/crossings
. test/cpp/build.sh

compile test/cpp/crossings.cpp -o $out/crossings
$out/crossings 10000
run_with_cuts $out/crossings 2000
