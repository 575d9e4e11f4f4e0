#!/bin/sh
set -eu
# Runs the draws for what only barriers promise.

out=dist/test/barriers
. test/cpp/build.sh

compile test/cpp/barriers.cpp -o $out/barriers
$out/barriers 1000
run_with_cuts $out/barriers 100
