#!/bin/sh
set -eu
# Compares marked watches with a model of their rules.

out=dist/test/jumps
. test/cpp/build.sh

compile test/cpp/jumps.cpp -o $out/jumps
$out/jumps 5000
run_with_cuts $out/jumps 1000
