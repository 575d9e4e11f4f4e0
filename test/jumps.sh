#!/bin/sh
set -eu
# Compares marked watches with a model of their rules. It runs in the package's folder.

out=dist/jump_tests
. cpp/build.sh

compile cpp/jumps.cpp -o $out/jumps
$out/jumps 5000
run_with_cuts $out/jumps 1000
