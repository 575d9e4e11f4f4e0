#!/bin/sh
set -eu
# Runs the draws whose watches are curved.

out=dist/test/curves
. test/cpp/build.sh

compile test/cpp/curves.cpp -o $out/curves
$out/curves 5000
run_with_cuts $out/curves 300
