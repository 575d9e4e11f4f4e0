#!/bin/sh
set -eu
# Runs the draws of triangle and sawtooth waves.

out=dist/test/waves
. test/cpp/build.sh

compile test/cpp/waves.cpp -o $out/waves
$out/waves 1000 100
$out/waves 20 5000
run_with_cuts $out/waves 200 20
