#!/bin/sh
set -eu
# Runs the C++ draws of triangle and sawtooth waves. It runs in the package's folder.

out=dist/wave_tests
. cpp/build.sh

compile cpp/waves.cpp -o $out/waves
$out/waves 1000 100
$out/waves 20 5000
run_with_cuts $out/waves 200 20
