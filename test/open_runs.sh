#!/bin/sh
set -eu
# Runs the C++ tests of open runs. It runs in the package's folder.

out=dist/open_runs
. cpp/build.sh

compile cpp/frames.cpp -o $out/frames
$out/frames

compile cpp/curves.cpp -o $out/curves
run_with_cuts $out/curves 300

compile cpp/barriers.cpp -o $out/barriers
run_with_cuts $out/barriers 100
