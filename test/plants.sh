#!/bin/sh
set -eu
# Runs the draws of plants with timers and switches.

out=dist/test/plants
. test/cpp/build.sh

compile test/cpp/plants.cpp -o $out/plants
$out/plants 5000
