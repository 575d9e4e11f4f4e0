#!/bin/sh
set -eu
# Runs the C++ tests that are long, or draw the most problems.

out=dist/test/load
. test/cpp/build.sh

compile test/cpp/load.cpp -o $out/load
$out/load
