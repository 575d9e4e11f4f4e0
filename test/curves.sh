#!/bin/sh
set -eu
# Runs the C++ draws whose watches are curved. It runs in the package's folder.

out=dist/curve_tests
. cpp/build.sh

compile cpp/curves.cpp -o $out/curves
$out/curves 5000
