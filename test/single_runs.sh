#!/bin/sh
set -eu
# Tests single runs through the C++ header.

out=dist/test/single_runs
. test/cpp/build.sh

compile test/cpp/single_runs.cpp -o $out/single_runs
$out/single_runs
