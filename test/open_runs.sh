#!/bin/sh
set -eu
# Tests open runs through the C++ header.

out=dist/test/open_runs
. test/cpp/build.sh

compile test/cpp/open_runs.cpp -o $out/open_runs
$out/open_runs
