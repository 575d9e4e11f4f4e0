#!/bin/sh
set -eu
# Runs a million events, and a thousand balls at once.

out=dist/test/load
. test/cpp/build.sh

compile test/cpp/load.cpp -o $out/load
$out/load
