#!/bin/sh
set -eu
# Tests that open runs don't leak.

out=dist/test/memory
. test/cpp/build.sh

compile test/cpp/memory.cpp -o $out/memory
$out/memory
