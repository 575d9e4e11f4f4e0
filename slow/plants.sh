#!/bin/sh
set -eu
# Checks 600,000 random plants, which takes about three minutes. Run it in the package's folder.

out=dist/plants
. test/cpp/build.sh

compile test/cpp/plants.cpp -o $out/plants
$out/plants 600000
