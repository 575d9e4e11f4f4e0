#!/bin/sh
set -eu
# Checks 600,000 random plants, which takes about three minutes. Run it in the package's folder.

out=dist/plants
. cpp/build.sh

compile cpp/load.cpp -o $out/load
$out/load 600000
