#!/bin/sh
set -eu
# Runs every draw of the C++ tests by frames, with stops and with changes, which takes about six
# minutes. Run it in the package's folder.

out=dist/cuts
. test/cpp/build.sh

for program in contacts plants curves barriers jumps crossings waves; do
  compile test/cpp/$program.cpp -o $out/$program
done

run_with_cuts $out/contacts
run_with_cuts $out/plants 5000
run_with_cuts $out/curves 5000
run_with_cuts $out/barriers 1000
run_with_cuts $out/jumps 5000
run_with_cuts $out/crossings 10000
run_with_cuts $out/waves 1000 100
