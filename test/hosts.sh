#!/bin/sh
set -eu
# Builds the library, and runs its C++ tests and demo. It runs in the package's folder.

out=dist
. cpp/build.sh

compile cpp/tests.cpp -o dist/tests
dist/tests

compile cpp/barriers.cpp -o dist/barriers
dist/barriers 1000

compile examples/demo.cpp -o dist/demo
dist/demo > dist/demo.txt
grep -q '29 impacts, the last at 4.0567 s. Reached the end' dist/demo.txt
grep -q 'Events pile up at t = 4.06371' dist/demo.txt
grep -q '0.5108 h: heater off' dist/demo.txt
grep -q 'A handler stopped the run at t = 1\.$' dist/demo.txt
grep -q 'level 1.000 at 1.250 s, paused' dist/demo.txt
grep -q 'level 0.125 at 3.000 s$' dist/demo.txt
grep -q '0.5 h: heater off at 20.5' dist/demo.txt
grep -q '5.0 h: heater on at 16.0' dist/demo.txt
