#!/bin/sh
set -eu
# Checks what the demo prints.

out=dist/test/demo
. test/cpp/build.sh

compile examples/demo.cpp -o $out/demo
$out/demo > $out/demo.txt
grep -q '29 impacts, the last at 4.0567 s. Reached the end' $out/demo.txt
grep -q 'Events pile up at t = 4.06371' $out/demo.txt
grep -q '0.5108 h: heater off' $out/demo.txt
grep -q 'A handler stopped the run at t = 1\.$' $out/demo.txt
grep -q 'level 1.000 at 1.250 s, paused' $out/demo.txt
grep -q 'level 0.125 at 3.000 s$' $out/demo.txt
grep -q '0.5 h: heater off at 20.5' $out/demo.txt
grep -q '5.0 h: heater on at 16.0' $out/demo.txt
