#!/bin/sh
set -eu
# Builds the library, and runs its C++ tests and demo. It runs in the package's folder.

stet build --lib c motion.stet -o dist/c
for part in motion_rt motion_try; do
  cc -O2 -c dist/c/$part.c -o dist/c/$part.o
done

compile() {
  c++ -std=c++20 -O2 -Wall -Wextra -Werror -Icpp -Idist/c "$@" \
    dist/c/motion_rt.o dist/c/motion_try.o dist/c/libmotion.a -pthread
}

compile cpp/tests.cpp -o dist/tests
dist/tests

compile cpp/frames.cpp -o dist/frames
dist/frames

compile cpp/load.cpp -o dist/load
dist/load

compile cpp/curves.cpp -o dist/curves
dist/curves 5000

compile cpp/barriers.cpp -o dist/barriers
dist/barriers 1000

compile examples/demo.cpp -o dist/demo
dist/demo > dist/demo.txt
grep -q '29 impacts, the last at 4.0567 s. Reached the end' dist/demo.txt
grep -q 'Events pile up at t = 4.06371' dist/demo.txt
grep -q '0.5108 h: heater off' dist/demo.txt
grep -q 'A handler stopped the run at t = 1\.$' dist/demo.txt
