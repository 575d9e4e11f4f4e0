#!/bin/sh
set -eu
# Builds the library, and runs its C++ tests. It runs in the package's folder.

stet build --lib c motion.stet -o dist/c
for part in motion_rt motion_try; do
  cc -O2 -c dist/c/$part.c -o dist/c/$part.o
done

compile() {
  c++ -std=c++20 -O2 -Wall -Wextra -Werror -Icpp -Idist/c "$@" \
    dist/c/motion_rt.o dist/c/motion_try.o dist/c/libmotion.a -pthread
}

compile cpp/tests.cpp -o dist/tests
dist/tests
