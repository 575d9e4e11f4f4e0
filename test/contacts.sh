#!/bin/sh
set -eu
# Runs the draws of parts that hit floors, walls and each other.

out=dist/test/contacts
. test/cpp/build.sh

compile test/cpp/contacts.cpp -o $out/contacts
$out/contacts
