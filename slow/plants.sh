#!/bin/sh
set -eu
# Checks 600,000 random plants, which takes about three minutes. Run it in the package's folder.

test/hosts.sh
dist/load 600000
