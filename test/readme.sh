#!/bin/sh
set -eu
# Checks that each program in README.md prints what that says it does.

out=dist/test/readme
. test/cpp/build.sh

# Prints a block of README.md, given its language and its number among those.
block() {
  awk -v fence="\`\`\`$1" -v number="$2" '
    /^```/ { is_wanted = $0 == fence && ++seen == number; next }
    is_wanted' README.md
}

for number in $(seq "$(grep -c '^```cpp' README.md)"); do
  block cpp "$number" > $out/example.cpp
  compile $out/example.cpp -o $out/example
  $out/example > $out/printed.txt
  block text "$number" | diff - $out/printed.txt
done
