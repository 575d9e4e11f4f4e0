# Builds the library in the folder $out, and defines `compile`. The scripts in test/ and slow/
# source this, and run in the package's folder.

stet build --lib c motion.stet -o "$out/c"
for part in motion_rt motion_try; do
  cc -O2 -c "$out/c/$part.c" -o "$out/c/$part.o"
done

compile() {
  c++ -std=c++20 -O2 -Wall -Wextra -Werror -Icpp -I"$out/c" "$@" \
    "$out/c/motion_rt.o" "$out/c/motion_try.o" "$out/c/libmotion.a" -pthread
}

# Runs a program's draws in each of the ways that cuts.hpp has.
run_with_cuts() {
  CUT=whole "$@" > "$out/whole.txt"
  CUT=frames "$@" > "$out/frames.txt"
  test -s "$out/whole.txt"
  cmp "$out/whole.txt" "$out/frames.txt"
  CUT=changes "$@"
}
