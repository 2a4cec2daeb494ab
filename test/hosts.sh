#!/bin/sh
# Builds the library for C++, and runs the C++ tests and the small caller. It needs cc and c++.
set -eu

stet build --lib c unsquash.stet -o dist/c
cc -O2 -c dist/c/unsquash_rt.c -o dist/c/unsquash_rt.o

compile() {
  c++ -std=c++20 -O2 -Wall -Wextra -Werror -iquote dist/c "hosts/cpp/$1.cpp" \
    dist/c/unsquash_rt.o dist/c/libunsquash.a -pthread -o "dist/$1"
}

compile tests
dist/tests

compile restore_obj
work=$(mktemp -d)
trap 'rm -r "$work"' EXIT

# The sample keeps its faces and its number of vertices, and its lost orbit is labeled.
dist/restore_obj sample/skull.obj sample/landmarks.txt "$work/once"
test "$(sed 's/^v .*/v/' sample/skull.obj)" = "$(sed 's/^v .*/v/' "$work/once.obj")"
test "$(grep -c '^v ' sample/skull.obj)" -eq "$(wc -l < "$work/once.moved.txt")"
awk '$1 > 50 { far = 1 } END { exit !far }' "$work/once.moved.txt"
grep -q '^pair orbit mirrored .* observed ' "$work/once.landmarks.txt"
grep -q '^midline rhinion lost$' "$work/once.landmarks.txt"

# The vertex that's the right condyle is written where that landmark went.
condyle=$(sed -n 's/^pair condyle observed .* observed //p' "$work/once.landmarks.txt")
test "$(grep '^v ' "$work/once.obj" | sed -n 5p)" = "v $condyle"

# Its output can be passed back in. The orbit still isn't evidence, and nothing moves.
dist/restore_obj "$work/once.obj" "$work/once.landmarks.txt" "$work/twice" > "$work/report"
grep -q '^Fitted 8 pairs and 5 midline points: shear 0.0 degrees' "$work/report"
grep -q '^pair orbit mirrored ' "$work/twice.landmarks.txt"
awk '$1 > 1e-9 { exit 1 }' "$work/twice.moved.txt"

# A refusal or a bad file says why, and writes nothing.
fails_with() {
  status=0
  dist/restore_obj sample/skull.obj "$work/bad.txt" "$work/none" 2> "$work/error" || status=$?
  test "$status" -eq 1
  grep -q "$1" "$work/error"
  test ! -e "$work/none.obj"
}

fails_with "can't read"
grep -v '^pair' sample/landmarks.txt > "$work/bad.txt"
fails_with 'too few landmarks: 0 whole pairs and 5 midline points'
echo 'pair orbit observed 1 2 lost' > "$work/bad.txt"
fails_with 'bad.txt:1: expected three numbers'
