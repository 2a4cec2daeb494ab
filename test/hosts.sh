#!/bin/sh
# Builds the library for C++, and runs the C++ tests. It needs cc and c++.
set -eu

stet build --lib c unsquash.stet -o dist/c
cc -O2 -c dist/c/unsquash_rt.c -o dist/c/unsquash_rt.o

compile() {
  c++ -std=c++20 -O2 -Wall -Wextra -Werror -iquote dist/c "hosts/cpp/$1.cpp" \
    dist/c/unsquash_rt.o dist/c/libunsquash.a -pthread -o "dist/$1"
}

compile tests
dist/tests
