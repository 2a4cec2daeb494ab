# Builds the library for C++ in a temporary folder, $work. It needs cc and c++.
set -eu

top=$PWD
work=$(mktemp -d)
trap 'rm -r "$work"' EXIT

# The scripts run side by side, so each has a build of its own.
stet build --lib c unsquash.stet -o "$work/c"
cc -O2 -c "$work/c/unsquash_rt.c" -o "$work/c/unsquash_rt.o"

# Builds hosts/cpp/NAME.cpp as $work/NAME.
compile() {
  c++ -std=c++20 -O2 -Wall -Wextra -Werror -iquote "$work/c" "$top/hosts/cpp/$1.cpp" \
    "$work/c/unsquash_rt.o" "$work/c/libunsquash.a" -pthread -o "$work/$1"
}
