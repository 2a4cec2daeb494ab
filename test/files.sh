#!/bin/sh
# Checks what the small caller does to the files around it. It needs cc and c++.
set -eu
umask 022

top=$PWD
work=$(mktemp -d)
trap 'rm -r "$work"' EXIT

# This runs beside hosts.sh, so it has a build of its own.
stet build --lib c unsquash.stet -o "$work/c"
cc -O2 -c "$work/c/unsquash_rt.c" -o "$work/c/unsquash_rt.o"
c++ -std=c++20 -O2 -iquote "$work/c" hosts/cpp/restore_obj.cpp \
  "$work/c/unsquash_rt.o" "$work/c/libunsquash.a" -pthread -o "$work/restore_obj"

suffixes='obj landmarks.txt moved.txt'
run() { "$work/restore_obj" "$@" > "$work/report"; }
plain_run() { run skull.obj landmarks.txt out; }

# Each test works in a new copy of the sample.
new_site() {
  cd "$work"
  rm -rf site
  cp -R "$top/sample" site
  cd site
}

new_site
run skull.obj landmarks.txt "$work/plain"

has_results_of() {
  for suffix in $suffixes; do cmp -s "$work/$1.$suffix" "out.$suffix" || return 1; done
}

# Each file's identity, mode, owner and contents, and where each link points.
state() {
  ls -liAn | awk 'NR > 1 { $3 = ""; print }'
  for name in *; do if test -f "$name"; then cksum "$name"; fi; done
}

mode_of() { ls -ldn "$1" | cut -c 2-10; }

# The command exits with 1, says that it can't write this file, and changes nothing.
cannot_write() {
  named=$1 before=$(state) status=0
  shift
  "$@" 2> "$work/error" || status=$?
  test "$status" -eq 1
  grep -qF "can't write $named" "$work/error"
  test "$(state)" = "$before"
}

# Limits, case 5: a scan isn't restored in place, and nor are its landmarks.
new_site
ln -s skull.obj link.obj
cp landmarks.txt out.landmarks.txt
cannot_write skull.obj run skull.obj landmarks.txt skull
cannot_write ./skull.obj run skull.obj landmarks.txt ./skull
cannot_write skull.obj run link.obj landmarks.txt skull
cannot_write out.landmarks.txt run skull.obj out.landmarks.txt out

# Limits, case 5: an earlier result is replaced, and stays private.
new_site
echo earlier > out.obj
chmod 600 out.obj
plain_run
has_results_of plain
test "$(mode_of out.obj)" = rw-------
