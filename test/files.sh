#!/bin/sh
# Checks what the small caller does to the files around it. It needs cc, c++ and LD_PRELOAD.
set -eu
umask 022

top=$PWD
work=$(mktemp -d)
trap 'rm -r "$work"' EXIT

# This runs beside hosts.sh, so it has a build of its own.
stet build --lib c unsquash.stet -o "$work/c"
cc -O2 -c "$work/c/unsquash_rt.c" -o "$work/c/unsquash_rt.o"
c++ -std=c++20 -O2 -Wall -Wextra -Werror -iquote "$work/c" hosts/cpp/restore_obj.cpp \
  "$work/c/unsquash_rt.o" "$work/c/libunsquash.a" -pthread -o "$work/restore_obj"
c++ -std=c++20 -Wall -Wextra -Werror -shared -fPIC hosts/cpp/mishaps.cpp -ldl -o "$work/mishaps.so"

suffixes='obj landmarks.txt moved.txt'
run() { "$work/restore_obj" "$@" > "$work/report"; }
plain_run() { run skull.obj landmarks.txt out; }

# Each test works in a new copy of the sample.
new_site() {
  cd "$work"
  rm -rf site
  cp -R "$top/sample" site
  cd site
}

new_site
run skull.obj landmarks.txt "$work/plain"
run skull.obj landmarks.txt "$work/tall" reference.txt compacted

has_results_of() {
  for suffix in $suffixes; do cmp -s "$work/$1.$suffix" "out.$suffix" || return 1; done
}

# Each file's identity, mode, owner and contents, and where each link points.
state() {
  ls -liAn | awk 'NR > 1 { $3 = ""; print }'
  for name in *; do if test -f "$name"; then cksum "$name"; fi; done
}

mode_of() { ls -ldn "$1" | cut -c 2-10; }

# The command exits with 1, says that it can't write this file, and changes nothing.
cannot_write() {
  named=$1 before=$(state) status=0
  shift
  "$@" 2> "$work/error" || status=$?
  test "$status" -eq 1
  grep -qF "can't write $named" "$work/error"
  test "$(state)" = "$before"
}

# Limits, case 5: a scan isn't restored in place, and nor are its landmarks.
new_site
ln -s skull.obj link.obj
cp landmarks.txt out.landmarks.txt
cannot_write skull.obj run skull.obj landmarks.txt skull
cannot_write ./skull.obj run skull.obj landmarks.txt ./skull
cannot_write skull.obj run link.obj landmarks.txt skull
cannot_write out.landmarks.txt run skull.obj out.landmarks.txt out

# Limits, case 5: an earlier result is replaced, and stays private.
new_site
echo earlier > out.obj
chmod 600 out.obj
plain_run
has_results_of plain
test "$(mode_of out.obj)" = rw-------

# No file that's read is written over, whichever result it is and however the two names are related.
same_name() { mv "$1" "$2" && given=$2; }
other_path() { mv "$1" "$2" && ln -s . here && given=$PWD/here/../site/$2; }
given_by_link() { mv "$1" "$2" && ln -s "$2" "$1"; }
result_is_link() { ln -s "$1" "$2"; }
hard_link() { ln "$1" "$2"; }

for input in skull.obj landmarks.txt reference.txt second.txt third.txt; do
  for result in $suffixes; do
    for relate in same_name other_path given_by_link result_is_link hard_link; do
      new_site
      cp landmarks.txt second.txt
      cp landmarks.txt third.txt
      given=$input
      "$relate" "$input" "out.$result"
      set --
      for word in skull.obj landmarks.txt out reference.txt compacted --also second.txt --also third.txt; do
        if test "$word" = "$input"; then set -- "$@" "$given"; else set -- "$@" "$word"; fi
      done
      cannot_write "out.$result" run "$@"
      case "$input" in skull.obj | landmarks.txt) cannot_write "out.$result" run "$1" "$2" out ;; esac
    done
  done
done

# Nor is one that's read as the standard input, or from a named pipe.
new_site
cp skull.obj out.obj
cannot_write out.obj run /dev/stdin landmarks.txt out < out.obj
rm out.obj
mkfifo out.obj
timeout 60 cp skull.obj out.obj &
status=0
timeout 60 "$work/restore_obj" out.obj landmarks.txt out > "$work/report" 2> "$work/error" || status=$?
wait
test "$status" -eq 1
test -p out.obj

# Each earlier result keeps its mode, owner and group, whatever the umask. A new one follows the umask.
access_to() { ls -ldn "$1" | awk '{ print $1, $3, $4 }'; }
for result in $suffixes; do
  for mode in 600 640 664 666 755; do
    for mask in 000:rw-rw-rw- 022:rw-r--r-- 177:rw-------; do
      new_site
      echo earlier > "out.$result"
      chmod "$mode" "out.$result"
      if test "$(id -u)" -eq 0; then chown 1234:5678 "out.$result"; fi
      before=$(access_to "out.$result")
      (umask "${mask%:*}" && plain_run)
      has_results_of plain
      test "$(access_to "out.$result")" = "$before"
      for other in $suffixes; do test "$other" = "$result" || test "$(mode_of "out.$other")" = "${mask#*:}"; done
    done
  done
done

# On Linux it keeps its access list too, and doesn't gain the folder's. This one lets in user 1234,
# and keeps out the group that the mode seems to let in.
share() {
  python3 -c 'import os, struct, sys
entries = [(1, 6, -1), (2, 6, 1234), (4, 0, -1), (16, 6, -1), (32, 0, -1)]
acl = struct.pack("<I", 2) + b"".join(struct.pack("<HHi", *entry) for entry in entries)
os.setxattr(sys.argv[1], "system.posix_acl_" + sys.argv[2], acl)' "$@"
}

access_lists() {
  python3 -c 'import os, sys
for path in sys.argv[1:]: print([os.getxattr(path, name) for name in os.listxattr(path) if "acl" in name])' "$@"
}

new_site
echo earlier | tee out.obj > out.moved.txt
if share out.obj access; then
  before=$(access_lists out.obj out.moved.txt)
  plain_run
  test "$(access_lists out.obj out.moved.txt)" = "$before"
  share . default
  plain_run
  test "$(access_lists out.obj out.moved.txt)" = "$before"
else
  echo 'Access lists are not tested here.'
fi

# A reference that is named like a draft isn't written over either.
new_site
cp reference.txt out.obj.partial
run skull.obj landmarks.txt out ./out.obj.partial compacted
has_results_of tall
cmp reference.txt out.obj.partial

# Earlier results are replaced, and nothing else is left behind.
with_earlier() { for suffix in $suffixes; do echo "earlier $suffix" > "out.$suffix"; done; }
new_site
with_earlier
before=$(ls -A)
plain_run
has_results_of plain
test "$(ls -A)" = "$before"

# Whichever write fails, it says so, and every file is left as it was.
with_room_for() (
  trap '' XFSZ
  ulimit -f "$1"
  plain_run
)

# First the mesh is the file that doesn't fit, and then the landmarks are.
new_site
with_earlier
cannot_write out.obj with_room_for 4
echo 'v 1 2 3' > skull.obj
cannot_write out.landmarks.txt with_room_for 1

new_site
with_earlier
rm out.moved.txt
mkdir out.moved.txt
cannot_write out.moved.txt plain_run
cannot_write no/folder run skull.obj landmarks.txt no/folder

# The report is the only warning of a bad fit, so it can't be lost either.
unreported() { "$work/restore_obj" skull.obj landmarks.txt out >&-; }
new_site
with_earlier
cannot_write 'the report' unreported

# Limits, case 6: files that are named like drafts are left alone, whether or not the run succeeds.
others() { state | grep -vE ' out\.(obj|landmarks\.txt|moved\.txt)( -> .*)?$'; }
with_bystanders() {
  ln -s skull.obj out.obj.partial
  echo 'my notes' > out.landmarks.txt.partial
  ln -s reference.txt out.moved.txt.partial
}

new_site
with_bystanders
before=$(others)
plain_run
has_results_of plain
test "$(others)" = "$before"

new_site
with_bystanders
mkdir out.moved.txt
cannot_write out.moved.txt plain_run

# Of a plain run and a tall one, which ended with these statuses, one that succeeded has all three.
has_a_winner() {
  test "$1" -le 1 && test "$2" -le 1 &&
    { { test "$1" -eq 0 && has_results_of "$3plain"; } || { test "$2" -eq 0 && has_results_of "$3tall"; }; }
}

# Limits, case 7: two runs at once don't mix their results.
new_site
awk '$1 == "v" { for (i = 0; i < 2000; i++) print }' skull.obj > "$work/big.obj"
run "$work/big.obj" landmarks.txt "$work/big_plain"
run "$work/big.obj" landmarks.txt "$work/big_tall" reference.txt compacted
before=$(others)
for try in $(seq 20); do
  plain=0 tall=0
  run "$work/big.obj" landmarks.txt out &
  run "$work/big.obj" landmarks.txt out reference.txt compacted || tall=$?
  wait $! || plain=$?
  has_a_winner "$plain" "$tall" big_
  rm out.obj out.landmarks.txt out.moved.txt
  test "$(others)" = "$before"
done

# A result that's a link or has a second name is replaced, and the other file is left alone.
new_site
ln -s reference.txt out.obj
ln -s nowhere out.landmarks.txt
ln reference.txt out.moved.txt
before=$(others)
plain_run
has_results_of plain
test "$(others)" = "$before"

# Each mishap is now tried at each step of saving, with and without earlier results and hard links.
troubled_run() {
  MISHAP=$mishap STEP=$step REACHED=$work/reached HARD_LINKS=$hard_links LD_PRELOAD=$work/mishaps.so \
    "$work/restore_obj" skull.obj landmarks.txt out > "$work/troubled" 2> "$work/error" || status=$?
  return "$status"
}

is_all_or_nothing() {
  if has_results_of plain; then test "$(others)" = "$others_before"; else test "$(state)" = "$before"; fi
}

# A run that can't write changes nothing, and one that gets by changes only its results.
after_fail() {
  if troubled_run; then
    has_results_of plain
  else
    test "$status" -eq 1
    test "$(state)" = "$before"
  fi
  is_all_or_nothing
}

# If it can't even put the earlier results back, they aren't lost, and it says where they are.
after_keep_failing() {
  if troubled_run || test "$(state)" = "$before"; then return; fi
  test "$status" -eq 1
  kept=$(sed -n 's/.* is in //p' "$work/error")
  for suffix in $earlier; do cat "out.$suffix" "$kept"/* 2> "$work/missing" | grep -qx "earlier $suffix"; done
}

after_interrupt() {
  troubled_run || test "$status" -gt 128
  is_all_or_nothing
}

# A kill may leave drafts behind, but it changes no other file, and doesn't block the next run.
after_kill() {
  troubled_run || test "$status" -gt 128
  test "$(others | grep -Fx "$others_before")" = "$others_before"
  others_before=$(others)
  plain_run
  is_all_or_nothing
  has_results_of plain
}

# Other runs start while it's stalled. One for another OUT has no reason to be refused.
after_stall() {
  rm -f "$work/ended"
  { troubled_run || true; echo "$status" > "$work/ended"; } &
  until test -e "$work/reached" || test -e "$work/ended"; do sleep 0.01; done
  run skull.obj landmarks.txt beside &
  beside=$! tall=0
  run skull.obj landmarks.txt out reference.txt compacted || tall=$?
  wait "$beside"
  wait
  has_a_winner "$(cat "$work/ended")" "$tall" ''
  for suffix in $suffixes; do cmp "$work/plain.$suffix" "beside.$suffix"; rm "beside.$suffix"; done
  test "$(others)" = "$others_before"
}

for mishap in fail keep_failing interrupt kill stall; do
  for setting in yes: "yes:$suffixes" "no:obj moved.txt"; do
    hard_links=${setting%:*} earlier=${setting#*:} step=0
    while test "$step" -eq 0 || rmdir "$work/reached" 2> "$work/missing"; do
      new_site
      with_bystanders
      for suffix in $earlier; do (umask 077 && echo "earlier $suffix" > "out.$suffix"); done
      step=$((step + 1)) status=0 before=$(state) others_before=$(others)
      "after_$mishap"
    done

    # There are at least three writes and three renames, so the mishaps did happen.
    test "$step" -gt 6
  done
done
