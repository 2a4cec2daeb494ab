#!/bin/sh
# Checks what the small caller does to the files around it.
. test/site.inc

mode_of() { ls -ldn "$1" | cut -c 2-10; }

# The command exits with 1, says that it can't write this file, and changes nothing.
cannot_write() {
  named=$1
  shift
  fails_with 1 "$@"
  grep -qF "can't write $named" "$work/error"
}

# A scan isn't restored in place, and nor are its landmarks.
new_site
ln -s skull.obj link.obj
cp landmarks.txt out.landmarks.txt
cannot_write skull.obj run skull.obj landmarks.txt skull
cannot_write ./skull.obj run skull.obj landmarks.txt ./skull
cannot_write skull.obj run link.obj landmarks.txt skull
cannot_write out.landmarks.txt run skull.obj out.landmarks.txt out

# That's refused after the usual report.
new_site
plain_run
cp "$work/report" usual.txt
refuses "^restore_obj: can't write skull.obj, which is the mesh$" skull.obj landmarks.txt skull
cmp usual.txt "$work/report"

# The refusal says which input it is.
new_site
cp landmarks.txt x.landmarks.txt
cp landmarks.txt second.txt
refuses 'which is the landmarks$' skull.obj x.landmarks.txt x
refuses 'which is a marking$' skull.obj x.landmarks.txt x --also second.txt
refuses 'which is a marking$' skull.obj second.txt x --also x.landmarks.txt
cp reference.txt x.landmarks.txt
refuses 'which is the reference$' skull.obj landmarks.txt x x.landmarks.txt compacted

# Of several such inputs, it names the first among the arguments.
new_site
cp landmarks.txt out.obj
cp reference.txt out.moved.txt
refuses 'out.moved.txt, which is the reference$' skull.obj landmarks.txt out out.moved.txt compacted --also out.obj

# A refusal of the landmarks comes first, and says nothing of writing.
new_site
with_only 'maxilla|canine|vertex|prosthion' landmarks.txt > four.txt
refuses '^restore_obj: too few landmarks' skull.obj four.txt skull
test "$(grep -c write "$work/error")" -eq 0

# An earlier result is replaced, and stays private.
new_site
echo earlier > out.obj
chmod 600 out.obj
plain_run
has_results_of plain
test "$(mode_of out.obj)" = rw-------

# No file that's read is written over, whichever result it is and however the two names are related.
same_name() { mv "$1" "$2" && given=$2; }
other_path() { mv "$1" "$2" && ln -s . here && given=$PWD/here/../site/$2; }
given_by_link() { mv "$1" "$2" && ln -s "$2" "$1"; }
result_is_link() { ln -s "$1" "$2"; }
hard_link() { ln "$1" "$2"; }

for input in skull.obj landmarks.txt reference.txt second.txt third.txt; do
  for result in $suffixes; do
    for relate in same_name other_path given_by_link result_is_link hard_link; do
      new_site
      cp landmarks.txt second.txt
      cp landmarks.txt third.txt
      given=$input
      "$relate" "$input" "out.$result"
      set --
      for word in skull.obj landmarks.txt out reference.txt compacted --also second.txt --also third.txt; do
        if test "$word" = "$input"; then set -- "$@" "$given"; else set -- "$@" "$word"; fi
      done
      cannot_write "out.$result" run "$@"
      case "$input" in skull.obj | landmarks.txt) cannot_write "out.$result" run "$1" "$2" out ;; esac
    done
  done
done

# Nor is one that's read as the standard input, or from a named pipe.
new_site
cp skull.obj out.obj
cannot_write out.obj run /dev/stdin landmarks.txt out < out.obj
rm out.obj
mkfifo out.obj
timeout 60 cp skull.obj out.obj &
status=0
timeout 60 "$work/restore_obj" out.obj landmarks.txt out > "$work/report" 2> "$work/error" || status=$?
wait
test "$status" -eq 1
test -p out.obj

# Each earlier result keeps its mode, owner and group, whatever the umask. A new one follows the umask.
access_to() { ls -ldn "$1" | awk '{ print $1, $3, $4 }'; }
for result in $suffixes; do
  for mode in 600 640 664 666 755; do
    for mask in 000:rw-rw-rw- 022:rw-r--r-- 177:rw-------; do
      new_site
      echo earlier > "out.$result"
      chmod "$mode" "out.$result"
      if test "$(id -u)" -eq 0; then chown 1234:5678 "out.$result"; fi
      before=$(access_to "out.$result")
      (umask "${mask%:*}" && plain_run)
      has_results_of plain
      test "$(access_to "out.$result")" = "$before"
      for other in $suffixes; do test "$other" = "$result" || test "$(mode_of "out.$other")" = "${mask#*:}"; done
    done
  done
done

# On Linux it keeps its access list too, and doesn't gain the folder's. This one lets in user 1234,
# and keeps out the group that the mode seems to let in.
share() {
  python3 -c 'import os, struct, sys
entries = [(1, 6, -1), (2, 6, 1234), (4, 0, -1), (16, 6, -1), (32, 0, -1)]
acl = struct.pack("<I", 2) + b"".join(struct.pack("<HHi", *entry) for entry in entries)
os.setxattr(sys.argv[1], "system.posix_acl_" + sys.argv[2], acl)' "$@"
}

access_lists() {
  python3 -c 'import os, sys
for path in sys.argv[1:]: print([os.getxattr(path, name) for name in os.listxattr(path) if "acl" in name])' "$@"
}

new_site
echo earlier | tee out.obj > out.moved.txt
if share out.obj access; then
  before=$(access_lists out.obj out.moved.txt)
  plain_run
  test "$(access_lists out.obj out.moved.txt)" = "$before"
  share . default
  plain_run
  test "$(access_lists out.obj out.moved.txt)" = "$before"
else
  echo 'Access lists are not tested here.'
fi

# A reference that is named like a draft isn't written over either.
new_site
cp reference.txt out.obj.partial
run skull.obj landmarks.txt out ./out.obj.partial compacted
has_results_of tall
cmp reference.txt out.obj.partial

# Earlier results are replaced, and nothing else is left behind.
with_earlier() { for suffix in $suffixes; do echo "earlier $suffix" > "out.$suffix"; done; }
new_site
with_earlier
before=$(ls -A)
plain_run
has_results_of plain
test "$(ls -A)" = "$before"

# Whichever write fails, it says so, and every file is left as it was.
with_room_for() (
  trap '' XFSZ
  ulimit -f "$1"
  plain_run
)

# First the mesh is the file that doesn't fit, and then the landmarks are.
new_site
with_earlier
cannot_write out.obj with_room_for 4
echo 'v 1 2 3' > skull.obj
cannot_write out.landmarks.txt with_room_for 1

new_site
with_earlier
rm out.moved.txt
mkdir out.moved.txt
cannot_write out.moved.txt plain_run
cannot_write no/folder run skull.obj landmarks.txt no/folder

# The report is the only warning of a bad fit, so it can't be lost either.
unreported() { "$work/restore_obj" skull.obj landmarks.txt out >&-; }
new_site
with_earlier
cannot_write 'the report' unreported

# Files that are named like drafts are left alone, whether or not the run succeeds.
new_site
with_bystanders
before=$(others)
plain_run
has_results_of plain
test "$(others)" = "$before"

new_site
with_bystanders
mkdir out.moved.txt
cannot_write out.moved.txt plain_run

# Two runs at once don't mix their results.
new_site
awk '$1 == "v" { for (i = 0; i < 2000; i++) print }' skull.obj > "$work/big.obj"
run "$work/big.obj" landmarks.txt "$work/big_plain"
run "$work/big.obj" landmarks.txt "$work/big_tall" reference.txt compacted
before=$(others)
for try in $(seq 20); do
  plain=0 tall=0
  run "$work/big.obj" landmarks.txt out &
  run "$work/big.obj" landmarks.txt out reference.txt compacted || tall=$?
  wait $! || plain=$?
  has_a_winner "$plain" "$tall" big_
  rm out.obj out.landmarks.txt out.moved.txt
  test "$(others)" = "$before"
done

# A result that's a link or has a second name is replaced, and the other file is left alone.
new_site
ln -s reference.txt out.obj
ln -s nowhere out.landmarks.txt
ln reference.txt out.moved.txt
before=$(others)
plain_run
has_results_of plain
test "$(others)" = "$before"
