# What the small caller's scripts share: the caller, and a copy of the sample to run it in.
. test/build.inc
umask 022
compile restore_obj

suffixes='obj landmarks.txt moved.txt'
run() { "$work/restore_obj" "$@" > "$work/report"; }
plain_run() { run skull.obj landmarks.txt out; }

# Each check begins with this, and works in its own copy of the sample.
new_site() {
  cd "$work"
  rm -rf site
  cp -R "$top/sample" site
  cd site
}

# The sample's usual results, without and with its reference. Checks only read them.
new_site
run skull.obj landmarks.txt "$work/plain"
run skull.obj landmarks.txt "$work/tall" reference.txt compacted

has_results_of() {
  for suffix in $suffixes; do cmp -s "$work/$1.$suffix" "out.$suffix" || return 1; done
}

# Each file's identity, mode, owner and contents, and where each link points.
state() {
  ls -liAn | awk 'NR > 1 { $3 = ""; print }'
  for name in *; do if test -f "$name"; then cksum "$name"; fi; done
}

# The state of every file but the results.
others() { state | grep -vE ' out\.(obj|landmarks\.txt|moved\.txt)( -> .*)?$'; }

# The command exits with this status, and changes no file. What it says is left in $work/error.
fails_with() {
  expected=$1 before=$(state) status=0
  shift
  "$@" 2> "$work/error" || status=$?
  test "$status" -eq "$expected"
  test "$(state)" = "$before"
}

# A run with the rest of the arguments is refused, in words that match the first.
refuses() {
  message=$1
  shift
  fails_with 1 run "$@"
  grep -q "$message" "$work/error"
}

report_line() { sed -n "$1p" "$work/report"; }
reversed() { awk '{ lines[NR] = $0 } END { for (i = NR; i > 0; i--) print lines[i] }'; }

# A mesh without its positions, and landmarks without their coordinates or comments.
without_positions() { sed 's/^v .*/v/' "$1"; }
labels() { sed -E '/^#/d; s/ -?[0-9][^ ]*//g' "$1"; }

# A file of landmarks with one pair's sides swapped, and with only the names that match a pattern.
with_swapped() { sed -E "s/^(pair $1) (observed .*) (observed .*)/\1 \3 \2/" "$2"; }
with_only() { grep -E "^[a-z]+ ($1) " "$2"; }

with_bystanders() {
  ln -s skull.obj out.obj.partial
  echo 'my notes' > out.landmarks.txt.partial
  ln -s reference.txt out.moved.txt.partial
}

# Of a plain run and a tall one, which ended with these statuses, one that succeeded has all three.
has_a_winner() {
  test "$1" -le 1 && test "$2" -le 1 &&
    { { test "$1" -eq 0 && has_results_of "$3plain"; } || { test "$2" -eq 0 && has_results_of "$3tall"; }; }
}
