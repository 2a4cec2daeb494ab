#!/bin/sh
# Makes things go wrong while the small caller saves. It needs LD_PRELOAD.
. test/site.inc

c++ -std=c++20 -Wall -Wextra -Werror -shared -fPIC "$top/hosts/cpp/mishaps.cpp" -ldl -o "$work/mishaps.so"

# Each mishap is tried at each step of saving, with and without earlier results and hard links.
troubled_run() {
  MISHAP=$mishap STEP=$step REACHED=$work/reached HARD_LINKS=$hard_links LD_PRELOAD=$work/mishaps.so \
    "$work/restore_obj" skull.obj landmarks.txt out > "$work/troubled" 2> "$work/error" || status=$?
  return "$status"
}

is_all_or_nothing() {
  if has_results_of plain; then test "$(others)" = "$others_before"; else test "$(state)" = "$before"; fi
}

# A run that can't write changes nothing, and one that gets by changes only its results.
after_fail() {
  if troubled_run; then
    has_results_of plain
  else
    test "$status" -eq 1
    test "$(state)" = "$before"
  fi
  is_all_or_nothing
}

# If it can't even put the earlier results back, they aren't lost, and it says where they are.
after_keep_failing() {
  if troubled_run || test "$(state)" = "$before"; then return; fi
  test "$status" -eq 1
  kept=$(sed -n 's/.* is in //p' "$work/error")
  for suffix in $earlier; do cat "out.$suffix" "$kept"/* 2> "$work/missing" | grep -qx "earlier $suffix"; done
}

after_interrupt() {
  troubled_run || test "$status" -gt 128
  is_all_or_nothing
}

# A kill may leave drafts behind, but it changes no other file, and doesn't block the next run.
after_kill() {
  troubled_run || test "$status" -gt 128
  test "$(others | grep -Fx "$others_before")" = "$others_before"
  others_before=$(others)
  plain_run
  is_all_or_nothing
  has_results_of plain
}

# Other runs start while it's stalled. One for another OUT has no reason to be refused.
after_stall() {
  rm -f "$work/ended"
  { troubled_run || true; echo "$status" > "$work/ended"; } &
  until test -e "$work/reached" || test -e "$work/ended"; do sleep 0.01; done
  run skull.obj landmarks.txt beside &
  beside=$! tall=0
  run skull.obj landmarks.txt out reference.txt compacted || tall=$?
  wait "$beside"
  wait
  has_a_winner "$(cat "$work/ended")" "$tall" ''
  for suffix in $suffixes; do cmp "$work/plain.$suffix" "beside.$suffix"; rm "beside.$suffix"; done
  test "$(others)" = "$others_before"
}

for mishap in fail keep_failing interrupt kill stall; do
  for setting in yes: "yes:$suffixes" "no:obj moved.txt"; do
    hard_links=${setting%:*} earlier=${setting#*:} step=0
    while test "$step" -eq 0 || rmdir "$work/reached" 2> "$work/missing"; do
      new_site
      with_bystanders
      for suffix in $earlier; do (umask 077 && echo "earlier $suffix" > "out.$suffix"); done
      step=$((step + 1)) status=0 before=$(state) others_before=$(others)
      "after_$mishap"
    done

    # There are at least three writes and three renames, so the mishaps did happen.
    test "$step" -gt 6
  done
done
