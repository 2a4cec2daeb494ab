#!/bin/sh
# Checks what the small caller makes of the sample, and that it passes on the library's refusals.
. test/site.inc

# It reports what README.md says it does, and its results are the same to the last digit from one
# version to the next.
new_site
plain_run
test "$(cat "$work/report")" = 'Fitted 8 pairs and 5 midline points: shear 26.7 degrees, bend 16.2, volume 98%'
test "$(cat out.obj out.landmarks.txt out.moved.txt | cksum)" = '2974644381 18507'

# The mesh keeps its faces and its number of vertices, and some of them move a long way.
new_site
plain_run
test "$(without_positions skull.obj)" = "$(without_positions out.obj)"
test "$(grep -c '^v ' skull.obj)" -eq "$(wc -l < out.moved.txt)"
awk '$1 > 50 { far = 1 } END { exit !far }' out.moved.txt

# Each distance is the one between that vertex's old position and its new one.
new_site
plain_run
grep '^v ' skull.obj > before.txt
grep '^v ' out.obj | paste before.txt - out.moved.txt | awk '
  { error = sqrt(($6 - $2) ^ 2 + ($7 - $3) ^ 2 + ($8 - $4) ^ 2) - $9 }
  NF != 9 || !(error ^ 2 < 1e-18) { exit 1 }'

# The landmarks keep their order, names and labels, but for the orbit's new estimate.
new_site
plain_run
test "$(labels landmarks.txt | sed 's/orbit lost/orbit mirrored/')" = "$(labels out.landmarks.txt)"
grep -q '^pair orbit mirrored .* observed ' out.landmarks.txt
grep -q '^midline rhinion lost$' out.landmarks.txt

# The vertex that's the right condyle is written where that landmark went.
new_site
plain_run
condyle=$(sed -n 's/^pair condyle observed .* observed //p' out.landmarks.txt)
test "$(grep '^v ' out.obj | sed -n 5p)" = "v $condyle"

# Its output can be passed back in. The orbit still isn't evidence, and nothing moves.
new_site
plain_run
run out.obj out.landmarks.txt twice
grep -q '^Fitted 8 pairs and 5 midline points: shear 0.0 degrees' "$work/report"
grep -q '^pair orbit mirrored ' twice.landmarks.txt
awk '$1 > 1e-9 { exit 1 }' twice.moved.txt

# Without its three arguments, it prints its usage on the standard error.
new_site
for words in '' skull.obj 'skull.obj landmarks.txt'; do
  fails_with 2 run $words
  grep -q '^usage: restore_obj MESH.obj LANDMARKS.txt OUT ' "$work/error"
  test ! -s "$work/report"
done

# Midline points alone are too few.
new_site
grep -v '^pair' landmarks.txt > midline.txt
refuses 'too few landmarks: 0 whole pairs and 5 midline points' skull.obj midline.txt out

# Four of the sample's landmarks are too few, and five are enough.
new_site
with_only 'maxilla|canine|vertex|prosthion' landmarks.txt > four.txt
refuses 'too few landmarks: 2 whole pairs and 2 midline points' skull.obj four.txt out
with_only palate landmarks.txt | cat four.txt - > five.txt
run skull.obj five.txt out
grep -q '^Fitted 2 pairs and 3 midline points: shear 38.5 degrees' "$work/report"

# A pair that's swapped is named.
new_site
with_swapped maxilla landmarks.txt > swapped.txt
refuses '^restore_obj: landmark 6 seems to have its left and right swapped$' skull.obj swapped.txt out

# So is a surviving half that's entered on the wrong side.
new_site
sed -E 's/^(pair orbit) lost (.*)/\1 \2 lost/' landmarks.txt > mislabeled.txt
refuses 'landmark 5 would end up on the wrong side' skull.obj mislabeled.txt out

# With the right sides of two teeth exchanged, the sample folds, but not before vertex 135.
new_site
awk 'NR == FNR { right[$2] = $8 " " $9 " " $10; next }
  $2 == "premolar" { print $1, $2, $3, $4, $5, $6, $7, right["canine"]; next }
  $2 == "canine" { print $1, $2, $3, $4, $5, $6, $7, right["premolar"]; next }
  { print }' landmarks.txt landmarks.txt > mismatched.txt
refuses 'inside out at vertex 135: look for mismatched pairs' skull.obj mismatched.txt out
grep '^v ' skull.obj | head -n 136 > folded.obj
refuses 'inside out at vertex 135:' folded.obj mismatched.txt out
head -n 135 folded.obj > unfolded.obj
run unfolded.obj mismatched.txt out

# A vertex that's exactly on a landmark isn't taken for a fold.
new_site
plain_run
cp "$work/report" usual.txt
grep -oE 'observed( [-0-9.]+){3}' landmarks.txt | sed 's/observed/v/' | cat skull.obj - > with_pins.obj
run with_pins.obj landmarks.txt pinned
cmp usual.txt "$work/report"
test "$(wc -l < pinned.moved.txt)" -eq "$(($(wc -l < out.moved.txt) + 22))"
