#!/bin/sh
# Runs the small caller.
. test/build.inc
compile restore_obj

# The sample keeps its faces and its number of vertices, and its lost orbit is labeled.
"$work/restore_obj" sample/skull.obj sample/landmarks.txt "$work/once" > "$work/report"
test "$(sed 's/^v .*/v/' sample/skull.obj)" = "$(sed 's/^v .*/v/' "$work/once.obj")"
test "$(grep -c '^v ' sample/skull.obj)" -eq "$(wc -l < "$work/once.moved.txt")"
awk '$1 > 50 { far = 1 } END { exit !far }' "$work/once.moved.txt"
grep -q '^pair orbit mirrored .* observed ' "$work/once.landmarks.txt"
grep -q '^midline rhinion lost$' "$work/once.landmarks.txt"

# It reports what README.md says it does.
test "$(cat "$work/report")" = \
  'Fitted 8 pairs and 5 midline points: shear 26.7 degrees, bend 16.2, volume 98%'

# Its results are the same to the last digit from one version to the next.
test "$(cat "$work/once.obj" "$work/once.landmarks.txt" "$work/once.moved.txt" | cksum)" = '2974644381 18507'

# A vertex that's exactly on a landmark isn't taken for a fold.
grep -oE 'observed( [-0-9.]+){3}' sample/landmarks.txt | sed 's/observed/v/' |
  cat sample/skull.obj - > "$work/with_pins.obj"
"$work/restore_obj" "$work/with_pins.obj" sample/landmarks.txt "$work/pinned" | cmp - "$work/report"
test "$(wc -l < "$work/pinned.moved.txt")" -eq "$(($(wc -l < "$work/once.moved.txt") + 22))"

# Each distance is the one between that vertex's old position and its new one.
grep '^v ' sample/skull.obj > "$work/before"
grep '^v ' "$work/once.obj" > "$work/after"
paste "$work/before" "$work/after" "$work/once.moved.txt" | awk '
  { error = sqrt(($6 - $2) ^ 2 + ($7 - $3) ^ 2 + ($8 - $4) ^ 2) - $9 }
  NF != 9 || !(error ^ 2 < 1e-18) { exit 1 }'

# The landmarks keep their order, names and labels, but for the orbit's new estimate.
labels() { sed -E '/^#/d; s/ -?[0-9][^ ]*//g' "$1"; }
test "$(labels sample/landmarks.txt | sed 's/orbit lost/orbit mirrored/')" = \
  "$(labels "$work/once.landmarks.txt")"

# The vertex that's the right condyle is written where that landmark went.
condyle=$(sed -n 's/^pair condyle observed .* observed //p' "$work/once.landmarks.txt")
test "$(grep '^v ' "$work/once.obj" | sed -n 5p)" = "v $condyle"

# Its output can be passed back in. The orbit still isn't evidence, and nothing moves.
"$work/restore_obj" "$work/once.obj" "$work/once.landmarks.txt" "$work/twice" > "$work/report"
grep -q '^Fitted 8 pairs and 5 midline points: shear 0.0 degrees' "$work/report"
grep -q '^pair orbit mirrored ' "$work/twice.landmarks.txt"
awk '$1 > 1e-9 { exit 1 }' "$work/twice.moved.txt"

# All that's not a position is kept, such as colors, normals and Windows line ends. The landmarks
# say that each point has slid along y by half of its x.
cat > "$work/sheared.txt" <<'END'
pair a observed -2 3 1 observed 2 5 1
pair b observed -2 3 -1 observed 2 5 -1
pair c observed -2 -5 1 observed 2 -3 1
pair d observed -2 -5 -1 observed 2 -3 -1
pair e observed -4 0 7 lost
midline center observed 0 0 0
END
obj() { printf '%bv 4 %s 1 0.5 0.25 1\r\nvn 1 0 0\r\nvt 1 1\r\nv -6 %s 2\r\nf 2 1 2\r\n' "$@"; }
byte_order_mark='\0357\0273\0277'
for start in '' '# v 1 2 3\r\n' "$byte_order_mark"; do
  obj "$start" 3 5 > "$work/small.obj"
  "$work/restore_obj" "$work/small.obj" "$work/sheared.txt" "$work/exact" > "$work/report"
  obj "$start" 1 8 | cmp - "$work/exact.obj"
  printf '2\n3\n' | cmp - "$work/exact.moved.txt"
  grep -qx 'pair e observed -4 2 7 mirrored 4 2 7' "$work/exact.landmarks.txt"
done

# A refusal or a bad file says why, and writes nothing. The fourth argument is any reference.
refuses() {
  status=0
  "$work/restore_obj" "$1" "$2" "$work/none" ${4:+"$4" compacted} 2> "$work/error" || status=$?
  test "$status" -eq 1
  grep -q "$3" "$work/error"
  for written in "$work"/none*; do test ! -e "$written"; done
}

fails_with() { refuses sample/skull.obj "$work/bad.txt" "$1"; }
mesh_fails_with() { refuses "$work/bad.obj" sample/landmarks.txt "$1"; }

fails_with "can't read"
grep -v '^pair' sample/landmarks.txt > "$work/bad.txt"
fails_with 'too few landmarks: 0 whole pairs and 5 midline points'
echo 'pair orbit observed 1 2 lost' > "$work/bad.txt"
fails_with 'bad.txt:1: expected three numbers'
echo 'pair orbit lost lost lost' > "$work/bad.txt"
fails_with 'bad.txt:1: expected the end of the line'
printf '\nmidline nasion seen 1 2 3\n' > "$work/bad.txt"
fails_with 'bad.txt:2: expected observed, mirrored or lost'
echo 'single nasion lost' > "$work/bad.txt"
fails_with 'bad.txt:1: expected pair or midline'
sed -E 's/^(pair maxilla) (observed .*) (observed .*)/\1 \3 \2/' sample/landmarks.txt > "$work/bad.txt"
fails_with '^restore_obj: landmark 6 seems to have its left and right swapped$'
sed -E 's/^(pair orbit) lost (.*)/\1 \2 lost/' sample/landmarks.txt > "$work/bad.txt"
fails_with 'landmark 5 would end up on the wrong side'

# Limits, case 1: four of the sample's landmarks are too few, and five are enough.
grep -E '^[a-z]+ (maxilla|canine|vertex|prosthion) ' sample/landmarks.txt > "$work/bad.txt"
fails_with 'too few landmarks: 2 whole pairs and 2 midline points'
grep '^midline palate ' sample/landmarks.txt | cat "$work/bad.txt" - > "$work/five.txt"
"$work/restore_obj" sample/skull.obj "$work/five.txt" "$work/five" > "$work/report"
grep -q '^Fitted 2 pairs and 3 midline points: shear 38.5 degrees' "$work/report"

# With the right sides of two teeth exchanged, the sample folds, but not before vertex 135.
awk 'NR == FNR { right[$2] = $8 " " $9 " " $10; next }
  $2 == "premolar" { print $1, $2, $3, $4, $5, $6, $7, right["canine"]; next }
  $2 == "canine" { print $1, $2, $3, $4, $5, $6, $7, right["premolar"]; next }
  { print }' sample/landmarks.txt sample/landmarks.txt > "$work/bad.txt"
fails_with 'inside out at vertex 135: look for mismatched pairs'
head -n 136 "$work/before" > "$work/cut.obj"
refuses "$work/cut.obj" "$work/bad.txt" 'inside out at vertex 135:'
head -n 135 "$work/before" > "$work/cut.obj"
"$work/restore_obj" "$work/cut.obj" "$work/bad.txt" "$work/unfolded" > "$work/report"

# A number that's only partly one is refused. This is how Microsoft's C library printed a NaN.
echo 'v 1 2 -1.#IND' > "$work/bad.obj"
mesh_fails_with 'bad.obj:1: expected three numbers'

# Each coordinate of either file is read whole, in any usual spelling, or else refused.
for place in '%s 2 2' '2 %s 2' '2 2 %s'; do
  for word in 2,5 2.5.1 2-1 2.0D+02 2mm 0x2 2e 2.#QNAN nan inf 1e999; do
    printf "v $place 1\n" "$word" > "$work/bad.obj"
    mesh_fails_with 'bad.obj:1: expected three numbers'
    printf "pair a observed $place lost\n" "$word" > "$work/bad.txt"
    fails_with 'bad.txt:1: expected three numbers'
  done

  for word in 2 +2 2. 2.000 .2e1 20E-1; do
    printf "v $place\n" "$word" > "$work/small.obj"
    printf "pair f lost observed $place" "$word" | cat "$work/sheared.txt" - > "$work/small.txt"
    "$work/restore_obj" "$work/small.obj" "$work/small.txt" "$work/exact" > "$work/report"
    echo 'v 2 1 2' | cmp - "$work/exact.obj"
    grep -qx 'pair f mirrored -2 1 2 observed 2 1 2' "$work/exact.landmarks.txt"
  done
done

# A mesh in another format isn't passed off as restored.
printf 'ply\nformat ascii 1.0\nelement vertex 1\nend_header\n1 2 3\n' > "$work/bad.obj"
mesh_fails_with 'bad.obj has no vertices'

# Nor does a comment swallow the landmark after a bare carriage return.
sed 's/^pair condyle/# checked\rpair condyle/' sample/landmarks.txt > "$work/bad.txt"
fails_with 'bad.txt:2: expected LF or CR LF'

# However either file is encoded, it's refused, or else it gives just what the plain sample does.
windows() { sed 's/$/\r/'; }
marked() { printf '%b' "$byte_order_mark"; cat; }
unfinished() { printf '%s' "$(cat)"; }
for encode in windows marked unfinished; do
  "$encode" < sample/skull.obj > "$work/encoded.obj"
  "$encode" < sample/landmarks.txt > "$work/encoded.txt"
  "$work/restore_obj" "$work/encoded.obj" "$work/encoded.txt" "$work/same" > "$work/report"
  cmp "$work/once.moved.txt" "$work/same.moved.txt"
  cmp "$work/once.landmarks.txt" "$work/same.landmarks.txt"
done

old_mac() { tr '\n' '\r'; }
mixed() { sed '1{N;s/\n/\r/;}'; }
wide() { iconv -f UTF-8 -t UTF-16LE; }
for encode in old_mac mixed wide; do
  case "$encode" in
    wide) mesh_error=' has no vertices' landmarks_error=':2: expected pair or midline' ;;
    *) mesh_error=':1: expected LF or CR LF' landmarks_error=$mesh_error ;;
  esac
  "$encode" < sample/skull.obj > "$work/bad.obj"
  mesh_fails_with "bad.obj$mesh_error"
  "$encode" < sample/landmarks.txt > "$work/bad.txt"
  fails_with "bad.txt$landmarks_error"
done
