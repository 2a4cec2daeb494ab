#!/bin/sh
# Checks that the small caller reads the whole of each file, or else refuses it.
. test/site.inc

byte_order_mark='\0357\0273\0277'
refuses_mesh() { refuses "$1" bad.obj landmarks.txt out; }
refuses_landmarks() { refuses "$1" skull.obj bad.txt out; }

# These landmarks say that each point has slid along y by half of its x.
sheared_landmarks() {
  cat <<'END'
pair a observed -2 3 1 observed 2 5 1
pair b observed -2 3 -1 observed 2 5 -1
pair c observed -2 -5 1 observed 2 -3 1
pair d observed -2 -5 -1 observed 2 -3 -1
pair e observed -4 0 7 lost
midline center observed 0 0 0
END
}

# All that's not a position is kept, such as colors, normals and Windows line ends.
obj() { printf '%bv 4 %s 1 0.5 0.25 1\r\nvn 1 0 0\r\nvt 1 1\r\nv -6 %s 2\r\nf 2 1 2\r\n' "$@"; }
for start in '' '# v 1 2 3\r\n' "$byte_order_mark"; do
  new_site
  sheared_landmarks > small.txt
  obj "$start" 3 5 > small.obj
  run small.obj small.txt out
  obj "$start" 1 8 | cmp - out.obj
  printf '2\n3\n' | cmp - out.moved.txt
  grep -qx 'pair e observed -4 2 7 mirrored 4 2 7' out.landmarks.txt
done

# Indented comments and blank lines are passed over, and an estimate with no partner becomes lost.
new_site
printf '  # checked\n\n' > padded.txt
sed 's/^midline rhinion lost/midline rhinion mirrored 1 2 3/' landmarks.txt >> padded.txt
run skull.obj padded.txt out
has_results_of plain
grep -qx 'midline rhinion lost' out.landmarks.txt

# A comment can't follow a landmark on its line.
new_site
sed 's/^midline rhinion lost/& # eroded/' "$top/sample/landmarks.txt" > landmarks.txt
refuses '^restore_obj: landmarks.txt:15: expected the end of the line$' skull.obj landmarks.txt out

# A file that's missing is refused.
new_site
refuses "can't read missing.txt" skull.obj missing.txt out

# A bad line of landmarks is refused, with its number and what was expected.
while IFS='|' read -r lines complaint; do
  new_site
  printf '%b\n' "$lines" > bad.txt
  refuses_landmarks "$complaint"
done <<'END'
pair orbit observed 1 2 lost|bad.txt:1: expected three numbers
pair orbit lost lost lost|bad.txt:1: expected the end of the line
\nmidline nasion seen 1 2 3|bad.txt:2: expected observed, mirrored or lost
single nasion lost|bad.txt:1: expected pair or midline
END

# A number that's only partly one is refused. This is how Microsoft's C library printed a NaN.
new_site
echo 'v 1 2 -1.#IND' > bad.obj
refuses_mesh 'bad.obj:1: expected three numbers'

# Each coordinate of either file is read whole, in any usual spelling, or else refused.
for place in '%s 2 2' '2 %s 2' '2 2 %s'; do
  for word in 2,5 2.5.1 2-1 2.0D+02 2mm 0x2 2e 2.#QNAN nan inf 1e999; do
    new_site
    printf "v $place 1\n" "$word" > bad.obj
    refuses_mesh 'bad.obj:1: expected three numbers'
    printf "pair a observed $place lost\n" "$word" > bad.txt
    refuses_landmarks 'bad.txt:1: expected three numbers'
  done

  for word in 2 +2 2. 2.000 .2e1 20E-1; do
    new_site
    printf "v $place\n" "$word" > small.obj
    { sheared_landmarks && printf "pair f lost observed $place" "$word"; } > small.txt
    run small.obj small.txt out
    echo 'v 2 1 2' | cmp - out.obj
    grep -qx 'pair f mirrored -2 1 2 observed 2 1 2' out.landmarks.txt
  done
done

# A mesh in another format isn't passed off as restored.
new_site
printf 'ply\nformat ascii 1.0\nelement vertex 1\nend_header\n1 2 3\n' > bad.obj
refuses_mesh 'bad.obj has no vertices'

# A comment doesn't swallow the landmark after a bare carriage return.
new_site
sed 's/^pair condyle/# checked\rpair condyle/' landmarks.txt > bad.txt
refuses_landmarks 'bad.txt:2: expected LF or CR LF'

# In these encodings, the sample gives just what it does as it is.
windows() { sed 's/$/\r/'; }
marked() { printf '%b' "$byte_order_mark"; cat; }
unfinished() { printf '%s' "$(cat)"; }
for encode in windows marked unfinished; do
  new_site
  "$encode" < skull.obj > encoded.obj
  "$encode" < landmarks.txt > encoded.txt
  run encoded.obj encoded.txt out
  cmp "$work/plain.moved.txt" out.moved.txt
  cmp "$work/plain.landmarks.txt" out.landmarks.txt
done

# In these, either file is refused.
old_mac() { tr '\n' '\r'; }
mixed() { sed '1{N;s/\n/\r/;}'; }
wide() { iconv -f UTF-8 -t UTF-16LE; }
for encode in old_mac mixed wide; do
  case "$encode" in
    wide) mesh_error=' has no vertices' landmarks_error=':2: expected pair or midline' ;;
    *) mesh_error=':1: expected LF or CR LF' landmarks_error=$mesh_error ;;
  esac
  new_site
  "$encode" < skull.obj > bad.obj
  refuses_mesh "bad.obj$mesh_error"
  "$encode" < landmarks.txt > bad.txt
  refuses_landmarks "bad.txt$landmarks_error"
done
