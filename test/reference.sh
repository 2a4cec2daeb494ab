#!/bin/sh
# Checks how the small caller matches a reference to the fossil, and what it makes of it.
. test/site.inc

with_reference() { run skull.obj landmarks.txt out "$@"; }
refuses_reference() { refuses "$1" skull.obj landmarks.txt out "$2" compacted; }

# With the sample reference, it reports what README.md says it does, and keeps its faces and labels.
new_site
with_reference reference.txt compacted
cmp - "$work/report" <<'END'
Fitted 8 pairs and 5 midline points: shear 26.7 degrees, bend 16.2, volume 98%
Shared 7 pairs and 5 midline points: stretch 1.035 across, 1.387 along (0.048, -0.027, 0.998), 1.000 along (0.002, 1.000, 0.027), difference 2.4%
END
test "$(without_positions skull.obj)" = "$(without_positions out.obj)"
test "$(labels "$work/plain.landmarks.txt")" = "$(labels out.landmarks.txt)"

# The volume can be kept.
new_site
with_reference reference.txt volume-kept
grep -q 'stretch 0.918 across, 1.229 along (.*), 0.886 along' "$work/report"

# With its own restored landmarks as the reference, in reverse order, the sample is as it is without.
new_site
reversed < "$work/plain.landmarks.txt" > own.txt
with_reference own.txt compacted
grep -qx 'Shared 8 pairs and 5 midline points: stretch 1.000 across, 1.000 along (.*), 1.000 along (.*), difference 0.0%' \
  "$work/report"
grep '^v ' "$work/plain.obj" > expected.txt
grep '^v ' out.obj | paste expected.txt - | awk '
  NF != 8 || !(($6 - $2) ^ 2 + ($7 - $3) ^ 2 + ($8 - $4) ^ 2 < 1e-12) { exit 1 }'

# A name that the reference lacks is lost there, and one that only it has is ignored, even if it's swapped.
new_site
with_swapped tympanic reference.txt > padded.txt
echo 'pair canine lost lost' >> padded.txt
with_reference padded.txt compacted
has_results_of tall

# So a midline point that it lacks isn't shared.
new_site
grep -v nasion reference.txt > fewer.txt
with_reference fewer.txt compacted
grep -q '^Shared 7 pairs and 4 midline points' "$work/report"

# The reference can't repeat a name, whether or not the fossil has it.
for landmark in maxilla tympanic; do
  new_site
  sed "/^pair $landmark/p" reference.txt > repeated.txt
  refuses_reference "repeated.txt has more than one landmark named $landmark\$" repeated.txt
done

# The fossil may repeat one only if there's no reference.
new_site
sed 's/^midline palate/midline canine/' landmarks.txt > repeated.txt
refuses 'repeated.txt has more than one landmark named canine$' skull.obj repeated.txt out reference.txt compacted
run skull.obj repeated.txt out

# A refusal gives the fossil's positions, whatever the reference's order.
new_site
with_swapped maxilla reference.txt > swapped.txt
refuses_reference 'the reference is refused: landmark 6 seems to have its left and right swapped$' swapped.txt
sed 's/^pair glenoid .*/midline glenoid lost/' reference.txt > unlike.txt
refuses_reference 'landmark 3 is a pair in one skull and a midline point in the other$' unlike.txt

# A reference that's empty or missing is refused.
new_site
: > empty.txt
refuses_reference 'the reference is refused: too few landmarks' empty.txt
refuses_reference "can't read missing.txt" missing.txt

# Shared landmarks that are low in the reference are refused.
new_site
with_only 'condyle|zygomatic|temporal|maxilla|prosthion' reference.txt > low.txt
refuses_reference "share are refused: .* nearly coplanar: they're 8.4% as thick as they're long, and it takes 10.0%" \
  low.txt

# A reference needs a choice of size.
new_site
for sizing in '' compact 'compacted compacted'; do fails_with 2 with_reference reference.txt $sizing; done
