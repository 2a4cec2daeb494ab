#!/bin/sh
# Checks how the small caller averages the further markings that `--also` gives it.
. test/site.inc

averaged() { run skull.obj landmarks.txt out "$@"; }
nasion_at() { sed "s/^midline nasion .*/midline nasion observed $1/" landmarks.txt; }
second_marking() { nasion_at '0.6 -13.8 88.2'; }

# The sample has no inion.
inion() { echo 'midline inion observed 38 -400 120'; }

# A second marking is matched by name, and the mean is what's restored.
new_site
nasion_at '0.6 -16.8 84.2' > by_hand.txt
run skull.obj by_hand.txt "$work/by_hand" reference.txt compacted
echo 'Averaged 2 markings: scatter 5 at nasion' | cat - "$work/report" > expected.txt
second_marking | reversed > second.txt
averaged reference.txt compacted --also second.txt
cmp expected.txt "$work/report"
report_line 3 | grep -q 'difference 2.6%$'
has_results_of by_hand

# A marking that's repeated changes nothing.
new_site
averaged --also landmarks.txt --also landmarks.txt
test "$(report_line 1)" = 'Averaged 3 markings: scatter 0'
has_results_of plain

# A file that's given twice counts twice.
new_site
second_marking > second.txt
averaged --also second.txt --also second.txt
test "$(report_line 1)" = 'Averaged 3 markings: scatter 6.66667 at nasion'

# An empty file counts as a marking, though nothing in it is compared.
new_site
: > empty.txt
averaged --also empty.txt
test "$(report_line 1)" = 'Averaged 2 markings: scatter 0'
has_results_of plain

# A name that's misspelled isn't compared either, and makes a landmark of its own.
new_site
echo 'midline Nasion observed 0.6 -13.8 88.2' > misspelled.txt
averaged --also misspelled.txt
test "$(report_line 1)" = 'Averaged 2 markings: scatter 0'
report_line 2 | grep -q '^Fitted 8 pairs and 6 midline points'
tail -n 1 out.landmarks.txt | grep -q '^midline Nasion observed '

# An estimate isn't a marked place, so the orbit still isn't evidence.
new_site
echo 'pair orbit mirrored -180 -90 -10 lost' > estimate.txt
averaged --also estimate.txt
has_results_of plain

# A name that the first file lacks goes at the end.
new_site
inion > inion.txt
averaged --also inion.txt
test "$(report_line 1)" = 'Averaged 2 markings: scatter 0'
report_line 2 | grep -q '^Fitted 8 pairs and 6 midline points: shear 27.0 degrees'
tail -n 1 out.landmarks.txt | grep -q '^midline inion observed '

# Several go in the order they're met, and can be named for the scatter.
new_site
inion > inion.txt
printf 'pair tympanic lost lost\nmidline inion observed 38 -403 120\nmidline bregma lost\n' > third.txt
averaged --also inion.txt --also third.txt
test "$(report_line 1)" = 'Averaged 3 markings: scatter 1.5 at inion'
test "$(sed -n '16,$p' out.landmarks.txt | cut -d ' ' -f 2 | tr '\n' ' ')" = 'inion tympanic bregma '

# The reference's landmarks are matched to those names too.
new_site
inion > inion.txt
echo 'midline inion observed -32.6 0 13.1' >> reference.txt
averaged reference.txt volume-kept --also inion.txt
grep -q '^Shared 7 pairs and 6 midline points' "$work/report"

# A name can't be repeated, in the first marking or a later one.
new_site
inion > inion.txt
cat inion.txt inion.txt > twice.txt
for markings in 'twice.txt out --also landmarks.txt' 'landmarks.txt out --also twice.txt' \
  'landmarks.txt out --also inion.txt --also twice.txt'; do
  refuses 'twice.txt has more than one landmark named inion$' skull.obj $markings
  test ! -s "$work/report"
done

# A marking that has a fault is refused before any scatter is printed.
refuses_third() {
  refuses "$1" skull.obj landmarks.txt out --also inion.txt --also third.txt
  test ! -s "$work/report"
}

while IFS='|' read -r line complaint; do
  new_site
  inion > inion.txt
  echo "$line" > third.txt
  refuses_third "$complaint"
done <<'END'
midline canine lost|third.txt: canine is a pair in one marking and a midline point in another$
pair inion lost lost|third.txt: inion is a pair in one marking and a midline point in another$
midline nasion observed 0 2e18 0|landmark 11 of marking 2 has a coordinate that's too large
midline nasion observed 0 2|third.txt:1: expected three numbers
END

# So is one that's missing.
new_site
inion > inion.txt
refuses_third "can't read third.txt"

# The surviving right orbit, entered as the left, doesn't make a pair with itself.
new_site
echo 'pair orbit observed 182 52 63 lost' > mislabeled.txt
refuses '^restore_obj: landmark 5 ' skull.obj landmarks.txt out --also mislabeled.txt

# Nor do the halves of a pair that only the further markings have.
new_site
echo 'pair tympanic observed -90 -350 -90 lost' > left.txt
echo 'pair tympanic lost observed 120 -280 -50' > right.txt
refuses '^restore_obj: landmark 15 .* on both sides in none' skull.obj landmarks.txt out \
  --also left.txt --also right.txt
test ! -s "$work/report"

# The scatter is printed even if the restoration is then refused.
new_site
inion > inion.txt
echo 'midline inion observed 38 -400 116' > lower.txt
refuses 'too few landmarks' skull.obj inion.txt out --also lower.txt
echo 'Averaged 2 markings: scatter 2 at inion' | cmp - "$work/report"

# It's printed if the reference is refused, too.
new_site
inion > inion.txt
second_marking > second.txt
refuses 'the reference is refused' skull.obj landmarks.txt out inion.txt compacted --also second.txt
echo 'Averaged 2 markings: scatter 5 at nasion' | cmp - "$work/report"

# Each `--also` takes one file, and they come last.
new_site
for rest in '--also' '--also a b' '--also a --also' '--also a b compacted' 'b --also a' 'b compacted --also'; do
  fails_with 2 averaged $rest
done

# That file may have any name, even one that means something else among the arguments.
for file in compacted --also; do
  new_site
  second_marking > "./$file"
  averaged --also "$file"
  test "$(report_line 1)" = 'Averaged 2 markings: scatter 5 at nasion'
done
