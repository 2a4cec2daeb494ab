# Notes

## Open questions
None about the rules below. The questions in REVIEWS.md that they don't settle are still the owner's to decide.

## Rules that must always hold
1. If the library refuses, my mesh, my distances and my landmarks are exactly as I passed them.
2. Too few landmarks are refused, and so are ones that are nearly coplanar, either as I gave them or once they're restored. The same goes for a reference, and for the landmarks that it shares with the fossil.
3. A landmark that was estimated by mirroring is always labeled so, even after I pass it back in.
4. An estimated landmark never affects the fit, whether it's the fossil's or the reference's, and it never counts toward a mean or a scatter.
5. Every vertex keeps its place in my list, so my triangles still fit, and the distance beside it is how far it moved.
6. After a restoration my pairs are mirror images and my midline points are on the plane. A skull that was already symmetric doesn't move, unless I give a reference whose proportions differ from its own.
7. The library never writes a NaN or an infinity into my mesh.
8. An accepted restoration is inside out at none of my vertices.
9. An accepted restoration has no estimate on the wrong side of the plane by more than 1% of the landmarks' radius.
10. A reference lends only its proportions, and is never changed. The result differs from the one without it by one uniform stretch that keeps the plane, whatever the reference's place, direction or unit. The rules above hold for that final result.
11. Averaging never changes my markings, and their order changes the mean only by rounding.
12. A point that's marked at the same place every time stays exactly there.
13. A pair is whole in a mean only if some marking observed both its sides.
14. The small caller never changes a file that it reads, or any but its three results. It changes none if it's refused or can't write.

## Other rules
- The evidence is the pairs with both sides observed, and the observed midline points. The landmarks' radius is the root mean square distance of those points from their center, as they were given.
- Landmarks are too few if there are under two whole pairs, or under five whole pairs and observed midline points in all, in the fossil, the reference or what they share. There's no cap, and a call can't be canceled. 20,000 pairs would need about 13 GB, and where memory is overcommitted the system may kill the viewer before an allocation fails.
- Landmarks are nearly coplanar if the evidence's spread in its thinnest direction is under 2% of that in its longest, before or after restoration. Shared landmarks need 2% in the symmetric fossil, and 10% in the symmetric reference. Landmarks are also refused if restoring them would take away more than half of the skull's volume.
- The shear that's undone is the simple one that leaves the plane of symmetry where it is and keeps the volume. Without a reference, a skull that was only flattened from above stays flattened.
- The more asymmetry there is that no shear explains, the nearer to square with the pairs the plane is kept. So the shear of a low skull that's also bent or twisted is understated, and the spline does the rest.
- The surviving half of a pair isn't evidence, and is carried along by the warp like a vertex. It's refused if it would end up across the plane by more than 1% of the landmarks' radius, and otherwise it's mirrored wherever it lies.
- A fold is refused if the warp multiplies the volume right at a vertex by zero or less. The warp comes to a point at each landmark, so for a vertex that's exactly on one, the figure is the mean over all directions from it.
- Two points of evidence coincide if they're within a millionth of the landmarks' radius, or within 1e-18.
- A pair is refused as swapped unless its right side is further right than its left, by that same margin. Which pair is named goes by a vote, across the plane that they'd have if they all ran the same way. A pair that's within that margin of having no width has no vote, and counts as running against the majority. If the vote finds no fault, the pair that's named is the first that runs backward across the plane of the landmarks as they were given.
- A fit is refused as `imprecise` unless it leaves each pair within a ten-thousandth of the landmarks' radius of being mirror images, and each midline point within that of the plane. So is one whose numbers are large enough to risk an overflow.
- If several refusals apply, the first of these is given: lists of different sizes, a bad vertex, a bad landmark, too few, coincident, nearly coplanar, swapped, imprecise, too little volume, flat once restored, the wrong side, a fold.
- With a reference, each skull is first made symmetric as if it were alone. The stretch is the least squares map from the fossil's shared points to the reference's, without its shift, turning and mirroring, and it's applied about the center of all the fossil's evidence. The plane, shear, bend, volume ratio and counts that are reported leave it out.
- Each of the stretch's two directions in the plane is given with its largest coordinate positive. If their factors are equal, they're any two that are perpendicular.
- With a reference, all that's refused without one comes first, even a fold. Then come, in order: lists that don't match, a reference that would be refused alone, shared landmarks that are too few or nearly coplanar in either symmetric skull, a difference over 15%, a least factor under 30% of the greatest, and a stretched result that's imprecise, flat or on the wrong side. That last goes by the radius of the fossil's landmarks as they were given.
- Lists of different lengths are refused as that, even if they also have a pair against a midline point. Either refusal names the first position at which the kinds differ or one list has ended.
- A reference has no mesh, so it's never refused for a fold. If the shared landmarks are nearly coplanar in both skulls, the figure and the limit that are given are the fossil's.
- A pair's miss is that of one of its sides. Misses within a millionth of the largest are tied with it, so that rounding doesn't decide which landmark is named.
- A marking is refused for what's wrong at its first faulty position: that it or the first marking has ended, or else that their kinds differ, or else a coordinate. So one that lacks a landmark in the middle may be refused for a kind. Only observed coordinates are checked.
- Landmarks whose scatter is within a millionth of the greatest are tied, as misses are.
- A refusal counts vertices, landmarks and markings from 0, even in the small caller, and rounds its percentages down, except for a difference, which it rounds up.
- The small caller drafts its results in a new folder named OUT.obj.partial- and six more characters, and removes it when it's done. A signal such as Ctrl-C waits until then. `kill -9` can leave that folder, which no later run uses or removes, and between the renames it can leave some results new and some old, or on a disk without hard links, one only in that folder. If a disk fails so that the earlier results can't be put back, the message says that they're in there. Nothing is synced against a power cut.
- Runs that save to one folder take turns, by an `flock` on the folder, so the last to save has all three results. A run waits for anything else that holds that lock, and is refused if it can't read or lock the folder. A network disk may not keep runs on different machines apart.
- A result that's a link, or has other hard links, is replaced by a new file with the same permissions, and the other file is left alone.
- An earlier result keeps its mode, its group and, on Linux, its access list, or else the run is refused. Only root keeps another's ownership, and the group may change if the mode gives it just what it gives everyone. A result that's read-only is refused.
- The small caller refuses a mesh with no vertices, a line of either file that ends in a bare carriage return, and a coordinate that isn't followed by white space or the end of its line.
- The small caller matches names exactly, and drops those that only the reference has before the reference is checked or made symmetric. It refuses a repeated name, even one that it would drop, as it does a bad line: before any of the restoration's refusals.
- With `--also`, the small caller checks every marking's lines and names before their coordinates, and prints the scatter before it reads the reference. LANDMARKS.txt is marking 0, and positions in refusals are the mean's. A file that's given twice counts twice.
