# Notes

## Rules that must always hold
The claims in unsquash.stet cite these by number.

1. If the library refuses, my mesh, my distances and my landmarks are exactly as I passed them.
2. Too few landmarks are refused, and so are ones that are nearly coplanar, either as I gave them or once they're restored. The same goes for a reference, and for the landmarks that it shares with the fossil.
3. A landmark that was estimated by mirroring is always labeled so, even after I pass it back in.
4. Neither an estimate nor its surviving partner affects the fit, whether it's the fossil's or the reference's. An estimate never counts toward a mean or a scatter.
5. Every vertex keeps its place in my list, so my triangles still fit, and the distance beside it is how far it moved.
6. After a restoration my pairs are mirror images and my midline points are on the plane, to within a ten-thousandth of the landmarks' radius. A skull that was already symmetric doesn't move, unless I give a reference whose proportions differ from its own.
7. The library never writes a NaN or an infinity into my mesh.
8. An accepted restoration is inside out at none of my vertices: the warp multiplies the volume right at each by more than zero. For a vertex that's exactly on a landmark, that figure is the mean over all directions.
9. The surviving half of a pair is carried along like a vertex, and mirrored wherever it lies. It's refused if it would end up across the plane by more than 1% of the landmarks' radius.
10. A reference lends only its proportions, and is never changed. The result differs from the one without it by one uniform stretch that keeps the plane, whatever the reference's place, direction, handedness or unit. The rules above hold for that final result.
11. Averaging never changes my markings, and their order changes the mean only by rounding.
12. A point that's marked at the same place every time stays exactly there.
13. A pair is whole in a mean only if some marking observed both its sides. A left from one marking and a right from another may be the same surviving half, so they're refused.
14. The small caller never changes a file that it reads, under any name, or any file but its three results. It changes none if it's refused or can't write.

## Other rules

### Restoring
- The landmarks' radius is the root mean square distance of the evidence from its center, as it was given. Its thickness is its spread in its thinnest direction, as a share of that in its longest.
- The shear that's undone is the simple one that leaves the plane where it is and keeps the volume. The more asymmetry no shear explains, the nearer to square with the pairs the plane is kept, so a low skull that's also bent or twisted has its shear understated.
- If several refusals apply, the first of these is given: lists of different sizes, a vertex and then an observed landmark with a coordinate that's NaN or beyond 1e18, too few, coincident, nearly coplanar, swapped, imprecise, under half of the volume left, flat once restored, the wrong side, a fold.
- Two points of evidence coincide if they're within a millionth of the radius, or within 1e-18. A pair is swapped unless its right side is further right than its left by that same margin.
- Which pair is named as swapped goes by a vote, with one for each pair, across the plane that they'd have if they all ran the same way. It's the first that runs against the majority, or in a tie the first of each group. A pair with no width, to within the margin, has no vote and runs against the majority. If the vote finds no fault, it's the first that runs backward across the plane of the landmarks as they were given. Swapped pairs that are about as wide as the others together may be refused for too little volume instead.
- A fit is `imprecise` if it misses rule 6's tolerance, or its numbers are large enough to risk an overflow.
- A refusal counts vertices, landmarks and markings from 0, even in the small caller. It rounds its percentages down, except for a difference, which it rounds up.
- The C++ header throws `std::logic_error` for lists that overlap, or an invalid kind or `Sizing`, and `std::bad_alloc` if memory runs out. Either way nothing changes.
- Memory doesn't grow with the mesh, but with the square of the landmarks. They have no cap, and a call can't be canceled. 20,000 pairs would need about 13 GB, and the system may kill the viewer before an allocation fails.

### With a reference
- Each skull is first made symmetric as if it were alone. The stretch is the least squares map from the fossil's shared points to the reference's, without its shift, turning and mirroring, and it's applied about the center of all the fossil's evidence. `fit` leaves it out, and the distances include it.
- Each of the stretch's two directions in the plane is given with its largest coordinate positive. If their factors are equal, they're any two that are perpendicular.
- The difference is a root mean square miss, over the radius of the reference's shared points. A pair's miss is that of one of its sides. Misses within a millionth of the largest are tied, and the first of them is named as the worst.
- Refusals come in this order, with these subjects: all that's refused without a reference (`fossil`); lists that differ in length, or else in a kind (`both`); a reference that would be refused alone, though never for a fold (`reference`); shared landmarks that are too few, or too thin in the fossil, or else in the reference (`shared`); a difference over 15%, or a least factor under 30% of the greatest (`both`); and a result that's imprecise, flat or on the wrong side, by the radius of the fossil's landmarks as they were given (`stretched`).
- Lists that don't match are refused at the first position where their kinds differ or one has ended.

### Averaging
- Each side of a pair is averaged on its own, and a point that no marking observed is `lost`. The worst landmark is the first whose scatter is within a millionth of the greatest, and there's none if that's 0.
- It takes at least one marking. The first that has a fault is refused, with the subject `markings`, for what's wrong at its first faulty position: that it or the first marking has ended, or else that their kinds differ, or else an observed coordinate. Rule 13's refusal comes after all of those, and names the first such pair.

### The small caller
- It refuses a mesh with no vertices, a line of any file that ends in a bare carriage return, and a coordinate that isn't followed by white space or the end of its line. For arguments that don't fit, it prints its usage and exits with 2.
- It matches names exactly, in any order. With a reference or `--also`, it refuses a name that's repeated in a file, as it does a bad line: before any of the restoration's refusals.
- A name that the reference lacks is lost there, and one that only the reference has is dropped before the reference is checked. Positions in refusals are the fossil's.
- With `--also`, LANDMARKS.txt is marking 0, and a file that's given twice counts twice. Names that it lacks go at the end, in the order they're met, and positions in refusals are the mean's. A name can't be a pair in one marking and a midline point in another. Every marking's lines and names are checked before their coordinates, and the scatter is printed before the reference is read, even if the run is then refused.
- It prints its report before it saves. A refusal to write over an input says which input it is.
- An earlier result keeps its mode, its group and, on Linux, its access list, or else the run is refused, as it is if that result is read-only. Only root keeps another's ownership, and the group may change if the mode gives it just what it gives everyone. A result that's a link, or has other hard links, is replaced by a new file, and the other file is left alone.
- Saving needs POSIX. Runs that save to one folder take turns, by an `flock` on it, so the last has all three results. A run waits for anything else that holds that lock, and is refused if it can't read or lock the folder. A network disk may not keep two machines apart.
- Results are drafted in a new folder named OUT.obj.partial- and six more characters, which is then removed. A signal such as Ctrl-C waits until then. `kill -9` can leave that folder, which no later run uses or removes. Between the renames it can leave some results new and some old, or on a disk without hard links, one only in that folder. If earlier results can't be put back after a failure, the message says that they're in there. Nothing is synced against a power cut.
