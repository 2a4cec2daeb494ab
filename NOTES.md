# Notes

## Open questions
SPEC.md leaves these open. Each says what the library does until the owner decides otherwise.

- **How few landmarks are too few?** Fewer than two pairs with both sides observed, or fewer than four such pairs and observed midline points in all. One pair fixes the shear and three landmarks fix the plane, so this is the least that leaves the fit something to be checked against.
- **How flat is "nearly coplanar"?** The landmarks' spread in their thinnest direction is under 2% of their spread in their longest. Flat landmarks can pass that test because the rock twisted them, so they're also refused if untwisting them would take away more than half of the skull's volume. Neither number has been tried on real scans. Landmarks that only come out under 2% once they're restored are accepted, and are refused if they're passed back in. On made-up skulls, 30% of those ended further from the living shape than the fossil was, against 5% of the others. The alternative is to refuse them too, which is about 3% of what was accepted.
- **Is a lean in the plane a shear or a bend?** Low landmarks can't tell. The more asymmetry there is that no shear explains, the nearer to square with the pairs the plane is kept. So the shear of a low skull that's also bent or twisted is understated, and the spline does the rest.
- **Should a fold be refused?** It isn't. With the left sides of two pairs exchanged, 80% to 97% of made-up skulls were accepted, and three quarters of those folded through themselves, often with a volume ratio over 90%. The alternative is to test the warp at each vertex before writing any, which would take a second pass over the mesh.
- **How many landmarks are too many?** There's no limit, and a call can't be canceled. 20,000 pairs would need about 13 GB, and where memory is overcommitted the system may kill the viewer before an allocation fails.
- **How symmetric is symmetric enough?** Rounding keeps rule 6 from being exact. A fit is refused as `imprecise` unless it leaves each pair within a ten-thousandth of the landmarks' radius of being mirror images, and each midline point within that of the plane. In tests, that only happens to a skull that's billions of times its own size from the origin.
- **Which shear is undone?** Many maps make a skull symmetric, since symmetry says nothing about squashing that's the same on both sides. The library picks the simple shear that leaves the plane of symmetry where it is and keeps the volume. A skull that was only flattened from above stays flattened.
- **Is the surviving half of a pair evidence?** No. Alone it says nothing about symmetry, so it's carried along by the warp like a vertex. It's mirrored wherever it lies, so a left side that's on the right gets its right side estimated on the left. The alternative is to refuse it as swapped, which could also refuse a good point that's close to the midline.

## Rules that must always hold
1. If the library refuses, my mesh, my distances and my landmarks are exactly as I passed them.
2. Too few landmarks, or nearly coplanar ones, are refused.
3. A landmark that was estimated by mirroring is always labeled so, even after I pass it back in.
4. An estimated landmark never affects the fit.
5. Every vertex keeps its place in my list, so my triangles still fit, and the distance beside it is how far it moved.
6. After a restoration my pairs are mirror images and my midline points are on the plane. A skull that was already symmetric doesn't move.
7. The library never writes a NaN or an infinity into my mesh.

## Other rules
- Two points of evidence coincide if they're within a millionth of the landmarks' radius (their root mean square distance from their center), or within 1e-18.
- A pair is refused as swapped unless its right side is further right than its left, by that same margin. Which pair is named goes by a vote, across the plane that they'd have if they all ran the same way. A pair that's within that margin of having no width has no vote, and counts as running against the majority. If the vote finds no fault, the pair that's named is the first that runs backward across the plane of the landmarks as they were given.
- A fit is also refused as `imprecise` if its numbers are large enough to risk an overflow.
- A refusal counts vertices and landmarks from 0, even in the small caller, and rounds its percentages down.
- The small caller writes each file beside its place with `.partial` after its name, and renames them once all three are written, so a failed write changes nothing. A kill between the renames can leave some new and some old, and nothing is synced against a power cut.
- The small caller refuses a mesh with no vertices, a line of either file that ends in a bare carriage return, and a coordinate that isn't followed by white space or the end of its line.
