# Reviews

## 2027-01-09, at 9c9638a
I tried a release build, from C++ and through the small caller.

These came out right: 100,000 skulls each that were only sheared, flattened at a slant with their own reference, or had a swapped pair; 50,000 averages with ties, estimates and shuffled markings, against a sum in long doubles; a million markings; a scatter of the least double; eight threads at once, a fork, and a caller's own rounding mode and traps. I also tried few and low landmarks, mismatched pairs, and files that were cut short, empty, linked, piped or written twice at once. I didn't try the 20,000 pairs that NOTES.md warns of.

### Bugs, worst first
**1. With few landmarks, a bent skull is crushed, and reported as keeping its volume.**

Take the tests' meter-long whale (`whale_bone`), bent by 70 mm and sheared by 16 degrees: `x -= 70 * (y / 500)^2`, and then `y -= 0.2 * x` and `z += 0.2 * x`. These landmarks are on it, and reach its full height:

    pair a observed -123 -20 18 observed 121 -69 67
    pair b observed -88 429 -41 observed -6 412 -24
    midline c observed -57 -439 124
    midline d observed -65 493 -45

- Right answer: about the living shape, with pair `a` about 244 mm wide, or else a refusal as too few. README.md said that such a skull comes within 15 mm, with no proviso about the number of landmarks, and that the plane is within 30 degrees even with low ones.
- What it did: it exits with 0, and prints `shear 69.7 degrees, bend 1.26, volume 100%`. Pair `a` ends up 88 mm wide, with one side nearly above the other. By the tests' `shape_error`, the fossil was 23 mm from its living shape, and the restoration is 175 mm from it. The two signs that README.md says to look for, a large bend and a low volume, both look perfect.
- It isn't rare. Of 20,000 such skulls within README.md's limits, with 2 pairs and 2 midline points, 8,105 were accepted with an error over 15 mm, and 5,616 came out worse than the fossil. With 3 pairs and 2 midline points, those were 912 and 698. With 4 and 4, none was over 15 mm.
- The sample shows it too. With only `maxilla`, `canine`, `vertex` and `prosthion`, it prints `shear 58.4 degrees, bend 4.36, volume 92%`, and ends further from the full restoration (49 mm) than the fossil was (39 mm).

**2. Two runs with the same OUT mix their files, and the one that fails still changes them.**

With `big.obj` as the sample's `v` lines, each repeated 2,000 times:

    dist/restore_obj big.obj sample/landmarks.txt out &
    dist/restore_obj big.obj sample/landmarks.txt out sample/reference.txt compacted

- Right answer: all three files come from one run, and a run that fails changes nothing, as NOTES.md says of a failed write. Nothing was killed.
- What it did: in 7 of 10 tries, one run exited with 0 and the other with 1 (`cannot rename`). out.obj was then the failed run's mesh, beside the other run's landmarks and distances.
- It can spoil a scan. I restored a copy of the sample in place, `compacted` and `volume-kept` at once, 1,000 times. About 200 left a mixed set. Twice both runs exited with 1 and the scan had been replaced all the same, once with its old landmarks beside it.

**3. Restoring a private scan in place lets everyone read it.**

With a copy of the sample and a umask of 022: `chmod 600 skull.obj`, and then `restore_obj skull.obj landmarks.txt skull`.

- Right answer: skull.obj still has mode 600, since only its positions were to change.
- What it did: it exits with 0, and skull.obj has mode 644.

### For the owner to decide
Each of these follows the ticket or a gap that the documents name, and could hurt a user.

- **A surviving half that's put on the wrong side in one marking becomes a whole pair, with a scatter of 0.** Give the sample `--also` a file with `pair orbit observed 182 52 63 lost`, which is its right orbit, 4 mm off and entered as the left. It prints `scatter 0`, and fits 9 pairs with `bend 49.8, volume 82%`. The orbits end up 3 mm apart where they should be 355, and vertices are up to 163 mm out. With 3 mm of error, 74 of 200 such markings were accepted, though restoring one alone is refused as on the wrong side. Should a pair count as whole, unremarked, if no marking has both sides?
- **A scatter of 0 may mean that nothing was compared.** An empty file counts as a marking, and `Nasion` beside `nasion`, 10 mm away, counts as a second landmark. Both print `Averaged 2 markings: scatter 0`. Should it say how many points were marked more than once?
- **Running the same command twice can warp a scan twice.** `restore_obj skull.obj landmarks.txt skull` replaces the scan and leaves landmarks.txt as it was, so a second run prints the same report and moves the bone by up to 99 mm more. `--also` allows this too, unless a marking is named skull.landmarks.txt, and then no marking fits the scan any more. So does running again after a kill between the renames. Should it ever write over the scan?
- **Mismatched pairs can fold the bone between vertices.** Of the 28 ways to exchange the right sides of two of the sample's whole pairs, 6 are accepted, with vertices up to 153 mm out. Five of those fold the surface: they're refused once points on the sample's own faces are added as vertices. All six report a bend over 33 and a volume under 85%. Should such figures be refused?
- **Low landmarks can make the shape worse.** With 6 pairs and 4 midline points that reach under 40% of the height, 659 of 9,775 accepted skulls came out worse than the fossil. Is 2% thick enough?
- **A file that's cut short at a digit or a line's end is taken as whole.** The sample's landmarks without their last 4 bytes put prosthion at a height of 1, and not 12.5.

README.md's times didn't hold here, on four cores, which may be the machine: 1,500 pairs took 6 s, and 10 million vertices with 100 pairs took 1.8 to 2.6 s.

## 2027-01-09, a second review, at 323a07b
I tried a release build, from C++ and through the small caller, where the review above didn't look. The code is the same, so its bugs still stand, and its first is worse than either of these.

These came out right: 260,000 skulls with up to half of their pairs swapped, which were all refused; the landmarks in any order, handedness or unit; a mesh restored in pieces; empty and adjacent spans; 1 to 4 threads, with the same answer; busy cores, a storm of signals, a 128 KB stack, a call during exit, a plugin opened 200 times, and memory really running out; 10,000 calls and refusals with no leak; odd OBJ lines; 5 million vertices through the small caller (11 s and 1 GB); and 5,000 `--also` files. 1,500 pairs took 1.3 s this time, which is near README.md's figure.

### Bugs, worst first
**1. A link with a `.partial` name makes the small caller write over another file, even in a run that fails.**

In a copy of sample/, with a file notes.txt:

    ln -s notes.txt out.obj.partial
    restore_obj skull.obj landmarks.txt out

- Right answer: notes.txt is left alone, since no argument names it. The run writes its own three files, or else it refuses.
- What it did: it exits with 0. notes.txt now holds the mesh, and out.obj is a link to it.
- With the link pointing at skull.obj, and `mkdir out.moved.txt` to make the run fail, it exits with 1 (`can't write out.moved.txt`). The scan has been replaced by the restored mesh all the same, and the link is gone. NOTES.md says that a failed write changes nothing.
- Such a link is unlikely by accident, but anyone who can write to a shared folder can leave one. With no link, a failed run also deletes an ordinary file that was already named out.obj.partial, even if that's the mesh that it was given.

**2. README.md's 15 mm and 30 degrees don't hold at the ends of the ranges that it gives.**

This is a small miss, and may only call for other figures. Take the tests' whale and `Burial`, with `twist_degrees` -20, `snout_shift` -80 and `slide` (0, 0.3, 0.3), which is a shear of 23 degrees. The mesh is the 30 points of the test "a twisted, bent and sheared skull gets its shape back". These landmarks are drawn as that test's are, at 40% of the height, and rounded to a millimeter:

    pair a observed -263 -530 -121 observed 120 -415 119
    pair b observed -161 -212 -78 observed 147 -119 49
    pair c observed -125 -70 -26 observed 124 4 55
    pair d observed -111 51 -36 observed 105 116 16
    pair e observed -91 261 -6 observed 41 301 6
    pair f observed -101 416 -24 observed -30 437 -26
    midline g observed -81 -474 27
    midline h observed -7 -202 -44
    midline i observed -4 149 26
    midline j observed -78 457 -36

- Right answer: a `shape_error` under 15 mm, since the skull is within every limit that README.md gives.
- What it did: it's accepted with `bend 36.3, volume 61%`, and an error of 18.1 mm. Of 200,000 skulls with 6 pairs and every range at an end, 3,534 were over 15 mm. Of 200,000 drawn evenly from the ranges, none was.

With the same burial, these lower landmarks are accepted with a plane that's 35 degrees from x = 0, where README.md says 30. Of 117,583 such skulls that were accepted, 815 were over 30.

    pair a observed -270 -560 -136 observed 115 -445 113
    pair b observed -92 -284 -62 observed 57 -240 10
    pair c observed -155 -189 -54 observed 140 -100 64
    pair d observed -47 26 -28 observed 45 53 -3
    pair e observed -51 272 0 observed 2 288 5
    pair f observed -62 320 -22 observed -16 334 -19
    midline g observed -73 -472 4
    midline h observed -10 -203 -24
    midline i observed -6 148 12
    midline j observed -76 457 -29

### For the owner to decide
Each of these follows a ticket, or isn't ruled out by the documents, and could hurt a user.

- **A reference that shares few or low landmarks can give a wild stretch, with a small difference.** Cut the sample reference down to `nasion`, `premolar`, `maxilla` and `nuchal_crest`, and choose `compacted`. The difference improves from 2.4% to 1.0%, but the skull comes out 1,170 mm long where the whole reference gives 959. By `shape_error` it's 96 mm from that result, and with no reference it's 16. More landmarks don't help if they're low. I took uncrushed whales, with 6 pairs and 4 midline points that reach 20% of the height and are marked with 3 mm of error, and relatives whose landmarks are up to 15 mm off along each axis. Of 4,979 that were accepted, 2,955 were stretched by over 1.25, and one by 2.58. At the full height, none was over 1.25. Should the shared landmarks have to be thicker, or the report say how well they fix the stretch?
- **Landmarks that aren't in the mesh's coordinates are accepted.** Negate every x and y in the sample's landmarks, as happens between the RAS and LPS axes of CT software. The report is word for word that of the right run, and vertices are up to 136 mm out. With the landmarks in meters, it prints `bend 0.0162`, and they're up to 28 mm out. Should landmarks that are far from the mesh be refused, or that distance reported?
- **Bone beyond the landmarks isn't straightened, and the report looks better for it.** Give the sample only the 5 pairs and 2 midline points that are behind the orbit. It prints `bend 2.73, volume 100%`, and vertices are up to 50 mm from the full restoration. With 8 pairs and 4 midline points on the whale's last 300 mm, 1,532 of 5,000 came out worse than the fossil. README.md warns only of few or low landmarks. Should it warn of this too?
- **Restoring in place erases the comments in the landmarks.** With the sample's as skull.landmarks.txt, `restore_obj skull.obj skull.landmarks.txt skull` loses "The left orbit is eroded…", though the mesh keeps its comments. Should a researcher's notes be kept?
- **Dense landmarks that are all rightly matched can be refused as a fold.** With 300 pairs, 3 mm of error and 20,000 vertices, 39 of 100 whales were, and the message says to look for mismatched pairs. With 100 pairs, or 1 mm of error, none was. Should it also suggest thinning or averaging the landmarks?
