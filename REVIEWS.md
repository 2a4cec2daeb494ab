# Reviews

## 2027-01-09, at 9c9638a
I tried a release build, from C++ and through the small caller.

These came out right: 100,000 skulls each that were only sheared, flattened at a slant with their own reference, or had a swapped pair; 50,000 averages with ties, estimates and shuffled markings, against a sum in long doubles; a million markings; a scatter of the least double; eight threads at once, a fork, and a caller's own rounding mode and traps. I also tried few and low landmarks, mismatched pairs, and files that were cut short, empty, linked, piped or written twice at once. I didn't try the 20,000 pairs that NOTES.md warns of.

### Bugs, worst first
**1. With few landmarks, a bent skull is crushed, and reported as keeping its volume.**

Take the tests' meter-long whale (`whale_bone`), bent by 70 mm and sheared by 16 degrees: `x -= 70 * (y / 500)^2`, and then `y -= 0.2 * x` and `z += 0.2 * x`. These landmarks are on it, and reach its full height:

    pair a observed -123 -20 18 observed 121 -69 67
    pair b observed -88 429 -41 observed -6 412 -24
    midline c observed -57 -439 124
    midline d observed -65 493 -45

- Right answer: about the living shape, with pair `a` about 244 mm wide, or else a refusal as too few. README.md said that such a skull comes within 15 mm, with no proviso about the number of landmarks, and that the plane is within 30 degrees even with low ones.
- What it did: it exits with 0, and prints `shear 69.7 degrees, bend 1.26, volume 100%`. Pair `a` ends up 88 mm wide, with one side nearly above the other. By the tests' `shape_error`, the fossil was 23 mm from its living shape, and the restoration is 175 mm from it. The two signs that README.md says to look for, a large bend and a low volume, both look perfect.
- It isn't rare. Of 20,000 such skulls within README.md's limits, with 2 pairs and 2 midline points, 8,105 were accepted with an error over 15 mm, and 5,616 came out worse than the fossil. With 3 pairs and 2 midline points, those were 912 and 698. With 4 and 4, none was over 15 mm.
- The sample shows it too. With only `maxilla`, `canine`, `vertex` and `prosthion`, it prints `shear 58.4 degrees, bend 4.36, volume 92%`, and ends further from the full restoration (49 mm) than the fossil was (39 mm).

**2. Two runs with the same OUT mix their files, and the one that fails still changes them.**

With `big.obj` as the sample's `v` lines, each repeated 2,000 times:

    dist/restore_obj big.obj sample/landmarks.txt out &
    dist/restore_obj big.obj sample/landmarks.txt out sample/reference.txt compacted

- Right answer: all three files come from one run, and a run that fails changes nothing, as NOTES.md says of a failed write. Nothing was killed.
- What it did: in 7 of 10 tries, one run exited with 0 and the other with 1 (`cannot rename`). out.obj was then the failed run's mesh, beside the other run's landmarks and distances.
- It can spoil a scan. I restored a copy of the sample in place, `compacted` and `volume-kept` at once, 1,000 times. About 200 left a mixed set. Twice both runs exited with 1 and the scan had been replaced all the same, once with its old landmarks beside it.

**3. Restoring a private scan in place lets everyone read it.**

With a copy of the sample and a umask of 022: `chmod 600 skull.obj`, and then `restore_obj skull.obj landmarks.txt skull`.

- Right answer: skull.obj still has mode 600, since only its positions were to change.
- What it did: it exits with 0, and skull.obj has mode 644.

### For the owner to decide
Each of these follows the ticket or a gap that the documents name, and could hurt a user.

- **A surviving half that's put on the wrong side in one marking becomes a whole pair, with a scatter of 0.** Give the sample `--also` a file with `pair orbit observed 182 52 63 lost`, which is its right orbit, 4 mm off and entered as the left. It prints `scatter 0`, and fits 9 pairs with `bend 49.8, volume 82%`. The orbits end up 3 mm apart where they should be 355, and vertices are up to 163 mm out. With 3 mm of error, 74 of 200 such markings were accepted, though restoring one alone is refused as on the wrong side. Should a pair count as whole, unremarked, if no marking has both sides?
- **A scatter of 0 may mean that nothing was compared.** An empty file counts as a marking, and `Nasion` beside `nasion`, 10 mm away, counts as a second landmark. Both print `Averaged 2 markings: scatter 0`. Should it say how many points were marked more than once?
- **Running the same command twice can warp a scan twice.** `restore_obj skull.obj landmarks.txt skull` replaces the scan and leaves landmarks.txt as it was, so a second run prints the same report and moves the bone by up to 99 mm more. `--also` allows this too, unless a marking is named skull.landmarks.txt, and then no marking fits the scan any more. So does running again after a kill between the renames. Should it ever write over the scan?
- **Mismatched pairs can fold the bone between vertices.** Of the 28 ways to exchange the right sides of two of the sample's whole pairs, 6 are accepted, with vertices up to 153 mm out. Five of those fold the surface: they're refused once points on the sample's own faces are added as vertices. All six report a bend over 33 and a volume under 85%. Should such figures be refused?
- **Low landmarks can make the shape worse.** With 6 pairs and 4 midline points that reach under 40% of the height, 659 of 9,775 accepted skulls came out worse than the fossil. Is 2% thick enough?
- **A file that's cut short at a digit or a line's end is taken as whole.** The sample's landmarks without their last 4 bytes put prosthion at a height of 1, and not 12.5.

README.md's times didn't hold here, on four cores, which may be the machine: 1,500 pairs took 6 s, and 10 million vertices with 100 pairs took 1.8 to 2.6 s.
