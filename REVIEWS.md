# Reviews

## 2027-01-08, at 3d8cf0f
### What I tried
- About 5,600 random scans against a model in Python: both interleaves, jagged skews, ties,
  `--strip`, spots, and 1 to 8 cores. Every pixel, source and spectrum that I compared agreed.
- `--replace` through links and odd paths, with the scan in OUT and OUT in the scan. On a 1.2 GB
  scan: Ctrl-C, kills, two runs at once, and a strip or OUT swapped during a run. Nothing was lost.
- Damaged and unusual scan.json and calibration.csv files, and extreme numbers. Nothing panicked.
- Aligning single edges, gradients, smooth paintings, uneven lighting and dead sensor elements.

### Bugs
**1. A dead sensor element moves a strip to the wrong place, and the overlap is called aligned.**
Each scan below has a position that reads 0 in every line and band of every strip, as a dead element
or dust on the slit would. Unless it's the demo, it has 100 positions, one band, no skew, and two
strips of 200 lines at x = 0 and x = 60, which is where they really lie.

| Input | Without the fault | With it |
|-|-|-|
| The painting is 30000 above y = 100, and 10000 from there down. Positions 20 and 85 are dead. | `FLAGGED and left at nominal` | `aligned, 5,0 from nominal` |
| That painting plus 3000 sin(x/5 + 2 sin(y/11)). Only position 62 is dead. | `aligned, 0,0` | `aligned, 3,0` |
| test/make_scan.py's demo. Only position 66 is dead. Strips 0 and 1. | `aligned, 2,-3` | `aligned, 3,-3` |

The first has to be flagged, since nothing in the painting fixes x (SPEC.md, and rule 4 of
NOTES.md). The others have to keep their true offset or be flagged. README.md said that "a faulty
line or sensor element doesn't move a strip". NOTES.md excuses a fault that lasts for several lines,
as one that can't be told from the painting, but this one stays with the sensor in every strip.

The run exits with 0 and no warning, the seam drops columns of the painting, and every later strip
moves too. The first case also happens if the two positions just read half as bright. In the demo,
57 of 600 pairs of dead positions (one of 0 to 24, one of 56 to 79) gave a wrong `aligned`, by a
pixel. Two scans like the first, but with 2,000 lines and an overlap of 100, were rightly flagged.

**2. `--replace` doesn't keep a shared folder's permissions, or refuses the folder.** This is minor.
I ran it as root, with a umask of 022, on an `out` that held results.
- After `chmod 770 out`, `assemble scan out --replace` leaves it at 750, and 2775 becomes 755.
  NOTES.md says that a replaced folder passes its permissions on. Colleagues can't write there now.
- After `chgrp users out; chmod 775 out`, it exits with 3 and `can't create out: access is denied`.
  The folder is the user's own and has a strips.csv, so it should be replaced. Neither the ticket
  nor NOTES.md lists this refusal, and the message doesn't say what to change.

### Gaps for the owner to decide on
I saw each of these. All but the last are in NOTES.md.
- `--replace` deletes another painting's raw scan that's saved inside OUT, with no warning. It
  does so too if OUT is that scan's own folder and has a copy of strips.csv. Raw data can't be made
  again, so should an OUT that holds a scan.json be refused?
- On a blank painting, one bright fault of 4 positions by 5 lines in each strip gives
  `aligned, 5,-3`, where 0,0 is true.
- If a motif repeats every 24 pixels and the strip is 24 out, it's called `aligned, 0,0`.
- Ctrl-C during a long search (a radius of 600, on strips of 1,024 by 1,500) takes the full 10 s,
  and leaves `.partial-tree-of-OUT` behind.
- Light that falls off by 20% at the slit's ends got 9 of 12 smooth paintings flagged as fitting
  more than one position. All 12 align under even light. That's safe, but raw scans often have it.
