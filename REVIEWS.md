# Reviews
Each review describes the program as it was then. Bugs 1 to 3 have since been fixed, and so have the
gaps about a scan inside OUT and a flickering lamp.

## 2027-01-08, at 3d8cf0f
### What I tried
- About 5,600 random scans against a model in Python: both interleaves, jagged skews, ties,
  `--strip`, spots, and 1 to 8 cores. Every pixel, source and spectrum that I compared agreed.
- `--replace` through links and odd paths, with the scan in OUT and OUT in the scan. On a 1.2 GB
  scan: Ctrl-C, kills, two runs at once, and a strip or OUT swapped during a run. Nothing was lost.
- Damaged and unusual scan.json and calibration.csv files, and extreme numbers. Nothing panicked.
- Aligning single edges, gradients, smooth paintings, uneven lighting and dead sensor elements.

### Bugs
**1. A dead sensor element moves a strip to the wrong place, and the overlap is called aligned.**
Each scan below has a position that reads 0 in every line and band of every strip, as a dead element
or dust on the slit would. Unless it's the demo, it has 100 positions, one band, no skew, and two
strips of 200 lines at x = 0 and x = 60, which is where they really lie.

| Input | Without the fault | With it |
|-|-|-|
| The painting is 30000 above y = 100, and 10000 from there down. Positions 20 and 85 are dead. | `FLAGGED and left at nominal` | `aligned, 5,0 from nominal` |
| That painting plus 3000 sin(x/5 + 2 sin(y/11)). Only position 62 is dead. | `aligned, 0,0` | `aligned, 3,0` |
| test/make_scan.py's demo. Only position 66 is dead. Strips 0 and 1. | `aligned, 2,-3` | `aligned, 3,-3` |

The first has to be flagged, since nothing in the painting fixes x (SPEC.md, and rule 4 of
NOTES.md). The others have to keep their true offset or be flagged. README.md said that "a faulty
line or sensor element doesn't move a strip". NOTES.md excuses a fault that lasts for several lines,
as one that can't be told from the painting, but this one stays with the sensor in every strip.

The run exits with 0 and no warning, the seam drops columns of the painting, and every later strip
moves too. The first case also happens if the two positions just read half as bright. In the demo,
57 of 600 pairs of dead positions (one of 0 to 24, one of 56 to 79) gave a wrong `aligned`, by a
pixel. Two scans like the first, but with 2,000 lines and an overlap of 100, were rightly flagged.

**2. `--replace` doesn't keep a shared folder's permissions, or refuses the folder.** This is minor.
I ran it as root, with a umask of 022, on an `out` that held results.
- After `chmod 770 out`, `assemble scan out --replace` leaves it at 750, and 2775 becomes 755.
  NOTES.md says that a replaced folder passes its permissions on. Colleagues can't write there now.
- After `chgrp users out; chmod 775 out`, it exits with 3 and `can't create out: access is denied`.
  The folder is the user's own and has a strips.csv, so it should be replaced. Neither the ticket
  nor NOTES.md lists this refusal, and the message doesn't say what to change.

### Gaps for the owner to decide on
I saw each of these. All but the last are in NOTES.md.
- `--replace` deletes another painting's raw scan that's saved inside OUT, with no warning. It
  does so too if OUT is that scan's own folder and has a copy of strips.csv. Raw data can't be made
  again, so should an OUT that holds a scan.json be refused?
- On a blank painting, one bright fault of 4 positions by 5 lines in each strip gives
  `aligned, 5,-3`, where 0,0 is true.
- If a motif repeats every 24 pixels and the strip is 24 out, it's called `aligned, 0,0`.
- Ctrl-C during a long search (a radius of 600, on strips of 1,024 by 1,500) takes the full 10 s,
  and leaves `.partial-tree-of-OUT` behind.
- Light that falls off by 20% at the slit's ends got 9 of 12 smooth paintings flagged as fitting
  more than one position. All 12 align under even light. That's safe, but raw scans often have it.

## 2027-01-08, a second look, at b94547c
The code is the same, so bugs 1 and 2 above are still open. I looked where that review didn't.

### What I tried
- About 54,000 random overlaps with a known offset, most of them not a whole number of pixels:
  weaves, blobs, cracks, edges and smooth paintings, with noise. Some had a tilt that the table has
  to round, uneven sensor gain, or a flickering lamp. Only weaves and flicker were ever called
  aligned more than 1.5 pixels from their place.
- Reading the pictures with Go's PNG decoder, and comparing each pixel with the raw sample that its
  table names. The 50 scans had strips from 1 to 3,000,000 positions wide and up to 200,000 lines
  long, and values that are hard to compress. All agreed. Six were also run without AVX-512, under
  valgrind, and gave the same bytes.
- Sizes: 2,500 tiles, 4,096 bands, 5,000 spots, a tilt of 255 rows, and a gap of 900,000 pixels.
  None that I timed took over 10 s. Spectra from beyond 4 GB into a strip were right.
- Folder names with line breaks, backslashes, 250 letters or bytes that aren't UTF-8, odd option
  values, a pipe as a strip, a hard link to a strip in OUT, a limit on file size, and replacing OUT
  while another run writes inside it. Each worked or failed cleanly, and no scan was harmed.

### Bugs
**3. A weave moves a strip a whole thread out of place, if its error is near half a pixel. The
overlap is called aligned.** The sensor is perfect, and the error is within the default radius of 8.

Each scan has 100 positions, one band, no skew, and two strips of 200 lines with nominal corners at
0,0 and X,0. The second really lies DX,DY from there. So position p of its row r, counted from the
top, reads the painting at X + DX + p, DY + r, rounded to a whole value. The paintings are:

    holes(x, y)  = 30000 - 10000 gap(x, 12) gap(y, 12.5)
    gap(t, a)    = max(0, 1 - t mod a) + max(0, t mod a + 1 - a), with t mod a from 0 to a
    smooth(x, y) = 30000 + 2000 (1 + sin(2 pi x / 12.5)) (1 + sin(2 pi y / 20))

The first is a canvas with a dark hole, one pixel in size, between its threads.

| Painting | X | DX,DY | What the program said |
|-|-|-|-|
| holes | 60 | 0,6 | `aligned, 0,6` |
| holes | 60 | 0,6.5 | **`aligned, 0,-6`** |
| holes | 60 | 0,7 | `aligned, 0,7` |
| smooth | 88 | 6,0 or 7,0 | `FLAGGED`, as fitting more than one position |
| smooth | 88 | 6.5,0 | **`aligned, -6,0`** |

Both should be flagged, since the weave fits at 6.5 and at -6 alike, and both are within the radius.
Aligning at 6 or 7 would do too. SPEC.md and rule 4 of NOTES.md rule out a move on a guess, and
README.md says that "no weave misplaces a strip whose error is within the search radius". NOTES.md
only excuses a repeat when the radius doesn't cover the error.

The run exits with 0 and no warning. The strip ends up 12.5 pixels from its place, which is further
than nominal was. The holes do the same at full size (1,024 positions, 2,000 lines, an overlap of
100, and noise with a deviation of 30).

It's rare. With the holes, a DY of 6.4 to 6.55 went wrong, while 6.3 and 6.6 were flagged. Of 28,000
random weaves with fractional errors, 2 went wrong, and of 12,000 with whole errors, none did.

### Gaps for the owner to decide on
- A flickering lamp can misplace a strip, which is still called aligned. Take the scan above with
  X = 60 and no error, and the painting 20000 + 3000 sin(x/5 + 2 sin(y/21)). It gives
  `aligned, 0,0`. Multiply line n of each file by 1 + 0.03 sin(2 pi n / 10), and it gives
  `aligned, 0,-3`, at full size too. Of 1,000 random smooth or edged paintings under 3% flicker, 363
  were aligned, 21 of them over 1.5 pixels out. NOTES.md excuses faults that last several lines, so
  I don't count it as a bug. But if your lamps flicker, it's much likelier than bug 3.
- A strip that's a link to another disk is refused, as NOTES.md says. But the message advises
  editing package.stet or using `Path.any_links`, which someone who only runs the command can't do.
