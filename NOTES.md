# Notes

## Rules that must always hold
1. Every value that I get is one that the scanner measured at that place and wavelength, and I'll
   find it in my raw files at the strip, line and band that are named for it. Nothing is blended,
   scaled or filled in.
2. A place is marked as missing if no strip measured it, and only then. In a strip's own picture,
   only that strip counts.
3. All my whole pictures and spectra of one scan line up, whichever wavelengths, spots and strips I
   ask for. A strip's own pictures line up with each other, and don't depend on the layout.
4. The search never moves a strip on a guess: the overlap has to have enough detail, and every
   offset within the search radius has to have been compared. Otherwise it's flagged, and keeps its
   nominal offset unless my ties have already linked its strips, directly or through others.
5. Within the limits that README.md lists, a stuck or dim position, or a lamp that flickers, never
   gets a strip called aligned in the wrong place. No match rests on whole lines being brighter or
   darker.
6. Within the limits that README.md lists, an overlap that fits two distant places within the search
   radius equally well is flagged, whether or not they're at whole pixels.
7. Both pixels of every tie land on one pixel of the whole pictures, at every wavelength.
8. Each overlap's report says where its strips really lie, and one that rests on a nominal position
   is never called aligned or tied.
9. A run never harms my scan or leaves half of a result, and a refusal changes nothing. An OUT that
   exists is refused, unless I give `--replace` and it's a folder that's empty or has a file named
   strips.csv directly inside. Even then it's refused if it holds anything named scan.json, at any
   depth, though that was put there during the run. The old folder is only removed once the new
   results are whole, and OUT then holds exactly what a run into a new folder would have written.

## Other rules

### The scan
- A camera's own header files aren't read.
- A strip's file has to be exactly the size that scan.json describes, and inside the scan's folder.
  A name that's listed twice is refused, but not two names for one file.
- A link that leads out of the scan's folder is refused. The advice that's printed with that, about
  package.stet, is only of use to someone who builds the program.
- A run is refused if a strip's size or modification time changes before the last result is written.
  A change that keeps both isn't noticed.

### Aligning
- A strip moves by one whole-pixel offset for its whole length.
- The program chooses the bands to align by: up to eight, spread evenly over the spectrum. Those
  with the most contrast count for the most. So an overlap is flagged if its detail only shows in
  others, or if one very noisy band drowns it.
- Shared pixels are counted after straightening, as an average over the compared bands. None are
  counted at an offset where only the tilt would make the strips meet.
- A position that's nearly stuck counts as stuck, and so do up to three blank columns amid detail.
  Their pixels still count as shared, but an offset that shares no others makes the overlap
  `narrow`.
- Strips fit wherever they share only blank paint. So a lone mark doesn't align a narrow overlap, if
  some offset within the search radius would leave it out of both strips' share.
- In strips.csv, a flag's reason is `no_match` (blank or unlike), `ambiguous` (several positions
  fit), `out_of_reach` (the best is beyond the search radius), `too_small` (the strips would share
  fewer than 256 pixels, at the best offset or within two pixels of it), `spikes` or `narrow`. An
  overlap is only `narrow` if it has none of the other reasons.
- An overlap in which it's mostly whole lines that vary is `ambiguous` and not `no_match`, even if
  the two strips' lines are unlike. So is blank paint under flicker.
- `spikes` means that faults of the sensor could explain half of the best match's lead: those in any
  one line, unless it's too bright or too dark as a whole, or those just outside the overlap. So a
  large spike can get an overlap flagged that has detail enough, and a lone speck of about three
  pixels or less is flagged that way too.

### Ties
- A tie may name a pixel that's missing in its strip's picture, and may repeat what the ties before
  it say. It's never checked against the painting, except that an overlap's match may disagree.
- A faulty tie stops every run, even one for `--strip`. A tie that isn't made of 64-bit whole
  numbers is refused as scan.json is read, by its place there, as in `ties[2].a.x`.
- An empty list of ties is the same as none, so it gets no ties.csv.

### The results
- A wavelength midway between two bands takes the shorter. One that's more than half a band's
  spacing beyond either end is refused.
- Where the smile pushes a wavelength off the sensor, it's missing. Samples that the smile puts
  beyond the table's first or last wavelength aren't used.
- Each wavelength chooses its own strip for a pixel. So near a strip's edge, one spectrum can come
  from two strips.
- A spot on an unscanned pixel gets a spectrum that's all missing.
- Only a picture's pixels stay the same from one version of the program to the next, and not its
  bytes.
- In strips.csv, a file name that a spreadsheet would take for a formula has a `'` before it.

### Replacing
- A link or a folder named strips.csv doesn't make OUT replaceable, and a hidden file makes it not
  empty. A link inside OUT is removed, and what it leads to is left alone.
- Another scan in OUT is only known by the exact name scan.json, so raw strips without one go with
  the rest. That reason for a refusal comes before a lack of strips.csv, or of permission.
- A folder of results inside the scan's can be replaced, unless it holds one of the scan's files or
  a link on the way to one. It's refused, as denied, if a link of the scan can't be traced: one that
  has `..` in an absolute path, or that leaves the scan's folder and comes back.
- An OUT is refused if the command is run from inside it, its name ends in `.` or `..`, it's another
  user's, or it holds a read-only or unreadable folder, or a mounted disk.
- A replaced folder passes its group on to the new one, if the user may give it. If not, and the
  group has rights of its own, even an empty one is refused. The files inside get the permissions of
  any new file.
- OUT is checked when the run starts, and again once the results are written. If it still passes,
  what was saved there during the run is removed too. But one that was missing or empty at the start
  is refused if anything has appeared there.

### Runs that are cut short
- A low limit on open files only makes the batches smaller. If the files still run out, the run
  fails with 1 in a read or 3 in a write.
- Ctrl-C, SIGTERM or SIGHUP removes the unfinished results, and ends the run within 10 s. A second
  Ctrl-C ends it at once. The search of one overlap can't be interrupted, so with a search radius in
  the hundreds, the 10 s can run out before anything is removed.
- A run that's killed, or that runs out of time or open files to clean up with, may leave a hidden
  `.partial-tree-of-OUT` folder. The next run to the same place removes it.
