# Notes

## Open questions about the spec
- Rules 13 and 14 say "never", but some faults give the same overlap as a sound scan of another
  painting. README.md lists what remains, under "Faulty positions, flicker and weaves".
- Rule 13 costs some alignments of very smooth paint under steady light, since its level shading no
  longer counts. Is that the right price, or should a scan be able to say that its lamp is steady?

## Rules that must always hold
1. Every value that I get is one that the scanner measured at that place and wavelength. Nothing is
   blended, scaled or filled in.
2. The strip, line and band that are named for a value are where I'll find it in my raw files.
3. A place is marked as missing if no strip measured it, and only then. In a strip's own picture,
   only that strip counts.
4. An overlap with too little detail is never moved on a guess. Unless my ties move it, it keeps its
   nominal position, and I'm told either way.
5. All my whole pictures and spectra of one scan line up, whichever wavelengths, spots and strips I
   ask for. A strip's own pictures line up with each other, and don't depend on the layout.
6. A run never harms my scan, even with `--replace`, and never leaves half of a result. Nor does it
   harm my earlier results, except that `--replace` removes OUT once the new ones are whole.
7. The search never moves a strip unless every position within the search radius could be compared.
   A flagged one keeps its nominal place beside the strip before it, unless my ties have already
   linked the two, directly or through others.
8. Both pixels of every tie land on one pixel of the whole pictures, at every wavelength.
9. Each overlap's report says where its strips really lie, and one that rests on a nominal position
   is never called aligned or tied.
10. After a run with `--replace` succeeds, OUT holds exactly what a run into a new folder would have
    written. Without `--replace`, an OUT that already exists is refused.
11. `--replace` only replaces a folder that's empty, or has a file named strips.csv directly inside.
    Any other folder, a file or a link is refused, and a refusal changes nothing.
12. `--replace` never removes a folder that holds anything named scan.json, at any depth, even if it
    was put there during the run.
13. A stuck or dim position, or a lamp that flickers, never gets a strip called aligned in the wrong
    place. No match rests on whole lines being brighter or darker.
14. An overlap that fits two distant places within the search radius equally well is flagged,
    whether or not they're at whole pixels.

## Other rules
- Where strips overlap, a pixel comes from the one whose middle is nearest, among those that
  measured it, or from the earlier of two that are equally near. So near a strip's edge, one
  spectrum can come from two strips.
- Each strip is compared with the one listed before it, around their nominal offset, whatever the
  ties say. A strip moves by one whole-pixel offset for its whole length.
- A flagged overlap that makes a link keeps the nominal offset between its two strips. So if
  something else moved the first of them, the second moves with it.
- A tie may name a pixel that's missing in its strip's picture, and may repeat what the ties before
  it say. It's never checked against the painting, except that an overlap's match may disagree.
- A faulty tie stops every run, even one for `--strip`. A tie that isn't made of 64-bit whole
  numbers is refused as scan.json is read, by its place there, as in `ties[2].a.x`.
- An empty list of ties is the same as none, so it gets no ties.csv.
- The program chooses the bands to align by: up to eight, spread evenly over the spectrum. Those
  with the most contrast count for the most. So an overlap is flagged if its detail only shows in
  others, or if one very noisy band drowns it.
- A position that's stuck, or nearly, is left out of the comparison in each band where it is. Its
  pixels still count as shared, but an offset that shares no others makes the overlap `narrow`. Up
  to three blank columns amid detail are left out in the same way.
- A line that's too bright or too dark as a whole does no harm, but other faulty lines aren't set
  aside. So a large spike can get an overlap flagged that has detail enough.
- Strips fit wherever they share only blank paint. So a lone mark doesn't align a narrow overlap, if
  some offset within the search radius would leave it out of both strips' share.
- An overlap in which it's mostly whole lines that vary is `ambiguous` and not `no_match`, even if
  the two strips' lines are unlike. So is blank paint under flicker.
- In strips.csv, a flag's reason is `no_match` (blank or unlike), `ambiguous` (several positions
  fit), `out_of_reach` (the best is beyond the search radius), `too_small` (the strips would share
  fewer than 256 pixels, at the best offset or within two pixels of it), `spikes` or `narrow`. An
  overlap is only `narrow` if it has none of the other reasons.
- Shared pixels are counted after straightening, as an average over the compared bands. None are
  counted at an offset where only the tilt would make the strips meet.
- `spikes` means that faults of the sensor could explain half of the best match's lead: those in any
  one line, or those just outside the overlap. A lone speck of about three pixels or less is flagged
  that way too. A fault that lasts for several lines can't be told from the painting.
- Detail that repeats at a distance beyond the search can't be told from detail that doesn't. So the
  search radius has to cover the scanner's real error.
- A wavelength midway between two bands takes the shorter. One that's more than half a band's
  spacing beyond either end is refused.
- Where the smile pushes a wavelength off the sensor, it's missing. Samples that the smile puts
  beyond the table's first or last wavelength aren't used.
- A spot outside the picture is refused. One on an unscanned pixel gets a spectrum that's all
  missing.
- Only a picture's pixels stay the same from one version of the program to the next, and not its
  bytes.
- A camera's own header files aren't read.
- A strip's file has to be exactly the size that scan.json describes, and inside the scan's folder.
  A link that leads out of the folder is refused. So is a name that's listed twice, but not two
  names for one file.
- In strips.csv, a file name that a spreadsheet would take for a formula has a `'` before it.
- A run is refused if a strip's size or modification time changes before the last result is written.
  A change that keeps both isn't noticed.
- `--replace` refuses an OUT that is the scan's folder, or holds it, one of its files or a link on
  the way to one, even if it has a strips.csv. A folder of results elsewhere in the scan's can be
  replaced.
- Another scan in OUT is only known by the exact name scan.json, so raw strips without one go with
  the rest. That reason for a refusal comes before a lack of strips.csv, or of permission.
- A folder inside the scan's is also refused, as denied, if a link of the scan can't be traced: one
  that has `..` in an absolute path, or that leaves the scan's folder and comes back.
- `--replace` refuses an OUT that the command is run from inside, or whose name ends in `.` or `..`.
- A replaced folder passes its group on to the new one, if the user may give it. If not, and the
  group has rights of its own, even an empty one is refused. The files inside get the permissions of
  any new file.
- A folder that's another user's is refused, and so is one that holds a read-only or unreadable
  folder, or a mounted disk.
- A link or a folder named strips.csv doesn't make OUT replaceable, and a hidden file makes it not
  empty. A link inside OUT is removed, and what it leads to is left alone.
- OUT is checked when the run starts, and again once the results are written. If it still passes,
  what was saved there during the run is removed too. But one that was missing or empty at the start
  is refused if anything has appeared there. A scan.json is looked for a last time after the old
  folder has been moved away, and if there is one, the folder is put back.
- A low limit on open files only makes the batches smaller. If the files still run out, the run
  fails with 1 in a read or 3 in a write.
- Ctrl-C, SIGTERM or SIGHUP removes the unfinished results, and ends the run within 10 s. A second
  Ctrl-C ends it at once.
- A run that's killed, or that runs out of time or open files to clean up with, may leave a hidden
  `.partial-tree-of-OUT` folder. The next run to the same place removes it.
