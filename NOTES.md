# Notes

## Open questions about the spec
- **Which file formats?** SPEC.md names none. Strips are unsigned 16-bit little-endian samples with
  no header, in the BIL or BIP order that spectral cameras write. A scan.json gives their sizes and
  nominal positions. A camera's own header files aren't read.
- **What is "the instrument's skew"?** It's taken to be three things: each band is displaced along
  the line (keystone), each position is displaced in wavelength (smile), and each position is
  displaced along the sweep (a tilted slit). The camera doesn't turn between sweeps, so the tilt
  leans the same way on the painting in both directions.
- **What is a flagged overlap's "nominal position"?** It's taken to be the nominal offset between
  its two strips. If an earlier overlap moved the first of them, the second moves with it.

## Rules that must always hold
1. Every value that I get is one that the scanner measured at that place and wavelength. Nothing is
   blended, scaled or filled in.
2. The strip, line and band that are named for a value are where I'll find it in my raw files.
3. A place is marked as missing if no strip measured it, and only then.
4. An overlap with too little detail is never moved on a guess. It keeps its nominal position, and
   I'm told.
5. All my pictures and spectra of one scan line up, whichever wavelengths and spots I ask for.
6. A run never harms my scan or my earlier results, and never leaves half of a result.
