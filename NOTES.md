# Notes

## Open questions
- **Which files do the scanners write?** The spec names no format. The program reads Netpbm (PGM, PPM and PBM), which is lossless and which any image tool can convert to.
- **How coarse can the dots be?** The spec gives no range. The program looks for dots up to 24 pixels apart, which covers coarse newsprint at 1200 dpi. Graph paper or even cross-hatching that's finer than that repeats in two directions too, and is smoothed.

## Rules that must always hold
1. Every pixel outside the listed regions is copied exactly.
2. A region is treated only when a pattern repeats there in two directions, so lines of type are left alone.
3. Captions and line drawings beside a photograph stay sharp.
4. An evenly dotted area keeps its average tone within one level.
5. The dots are gone from a treated photograph, and the list gives their true spacing and angle.
6. The scan itself is never overwritten, and the new page is never left half written.
