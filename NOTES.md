# Notes

## Open questions
- **Which files do the scanners write?** The spec names no format. The program reads Netpbm, which is lossless. TIFF, PNG, JPEG and 16-bit scans have to be converted first.
- **Over what area is the tone kept?** It's kept over the listed region, and inside the dotted area. The edge is softened by about one dot, so a little of its ink moves onto the paper beside it, which the region includes. Two cases miss one level over the region: a small patch of coarse dots with a frame just beside it, by up to about 2, and a middle tint that's packed with bold type, by up to about 1.5.
- **On a tint with lettering, does tone matter more than clean edges?** The spec's rule of tone wins, so the scan's dots stay for about half a dot's width around each stroke. On a middle tint, that shows as light specks. Filling those in would darken the box by up to 5 levels.
- **Should lettering be sharpened on a box of two tones?** A box with a darker heading bar, or one whose light falls by over a tenth, can't be told from a photograph, and its lettering is softened. Sharpening it would also bring back dots at a photograph's details.
- **When are chains of oval dots lines?** Once their necks are too slight, nothing tells them from hatching, and rule 2 wins: an even tint of them is left dotted. A soft scan makes the necks slighter, and then that happens at 7 pixels apart too. A real scan would show whether the limit is in the right place.
- **Are any photographs in full color?** One screen is measured for each photograph. That suits one ink on any paper, but four inks at four angles aren't provided for.
- **Can a caption be printed over a photograph?** It's softened with the photograph, since it can't be told from a detail. So is one on solid ink between two photographs that have the same screen.

## Rules that must always hold
1. Every pixel outside the listed regions is copied exactly.
2. A region is treated only when a pattern repeats there in two directions, so lines of type are left alone.
3. Captions and line drawings beside a photograph stay sharp.
4. An evenly dotted area keeps its average tone within one level.
5. The dots are gone from a treated photograph, and the list gives their true spacing and angle.
6. The scan itself is never overwritten, and the new page is never left half written.

## Other rules
- A region is the rectangle around a photograph, and only the photograph's own shape changes. So text can wrap around an oval, and regions can overlap.
- Regions are listed from the top down, and then from the left. Angles are below 90 degrees.
- A caption needs about two dots' width of paper between it and the photograph. A frame or a line that touches the photograph is softened for up to eight dots' width.
- Paper may be yellowed, unevenly lit or darker than the scanner's lid. But where it's darker than about halfway from the scan's black to its white, or dim and very grainy, it's taken for ink, and captions between photographs are softened.
- A photograph can be split at its solid shadows, and keep some dots there, if its ink is much paler than the scan's black, or if nine tenths of the scan is a dark background.
- Lettering over an even tint is kept sharp if it's about four dots in from the tint's edge, and its strokes stand out: half a dot wide on a light tint, or a whole one on a middle tone. Hairlines are softened.
- The pattern has to be about square or hexagonal, which a typewriter's columns and lines aren't. A block of one character that's repeated as closely down as across, within about 28 pixels, is taken for dots. If a screen isn't square, the listed spacing is the side of a square of one repeat's area.
- Graph paper and cross-hatching are left alone if their lines are at least 10 pixels apart, and as scanned are at most about a fifth as wide as that. In a very sharp scan, 6 pixels is enough. Heavier or finer meshes can be taken for dots.
- A patch of fewer than about 7 by 7 dots is left alone. One of under about 20 by 20 may be missed if its dots are coarse and faint. One of under about 150 pixels can have its spacing listed up to 2% short.
- Oval dots that have joined in chains are told from lines only in a gray or color scan, at 5.5 pixels apart or more, and while the chains still have clear necks. Otherwise an even tint of them is left alone. The spacing of oval dots can be listed up to 2% off.
- In a black-and-white scan, the pattern has to be square, since fine hatching breaks up into dashes there. Those are still taken for dots if each line is a whole-pixel step from the last, such as 3 across and 1 down.
- Moire that the scanner has already made stays, as in a black-and-white scan of fine dots.
- The time grows faster than the number of photographs. A page with 150 takes about half a second, and one with 1,700 small patches about 3.
- A run that's interrupted leaves a hidden file beside OUT, until OUT is next written.
- An existing OUT is replaced. A file that holds several pages is refused, and a header's comments aren't copied.
- If the scan changes or can't be read partway through a run, the job starts again from one whole reading of it. A change is noticed by the file's size and time, so one that keeps both is missed.
