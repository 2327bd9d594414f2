# Notes
README.md explains the words "screen", "tint" and "region".

## Open questions
None.

## Rules that must always hold
1. Every pixel outside the listed regions is copied exactly.
2. A region is treated only when a pattern repeats there in two directions. So type is left alone, and captions and line drawings beside a photograph stay sharp, even hatching in solid ink.
3. An evenly dotted area keeps its average tone within one level.
4. The dots are gone from all of a treated photograph, which keeps what it shows, and the list gives their true spacing and angle. A photograph or a shaded box in one screen is one region, with no seams.
5. The scan itself is never overwritten. OUT gets every page or is left as it was, and a refused scan prints no list. That goes for a split's folder too, except that a kill between its last renames can leave some pages old and some new, until it's run again.
6. The same pixels give the same regions and the same new pixels, whatever format or page they arrive in or leave in.
7. No file, however damaged, crashes or hangs the program.
8. A split page's file has the pixels, resolution, profile and mark of turning that the page gets in one whole TIFF, as nearly as its format allows.
9. A split never changes the folder's other files.

## Other rules
The limits below, and the two in README.md, are the accepted exceptions to rules 2 to 4.

### Regions and the list
- A region is the rectangle around a photograph, and only the photograph's own shape changes. So text can wrap around an oval, and regions can overlap.
- Regions are listed from the top down, and then from the left. Angles are below 90 degrees. If a screen isn't square, the listed spacing is the side of a square of one repeat's area.
- One screen is measured for each photograph, so four-color printing is listed and smoothed with the black ink's screen.
- Where two screens meet, a seam of up to four dots on each side is smoothed less well. About one pair in a hundred has a stray patch of dots or a region that reaches too far, mostly where one spacing is exactly two or three times the other.
- A photograph can be split at its solid shadows, and keep some dots there, if its ink is much paler than the scan's black, or if nine tenths of the scan is a dark background. A very faint tint can break into many regions.
- The time grows faster than the number of regions. A page with 150 photographs takes about half a second, and one with 1,700 small patches about 3. An awkward page can take far longer: 15 seconds for a broadsheet whose faint tint gave 1,081 regions, and 30 for a letter-sized jumble of 150 overlapping screens, drawings and tables.

### Tone
- The tone is kept over the listed region, and inside the dotted area. The edge is softened by about one dot, so a little of its ink moves onto the paper beside it, which the region includes. A small patch of coarse dots with a frame just beside it can miss one level over the region, by up to about 2.
- Tone wins over clean edges, so on a tint the scan's dots stay for about half a dot's width around each stroke. On a middle tint, that shows as light specks. If the region's tone would still move by over a level, the lettering and what's just around it are made slightly lighter or darker to make up for that.

### Dots that stay
- A photograph or a tint can be missed in these cases:
  - It has no plain part of about 7 by 7 dots, so a patch that's smaller than that is left alone. If it's a regular grid of fine detail all over, the grid is taken for its dots. Faint windows that are exactly in step with the screen can be too.
  - It has under about 20 by 20 dots, and they're coarse and faint, or rarely if they're coarse and about 38% dark.
  - Its dots are under about 3.6 pixels apart in a soft scan, or up to 6 if it's very light or dark in a black-and-white one.
  - Its dots are upright and exactly 4 pixels apart, and each is a cross of five equally dark pixels.
  - Its dots are square, and about 80% dark or more. If they're found, the spacing can be listed 6% off, and the angle up to 7 degrees.
  - Its dots are oval, and have joined in chains. Those are told from lines only in a gray or color scan, at 5.5 pixels apart or more, and while the chains still have clear necks. A soft scan can lose them at 7 pixels.
  - Its screen isn't about square or hexagonal, or in a black-and-white scan isn't square. Pixels are taken to be square, so a scan at 300 by 600 dpi keeps its dots if the screen is at 0 or 15 degrees. At 45 it's treated, and the angle is listed as 0.
- A part of a treated photograph can keep its dots in these cases:
  - It's a subject against an even background, and is taken for lettering. That can happen if it's under three dots wide, if much of it is solid ink or bare paper, or if a soft scan has closed the holes between fine dots.
  - It's at the photograph's edge, and is detail that repeats under three dots apart or has stripes of bare paper.
  - It's the rim, about half a dot wide, of a photograph that runs off the scan's edge.
- Moire that the scanner has already made stays, as in a black-and-white scan of fine dots.

### Lettering and lines that are softened
- Lettering stays sharp over an even tint if it's about four dots in from the tint's edge, and its strokes stand out: half a dot wide on a light tint, or a whole one on a middle tone. A caption stays sharp with about two dots' width of paper between it and the photograph. But hairlines on a tint are softened, and so is any lettering in these places:
  - On a photograph, on a box of two tones or one whose light falls by over a tenth, and in a shaded box that also has a photograph of the same screen.
  - On solid ink between two photographs that have the same screen. A red panel counts as solid ink, but a yellow, orange or cyan one doesn't.
  - Between photographs, on paper that's darker than about halfway from the scan's black to its white, or dim and very grainy. Otherwise paper may be yellowed, unevenly lit or darker than the scanner's lid.
- Hatching on a tint follows the rule for lettering. It can also be softened where it barely widens the dots that it runs along, where it lies across the tint's edge, and now and then where it's in step with the dots.
- A frame or a line that touches a photograph is softened for up to eight dots' width. A mesh that touches one is occasionally smoothed further in, mostly if it's heavy or fine.

### Other patterns that are taken for dots
- A block of one character that's repeated as closely down as across, within about 28 pixels, is taken for dots. So are dotted leaders, rows of stars and a line drawing's rows of small windows.
- A table of mixed characters is told from dots if its rows are within 10 degrees of level and at least 8 pixels apart. One of tiny, bold characters in a soft scan can still be smoothed.
- A dot-matrix headline is taken for dots where its strokes are three or more dots wide, so some of its letters are blurred and others aren't. That happens from about 18 points at 600 dpi, and not at 12 points or 300 dpi.
- Graph paper and cross-hatching are left alone if their lines are at least 10 pixels apart, and as scanned are at most about a fifth as wide as that. In a very sharp scan, 6 pixels is enough. A mesh that's near those limits or past them, such as one at 8 pixels, can be taken for dots.
- In a black-and-white scan, fine hatching breaks up into dashes. Those are taken for dots if each line is a whole-pixel step from the last, such as 3 across and 1 down.

### Reading
- A Netpbm file that holds several pages is refused. So are BigTIFF and a TIFF with a palette. RGB in separate planes is read, and so are bytes with their lowest bit first.
- A thumbnail is a TIFF image that's marked as a reduced copy. It isn't counted in page numbers, and may be of any kind. A TIFF with nothing else is refused.
- A TIFF is cut short if any of its tags or strips reaches past its end, even one that would be dropped. Bytes after a PNG's last chunk are ignored, and so are an animation's other frames.
- A TIFF counts as damaged if its parts overlap so that far more would be read than the file and its pages hold, or if one tile has over 500 million pixels. So does a PNG whose profile unpacks to over 500 MB.
- A TIFF's mark of horizontal differencing counts only on an LZW or Deflate page.
- A TIFF's orientation counts as a mark of turning only if it's 2 to 8. A PNG's, in an eXIf chunk, is dropped without a word.
- If the scan changes or can't be read partway through a run, the job starts again from one whole reading of it. Then, as through a pipe, all of a TIFF's bytes are in memory. A change is noticed by the file's size and time, so one that keeps both is missed.

### Saving
- An existing OUT is replaced. If only the list can't be written, the exit code is 3 though that has happened.
- Netpbm is always written as PGM or PPM, even if OUT is named page.gif or page.pbm. A header's comments aren't copied.
- Only an ICC profile is a color profile, so a PNG's sRGB, gamma and chromaticity chunks are dropped.
- A resolution is kept only if it's given both across and down, and neither is 0. One with no unit stays a bare ratio. A PNG holds whole pixels per meter, so 600 dpi becomes 23,622, and goes on to a TIFF as 236.22 per centimeter.
- A run that's interrupted leaves a hidden file or folder beside OUT, until OUT is next written. In a split's existing folder it leaves .undot-draft, which is then the only sign that old and new pages may be mixed. undot keeps that name for itself, so a split deletes a folder of that name, whatever it holds.
- A split replaces a link that has a page's name, and not the file that it leads to. A folder with a page's name gives exit 3. A page that's replaced keeps its permissions, and the later pages of an earlier, longer scan stay.
- A split needs room for all the new pages beside the old ones. If two splits are both making one folder, one gives exit 3.
