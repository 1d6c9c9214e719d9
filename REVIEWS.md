# Reviews

## 2027-01-06, at 5f75a2b

### Bugs, worst first
All three raise a false alarm in the report's Details, and the last also puts a flaw in the picture.
Each frame is given twice, as in `stripes f.svg f.svg --card 105x148 --line 0.25 -o out`.

**1. A background that fills the frame is reported as finer than the printer's line.**

    <svg xmlns="http://www.w3.org/2000/svg" width="105mm" height="148mm" viewBox="0 0 396.85 559.37">
      <rect width="100%" height="100%" fill="navy"/><circle cx="200" cy="280" r="80" fill="gold"/>
    </svg>

- Right answer: `Details: none found too narrow to survive`. The background is printed whole, and
  NOTES.md says that bare paper at the card's edge doesn't count as a detail.
- It says `Details: 2 too narrow to survive`, and for each frame `104.99 x 148 mm at 0 across, 0 down
  is finer than the printer's line`. details.svg rings the whole card.
- This is an ordinary A6 page, with its viewBox in rounded pixels. The background alone does the same,
  also with `0 0 396.85039 559.37008` or `0 0 297.64 419.53`. So does a rectangle of 104.999 x 148 in
  `0 0 105 148`. One of 105 x 148 or 104.9 x 148 isn't reported.

**2. Large tiles of one color are each reported as finer than the printer's line.** In
`viewBox="0 0 100 100"`, draw nine squares with `width="33.333" height="33.333"`, with `x` and `y`
each 0, 33.333 or 66.667.

- Right answer: no square is lost, since together they print as one solid block. NOTES.md allows a
  word about the two seams, which are 0.001 mm wide, but not that the squares are too fine.
- It says `Details: 16 too narrow to survive`, eight for each frame, such as `35.05 x 35.01 mm at
  34.97 across, 21.51 down is finer than the printer's line`, and rings those squares.
- Pixel art that's saved with three decimals meets this. A solid disc on a grid of 16 x 16 squares
  got 113 such details in each frame.

**3. Shapes that meet exactly can be printed with a white line between them.** With `--card 55x85`:

    <svg viewBox="0 0 0.4 0.4">
      <rect x="0" width="0.1" height="0.4"/><rect x="0.1" width="0.1" height="0.4"/>
      <rect x="0.2" width="0.1" height="0.4"/><rect x="0.3" width="0.1" height="0.4"/>
    </svg>

- Right answer: a solid black square and no details, since each rectangle starts where the last ends.
- picture.svg has `M0 354h649v1299h-649zM650 354h646v1299h-646z`, so column 649 is bare from top to
  bottom. The report says `0.04 x 54.99 mm at 27.47 across, 14.99 down is finer than the printer's
  line`, of a gap that isn't in the drawing.
- It's rare. A grid of 32 x 32 squares of side 1.1 gets such a report on a 105x148 card. Grids with
  whole numbers never did.

### For the owner to decide
Each of these was seen, and is deliberate or isn't ruled out.
- **Some cards are refused an overlap at every pitch that was tried, though the refusal suggests a
  larger `--pitch`.** Take three frames, each a ring 0.8 mm thick, with radii of 10, 20 and 30 mm, on
  a 105x148 card with `--line 0.25 --overlap 0.04`. With no pitch, and with 2, 5 or 10, the finest
  strips are picked, and they allow no overlap. No option asks for wider strips. A larger pitch can
  even give narrower ones: the spiral gets 17 dots with `--pitch 6`, and 16 with `--pitch 10`.
- **The last strip can show beside the shut overlay** (in NOTES.md). A 4 x 6 inch card is such a case:
  `--card 101.6x152.4 --line 0.25` with three frames. Mounted too far left, within the overlap, the
  overlay leaves that much of the third frame bare down the card's right edge.
- **Some details are lost untold** (in NOTES.md), though rule 6 says that no shape is. With `--line
  0.25`, neither a diagonal of 0.2 x 84 mm nor a spike of 0.16 x 1.8 mm on a bold shape is reported.
- **Two runs at once into one folder can leave a mix of their sheets,** and both exit with 0. In 200
  tries, 3 left one run's picture beside the other's overlay. NOTES.md only warns of that for a kill.

### Tried, with nothing found
- **Reading frames.** 2,000 random frames, with every path command, shape, transform and fit, were
  compared with Chromium's drawing. Six differed, and each had a link inside a link, which isn't valid
  SVG. The last 1,200 had no such links, and all matched.
- **Overlap.** Many spellings, and the edge of its refusal. The most that a refusal offered was always
  accepted. On hundreds of random cards, the written overlay was slid over the written picture, at its
  place and off by the overlap both ways, and no slit showed another frame.
- **Lost shapes.** On those cards, each of about 115,000 lone shapes that didn't show had a ring.
- **Printing.** From Chromium, A4 and Letter both ways round at 96 to 4,800 dpi, and nine other
  papers. Each was one sheet, with the picture and the overlay at the same scale. The worst was
  `102x152`, which is 0.11% small.
- **Files.** Its own sheets as frames, a frame in the output folder by a hard or a soft link, pipes,
  empty and cut files, and a folder in place of each sheet. No frame or old sheet was lost.
- **Size.** 240 frames take 3 s. Three frames of 43,000 halftone dots take 11 s, and three of 42,000
  touching squares take 33 s.
