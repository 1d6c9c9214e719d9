# Reviews

## 2027-01-06, at 5f75a2b

### Bugs, worst first
All three raise a false alarm in the report's Details, and the last also puts a flaw in the picture.
Each frame is given twice, as in `stripes f.svg f.svg --card 105x148 --line 0.25 -o out`.

**1. A background that fills the frame is reported as finer than the printer's line.**

    <svg xmlns="http://www.w3.org/2000/svg" width="105mm" height="148mm" viewBox="0 0 396.85 559.37">
      <rect width="100%" height="100%" fill="navy"/><circle cx="200" cy="280" r="80" fill="gold"/>
    </svg>

- Right answer: `Details: none found too narrow to survive`. The background is printed whole, and
  NOTES.md says that bare paper at the card's edge doesn't count as a detail.
- It says `Details: 2 too narrow to survive`, and for each frame `104.99 x 148 mm at 0 across, 0 down
  is finer than the printer's line`. details.svg rings the whole card.
- This is an ordinary A6 page, with its viewBox in rounded pixels. The background alone does the same,
  also with `0 0 396.85039 559.37008` or `0 0 297.64 419.53`. So does a rectangle of 104.999 x 148 in
  `0 0 105 148`. One of 105 x 148 or 104.9 x 148 isn't reported.

**2. Large tiles of one color are each reported as finer than the printer's line.** In
`viewBox="0 0 100 100"`, draw nine squares with `width="33.333" height="33.333"`, with `x` and `y`
each 0, 33.333 or 66.667.

- Right answer: no square is lost, since together they print as one solid block. NOTES.md allows a
  word about the two seams, which are 0.001 mm wide, but not that the squares are too fine.
- It says `Details: 16 too narrow to survive`, eight for each frame, such as `35.05 x 35.01 mm at
  34.97 across, 21.51 down is finer than the printer's line`, and rings those squares.
- Pixel art that's saved with three decimals meets this. A solid disc on a grid of 16 x 16 squares
  got 113 such details in each frame.

**3. Shapes that meet exactly can be printed with a white line between them.** With `--card 55x85`:

    <svg viewBox="0 0 0.4 0.4">
      <rect x="0" width="0.1" height="0.4"/><rect x="0.1" width="0.1" height="0.4"/>
      <rect x="0.2" width="0.1" height="0.4"/><rect x="0.3" width="0.1" height="0.4"/>
    </svg>

- Right answer: a solid black square and no details, since each rectangle starts where the last ends.
- picture.svg has `M0 354h649v1299h-649zM650 354h646v1299h-646z`, so column 649 is bare from top to
  bottom. The report says `0.04 x 54.99 mm at 27.47 across, 14.99 down is finer than the printer's
  line`, of a gap that isn't in the drawing.
- It's rare. A grid of 32 x 32 squares of side 1.1 gets such a report on a 105x148 card. Grids with
  whole numbers never did.

### For the owner to decide
Each of these was seen, and is deliberate or isn't ruled out.
- **Some cards are refused an overlap at every pitch that was tried, though the refusal suggests a
  larger `--pitch`.** Take three frames, each a ring 0.8 mm thick, with radii of 10, 20 and 30 mm, on
  a 105x148 card with `--line 0.25 --overlap 0.04`. With no pitch, and with 2, 5 or 10, the finest
  strips are picked, and they allow no overlap. No option asks for wider strips. A larger pitch can
  even give narrower ones: the spiral gets 17 dots with `--pitch 6`, and 16 with `--pitch 10`.
- **The last strip can show beside the shut overlay** (in NOTES.md). A 4 x 6 inch card is such a case:
  `--card 101.6x152.4 --line 0.25` with three frames. Mounted too far left, within the overlap, the
  overlay leaves that much of the third frame bare down the card's right edge.
- **Some details are lost untold** (in NOTES.md), though rule 6 says that no shape is. With `--line
  0.25`, neither a diagonal of 0.2 x 84 mm nor a spike of 0.16 x 1.8 mm on a bold shape is reported.
- **Two runs at once into one folder can leave a mix of their sheets,** and both exit with 0. In 200
  tries, 3 left one run's picture beside the other's overlay. NOTES.md only warns of that for a kill.

### Tried, with nothing found
- **Reading frames.** 2,000 random frames, with every path command, shape, transform and fit, were
  compared with Chromium's drawing. Six differed, and each had a link inside a link, which isn't valid
  SVG. The last 1,200 had no such links, and all matched.
- **Overlap.** Many spellings, and the edge of its refusal. The most that a refusal offered was always
  accepted. On hundreds of random cards, the written overlay was slid over the written picture, at its
  place and off by the overlap both ways, and no slit showed another frame.
- **Lost shapes.** On those cards, each of about 115,000 lone shapes that didn't show had a ring.
- **Printing.** From Chromium, A4 and Letter both ways round at 96 to 4,800 dpi, and nine other
  papers. Each was one sheet, with the picture and the overlay at the same scale. The worst was
  `102x152`, which is 0.11% small.
- **Files.** Its own sheets as frames, a frame in the output folder by a hard or a soft link, pipes,
  empty and cut files, and a folder in place of each sheet. No frame or old sheet was lost.
- **Size.** 240 frames take 3 s. Three frames of 43,000 halftone dots take 11 s, and three of 42,000
  touching squares take 33 s.

## 2027-01-06, at a57432a

A second look at the same code, where the review above didn't go. Its findings aren't repeated.

### Bugs, worst first
Each frame is given twice, as in `stripes f.svg f.svg --card 105x148 --line 0.25 -o out`. Shapes that
are given bare go in `<svg viewBox="0 0 105 148">`.

**1. Many touching shapes of one color take minutes, where as many in two colors take seconds.** This
writes a black square as 300 x 300 pixels, as a pixel art export would:

    print('<svg viewBox="0 0 300 300">')
    for y in range(300):
        for x in range(300):
            print(f'<rect x="{x}" y="{y}" width="1" height="1"/>')
    print('</svg>')

- Right answer: a few seconds. The same 90,000 squares take 4 s as a red and black checkerboard,
  which is a far busier picture.
- It takes 153 s, with no sign of progress. At 200 x 200 it takes 30 s, so the time grows as the
  square of the number of shapes.
- Dense stippling does the same. Black dots of radius 0.6, strewn over 85 x 128 mm, take 8 s for
  20,000 and 154 s for 80,000. Three frames of a halftone of 43,000 dots take 9 s if the dots are
  apart, and 120 s if they run together.

**2. A wedge on a disc is printed with specks along its arc, which are then reported.** This is a
disc with an open mouth:

    <circle cx="50" cy="70" r="40" fill="navy"/>
    <path d="M50 70L82 46A40 40 0 0 1 82 94z" fill="white"/>

- Right answer: a bare mouth, and `Details: none found too narrow to survive`. The wedge's arc lies
  exactly on the circle, so the drawing has no navy there.
- picture.svg has lone navy dots across the mouth, such as `M2040 1261h1v1h-1z`. The report says
  `Details: 18 too narrow to survive`, such as `0.04 x 0.04 mm at 86.36 across, 53.38 down is finer
  than the printer's line`.
- A gold wedge does the same. A quarter that's turned on a disc, as for a spinning ball, gets no
  details upright and 22 with `rotate(30 50 70)`.

**3. Shapes that can't be seen in the frame are reported as lost.** Each of these gets `Details: 2 too
narrow to survive`, and the right answer is none, since nothing that shows is lost.

- A hairline that a later shape covers. It says `0.04 x 30.06 mm at 29.97 across, 19.98 down is finer
  than the printer's line`, though picture.svg is byte for byte that of the square alone. At
  `width="0.1"` it isn't reported.

      <rect x="30" y="20" width="0.01" height="30" fill="red"/>
      <rect x="10" y="10" width="50" height="50"/>

- A black speck on that black square, `<circle cx="30" cy="30" r="0.005"/>`. NOTES.md says that an
  outline that touches a surviving shape of its color is a tip, which is reported only from 2 mm.
- A straight curve, which has no inside: `<path d="M10 10C20 20 40 40 60 60"/>`. It says `50.04 x
  50.04 mm at 9.99 across, 9.99 down is finer than the printer's line`. `M10 10L60 60` isn't reported.

### For the owner to decide
Each of these was seen, and is deliberate or isn't ruled out.
- **Dropping frames can cut out half of a motion, and not thin it.** Take eight frames of a ball that
  crosses the card, `<circle cx="X" cy="60" r="5"/>` with X at 9, 21 and so on to 93. With `--card
  55x85 --line 0.3`, frames 5, 6, 7 and 8 are kept, so the ball never shows on the left half. Every
  other frame would keep the whole path. This follows NOTES.md: balls that don't overlap differ by
  the same amount however far apart they are, so rounding picks the drops. With `--card 105x148 --line
  0.5`, frames 1 to 5 are kept.
- **One slanted hairline can count as hundreds of details.** `<rect x="10" y="10" width="0.02"
  height="80" transform="rotate(-30 10 10)"/>` gives 693 in each frame, and the report lists specks of
  0.08 mm first. At `width="0.1"` it's one detail.
- **A blend of close colors is reported band by band,** though it prints well. Of 256 bands from red
  to yellow, each 0.2 mm tall, all are reported. On a round blend, the rings hide most of the frame in
  details.svg. Gradients are refused, so a blend is what a maker would turn to.
- **Frames in UTF-16 or Latin-1 are refused,** even for one accent in a comment, and so is a tag or an
  attribute whose name isn't ASCII. README.md doesn't say so.

### Tried, with nothing found
- **Dropping.** On 900 random cards of 2 to 12 frames, 390 of them with drops, the Frames and Dropped
  lines and the names in details.svg matched a separate model.
- **No overlap (12).** On those cards, every sheet and report was byte for byte that of 6011c28, the
  last commit before the ticket for `--overlap`.
- **Lining up.** On the 550 of them with `--page`, the Measure line matched the cut marks. README.md's
  step 3 found just one place where the bands close, and it was the first frame's.
- **The preview in Chromium,** stopped at each step, with and without an overlap, and on screens
  scaled by 1.25 and 1.5. Each step showed the right frame alone. A picture of 15 MB opened and printed.
- **Colors.** 86 spellings of fills and other properties were compared with Chromium. All that were
  accepted matched, but for three oddities: `rgb(10%,20,30)`, `hsl(120,100,25)` and
  `systemLanguage="none"` are drawn here, and not there.
- **Paths and options.** Output folders with `..`, links, odd names or a missing parent, sheets that
  are links, names that aren't UTF-8, a byte-order mark, and decimal commas. No frame was written over.
- **Other busy frames.** Engraved lines, fur, a sunburst, 20,000 triangles, a map that's mostly off
  the page and a deep zoom each took 22 s or less, for three frames.
