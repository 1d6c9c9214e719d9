# Notes

## Rules that must always hold
1. Each strip shows exactly one of my frames, and the frames repeat in strict order.
2. Every strip is the same whole number of printer dots wide, even at the card's edge.
3. No strip, slit, bar or mark is finer than my printer's finest line.
4. The overlay has a slit over the middle of each of one frame's strips, and sliding it shows the next
   frame. Through the slits I see just one frame, even when the overlay is off that frame's place by
   as much as the bars overlap, to the left or the right.
5. No frame is dropped if there's room for it. The one most like its neighbors goes first, and the
   rest stay in my order. Frames that are all equally alike are thinned along the whole motion.
6. A shape never vanishes from a frame without my being told, and one that prints whole is never
   reported as lost.
7. My frames' files are never written over.
8. Each piece on a page is, dot for dot, my card's picture or overlay, and starts on a whole dot. The
   strips, frames, preview and details don't depend on the page.
9. Nothing is printed in the margin, and no piece or mark lies on another piece.
10. The picture's page and the overlay's lie the same way. Printed from a browser with its default
    settings, an A4 or Letter page is one sheet, within a thousandth of true size.
11. The strips, the picture, the pitch and the overlay's size don't depend on `--overlap`.
12. A pitch that a refusal names works when I use it. It keeps at least as many frames as the refused
    card did, and may keep more.

## Other rules
- A slit and a bar together never take up more than the overlay slides, even if that costs frames.
- The first and last frames are neighbors, so either of them can be dropped.
- Two frames differ by their red, green and blue, summed over every dot. How unlike its neighbors a
  frame is, is the sum of its differences from the two of them.
- Widths of strip are compared by the number of dots in the details that they'd lose with no overlap.
- What's left at the card's right edge after the last whole strip stays blank.
- A run replaces the four sheets in its folder. All are written before any is put in place, so a full
  disk leaves the old set. A kill can leave hidden, unfinished copies, which the next run clears.
- The exit code is 2 for a bad option or frame, and 3 if the sheets can't be saved.

### Reading frames
- White is bare paper. What's off a frame's page, or hidden in its file, isn't printed. A page that
  would be thinner than a dot is refused.
- A tag is SVG if its namespace is, whatever its prefix, or if it has none. Other tags are an
  editor's data, and are passed over.
- A frame is refused if it has a script, an animation, default attributes, an entity that isn't
  plain text, an attribute given twice or a second drawing.
- A style is read as CSS is. It's refused if it can't be read, or has a property that's neither
  drawn nor known to leave solid fills alone, such as `r`, `translate` or a colored background.
- A `width` or `height` of `100%` in the page's own style counts in place of that attribute. If
  there's no viewBox, the attributes still give the drawing's size. Any other size in a style is
  refused.
- A transform on the page itself is accepted if it changes nothing. In a style, a transform may only
  have `matrix` and `scale`, with commas.

### Lost details
- Lost details are warnings. They aren't thickened or erased, and the run still succeeds.
- A detail is lost where it's less than a finest line tall, and where no slit shows a finest line's
  width of what's tall enough, with the overlay at its frame's place. Gaps between shapes count, but
  bare paper at the card's edge doesn't. Lost dots of one color that touch are one detail.
- The tip or neck of a shape that otherwise survives is reported only if it's 2 mm tall or more, or
  its too fine parts span 2 mm across. A whole outline is reported however small it is, unless it
  touches a surviving shape of its color, and so is a tip of that.
- A part of an outline, or a gap, counts as a shape if it's a tenth of a dot wide and about three dots
  long. Anything finer or shorter is reported only if it's at the middle of one of an outline's edges
  (about eight are tried, and a curve counts as several), and no edge's middle shows in the dots.
- An outline that covers no dot's center is reported, even under another color, unless every dot that
  it passes through has its ink. A hole is reported even then.
- A gap that's too fine to count as a shape, and lies between shapes or at the page's edge, is a seam
  and no loss. It's reported only if it covers a dot's center, or if it shows a shape whose ink is
  printed nowhere about it.
- A slanted line is measured along the printer's rows and columns. So with `--line 0.25`, a straight
  diagonal of 0.2 mm can go unreported.

### With `--overlap`
- The bars grow in overlay.svg, in an overlay's bands and in the preview, but not past the overlay's
  edge.
- In the preview, a bar's edge that falls within a pixel is blended, so that the card dims evenly.
- The report's Overlay line gives a slit between two bars, and a bar between two slits.
- The pitch that a refusal names is the first that's found to allow the whole overlap. It's just long
  enough for its strips, to a thousandth of a millimeter, and may be shorter than the one given.

### With `--page`
- The page is rounded down to whole dots, and the margin up. A *step* is 3 mm or `--line`, whichever
  is more, rounded up to whole dots.
- Each piece (a picture or an overlay) has its own border, two steps wide. Bordered pieces sit upright
  and edge to edge, row by row from the margin's top left corner. A page holds `--copies` pieces or
  as many as fit, whichever is fewer.
- The page's width and height may be swapped. Of the ways in which an overlay fits, the one taken
  needs fewer transparencies, then fewer card sheets, and then is the one given.
- If an overlay fits neither way, the refusal gives the smallest page that would do, to a thousandth
  of a millimeter, and says so if that's more than `--page` takes. `--margin` and `--copies` are
  refused without `--page`, even at their default values.
- Marks are black, and lie in the border's outer step. Each corner has two cut marks, a step long and
  `--line` thick in whole dots, one along each edge's line and just outside it.
- Above and below each piece is a band, a step tall, of the first kept frame's strips or of the
  overlay's bars, with their overlap. One that comes less than a step from the piece's left or right
  edge is left out.
- The report gives the page's size as it was asked for, unrounded.
