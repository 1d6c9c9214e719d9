# Notes

## Open questions
- **When must frames be dropped?** The spec doesn't say. Here, it's when one strip of each, at the
  printer's finest line, won't fit in the widest pitch (a slit and a bar). That's a fortieth of the
  card's width unless `--pitch` says otherwise, and never more than the overlay slides.
- **Are the first and last frames neighbors?** Here they are, since the overlay shows the first
  again right after the last. So either of them can be dropped.
- **How are frames given?** Here, as one SVG file each, which any drawing program can save.
- **How fine can a sliver be, and still count as a shape?** A whole outline always counts. So does a
  part of one, or a gap, that's a tenth of a dot wide and about three dots long. Rounded numbers leave
  finer seams between shapes that are meant to meet, and warning of each would bury the rest. Anything
  finer or shorter is reported only if it's at the middle of one of an outline's edges (about eight
  are tried), and no edge's middle shows in the dots.
- **Should a slanted line be measured straight across itself?** Here it's measured along the printer's
  rows and columns, where a line at 45 degrees is 1.4 times as wide. So with `--line 0.25`, a straight
  diagonal of 0.2 mm can go unreported. Measuring at every angle would catch it.
- **Must the four sheets change together even if the run is killed?** Here they're put in place one
  after another, so a kill in that instant could leave a new picture beside an old overlay. Ruling
  that out would take a new folder for each run.

## Rules that must always hold
1. Each strip shows exactly one of my frames, and the frames repeat in strict order.
2. Every strip is the same whole number of printer dots wide, even at the card's edge.
3. No strip, slit or bar is finer than my printer's finest line.
4. The overlay shows one frame at a time, all of its strips, and sliding it shows the next.
5. No frame is dropped if there's room for it. The one most like its neighbors goes first, and the
   rest stay in my order.
6. A shape never vanishes from a frame without my being told.
7. My frames' files are never written over.

## Other rules
- Two frames differ by their red, green and blue, summed over every dot. If several are equally like
  their neighbors, the last of them is dropped.
- A detail is lost where it's less than a finest line tall, and where none of its frame's strips holds
  a finest line's width of what's tall enough. Gaps between shapes count, but bare paper at the card's
  edge doesn't. Lost dots of one color that touch are one detail.
- The tip or neck of a shape that otherwise survives is reported only if it's 2 mm tall or more, or
  its too fine parts span 2 mm across. A whole outline is reported however small it is, unless it
  touches a surviving shape of its color, and so is a tip of that.
- Widths of strip are compared by the number of dots in the details that they'd lose.
- Lost details are warnings. They aren't thickened or erased, and the run still succeeds.
- The card's size is rounded down to whole dots. What's left at its right edge after the last whole
  strip stays blank.
- White is bare paper. What's off a frame's page, or hidden in its file, isn't printed. A page that
  would be thinner than a dot is refused.
- A tag is SVG if its namespace is, whatever its prefix, or if it has none. Other tags are an
  editor's data, and are passed over.
- A frame is refused if it has a script, an animation, default attributes, an entity that isn't
  plain text, an attribute given twice or a second drawing.
- A style is read as CSS is. It's refused if it can't be read, or has a property that's neither
  drawn nor known to leave solid fills alone, such as `r`, `translate` or a colored background.
- A transform on the page itself is refused, unless it changes nothing. In a style, a transform may
  only have `matrix` and `scale`, with commas.
- Lengths go up to 1000 mm, in steps of a thousandth.
- A run replaces the four sheets in its folder. All are written before any is put in place, so a full
  disk leaves the old set. A kill can leave hidden, unfinished copies, which the next run clears.
- The exit code is 2 for a bad option or frame, and 3 if the sheets can't be saved.
