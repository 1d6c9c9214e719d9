# Notes

## Open questions
- **When must frames be dropped?** The spec doesn't say. Here, it's when one strip of each, at the
  printer's finest line, won't fit in the widest pitch (a slit and a bar). That's a fortieth of the
  card's width unless `--pitch` says otherwise, and never more than the overlay slides.
- **Are the first and last frames neighbors?** Here they are, since the overlay shows the first
  again right after the last. So either of them can be dropped.
- **How are frames given?** Here, as one SVG file each, which any drawing program can save.

## Rules that must always hold
1. Each strip shows exactly one of my frames, and the frames repeat in strict order.
2. Every strip is the same whole number of printer dots wide, even at the card's edge.
3. No strip, slit or bar is finer than my printer's finest line.
4. The overlay shows one frame at a time, all of its strips, and sliding it shows the next.
5. No frame is dropped if there's room for it. The one most like its neighbors goes first, and the
   rest stay in my order.
6. A shape never vanishes from a frame without my being told.
7. My frames' files are never written over.
