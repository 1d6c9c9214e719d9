#!/bin/sh
# Times the search for lost details, on frames of very many shapes. Each takes a few seconds, or
# minutes if a shape costs as much as all the others.
set -eu

# Reads a frame's shapes, for a page of the size that's given.
check() {
  { echo "<svg viewBox='0 0 $1'>"; cat; echo '</svg>'; } > frame.svg
  timeout 40 "$PROGRAM" frame.svg frame.svg --card 105x148 --line 0.25 --out card > said
}

# Prints a format for each of 300 x 300 squares.
grid() {
  awk -v format="$1\n" 'BEGIN { for (at = 0; at < 90000; at++) printf format, at % 300, int(at / 300) }'
}

# Prints a format for so many places that are strewn over 85 x 128.
strew() {
  awk -v count="$1" -v format="$2\n" 'BEGIN {
    for (at = 0; at < count; at++) printf format, 10 + 85 * rand(), 10 + 128 * rand()
  }'
}

grid "<rect x='%d' y='%d' width='1' height='1'/>" | check '300 300'
grep -qF 'Details: none found' said
strew 40000 "<circle cx='%.3f' cy='%.3f' r='0.6'/>" | check '105 148'

# The same goes for outlines of one path, for shapes that others hide, for those under an outline of
# very many edges, and for those that are all lost.
{ echo "<path d='"; grid 'M%d %dh1v1h-1z'; echo "'/>"; } | check '300 300'
grep -qF 'Details: none found' said
{
  strew 20000 "<circle cx='%.3f' cy='%.3f' r='0.6' fill='red'/>"
  grid "<rect x='%d' y='%d' width='1' height='1'/>"
} | check '300 300'
grep -qF 'Details: none found' said
{
  strew 20000 "<circle cx='%.3f' cy='%.3f' r='0.6' fill='red'/>"
  echo "<polygon points='"
  awk 'BEGIN { for (at = 0; at < 200000; at++) print 52 + 99 * cos(at / 31831), 74 + 99 * sin(at / 31831) }'
  echo "'/>"
} | check '105 148'
grep -qF 'Details: none found' said
strew 80000 "<rect x='%.3f' y='%.3f' width='0.01' height='0.2'/>" | check '105 148'
grep -q 'Details: [0-9]\{6\} too narrow' said
