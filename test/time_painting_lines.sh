#!/bin/sh
# Times the filling of shapes, on frames of 4,000 level lines. Each takes a second or two, or half a
# minute if painting a line costs as much as all those before it.
set -eu

check() {
  echo "<svg viewBox='0 0 200 8000'>$1</svg>" > frame.svg
  timeout 15 "$PROGRAM" frame.svg frame.svg --card 20x800 --dpi 254 --line 0.1 --out card > said
  grep -qF 'Details: none found' said
}

check "$(seq -f "<rect y='%g' width='200' height='1'/>" 0 2 7998)"
check "<path d='$(seq -f 'M0 %gh200v1H0z' 0 2 7998)'/>"

# Lines that are painted over others, and lines that are cut out of a background.
check "$(seq -f "<rect y='%g' width='200' height='1'/>" 0 2 7998)
  $(seq -f "<rect y='%g' width='200' height='1' fill='red'/>" 7998 -2 0)"
check "<rect width='200' height='8000'/>
  $(seq -f "<rect y='%g' width='200' height='1' fill='white'/>" 0 2 7998)"
