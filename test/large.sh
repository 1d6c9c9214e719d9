#!/bin/sh
# The spiral example, and then the largest card on the finest printer.
set -eu

"$PROGRAM" "$(dirname "$0")"/../examples/spiral/*.svg --card 120x120 --line 0.25 --out card > said
grep -qF 'Strips:  0.25 mm (6 dots at 600 dpi)' said
grep -qF 'Details: none found' said

echo '<svg viewBox="0 0 9 9"><circle cx="3" cy="4" r="2"/></svg>' > left.svg
echo '<svg viewBox="0 0 9 9"><circle cx="6" cy="4" r="2"/></svg>' > right.svg
"$PROGRAM" left.svg right.svg --card 1000x1000 --dpi 10000 --line 0.001 --slide 1000 --out big > said
grep -qF '2,460 dots at 10000 dpi' said
grep -qF 'viewBox="0 0 393700 393700"' big/picture.svg

# The widest overlay, on a card whose one dot of height isn't a round number of millimeters.
echo '<svg viewBox="0 0 9 9"/>' > blank.svg
"$PROGRAM" blank.svg blank.svg --card 1000x0.003 --dpi 9999 --line 0.001 --slide 1000 --pitch 999 --out thin > said
grep -qF 'width="999.99894mm" height="0.00254mm"' thin/picture.svg
grep -qF 'viewBox="0 0 393661 1" preserveAspectRatio="none"' thin/picture.svg
grep -qF 'width="3995.982158mm"' thin/overlay.svg
