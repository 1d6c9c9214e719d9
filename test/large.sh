#!/bin/sh
# The spiral example, and then the largest card on the finest printer.
set -eu

"$PROGRAM" "$(dirname "$0")"/../examples/spiral/*.svg --card 120x120 --line 0.25 --out card > said
grep -qF 'Strips:  0.25 mm (6 dots at 600 dpi)' said
grep -qF 'Details: none found' said

# Its strips allow no overlap, but the pitch that the refusal names does, and drops no frame.
"$PROGRAM" "$(dirname "$0")"/../examples/spiral/*.svg --card 120x120 --line 0.25 --overlap 0.04 --out card 2> said && exit 1
pitch=$(sed -n 's/.*Try --pitch //p' said)
"$PROGRAM" "$(dirname "$0")"/../examples/spiral/*.svg --card 120x120 --line 0.25 --overlap 0.04 --pitch "$pitch" --out card > said
test "$(grep -c Dropped said)" = 0

echo '<svg viewBox="0 0 9 9"><circle cx="3" cy="4" r="2"/></svg>' > left.svg
echo '<svg viewBox="0 0 9 9"><circle cx="6" cy="4" r="2"/></svg>' > right.svg
"$PROGRAM" left.svg right.svg --card 1000x1000 --dpi 10000 --line 0.001 --slide 1000 --out big > said
grep -qF '2,460 dots at 10000 dpi' said
grep -qF 'viewBox="0 0 393700 393700"' big/picture.svg

# The most overlap that those strips allow leaves slits of two dots.
"$PROGRAM" left.svg right.svg --card 1000x1000 --dpi 10000 --line 0.001 --slide 1000 --overlap 3.121 --out lapped > said
cmp big/picture.svg lapped/picture.svg
grep -qF 'd="M1231 0h4918v393700h-4918zM6151 0h4918v' lapped/overlay.svg

# Any more is refused, and the search for a pitch goes through every width of strip that it tries.
"$PROGRAM" left.svg right.svg --card 1000x1000 --dpi 10000 --line 0.001 --slide 1000 --overlap 3.2 --out lapped 2> said && exit 1
grep -qF 'at most 3.121 mm. Try --pitch' said

# The most copies, on the largest page. The piece is written once, and not a thousand times.
"$PROGRAM" left.svg right.svg --card 18x18 --dpi 10000 --line 0.001 --slide 1 --page 1000x1000 --copies 1000 --out many > said
grep -qF '1 of picture.svg (1000 to a page) and 2 of overlay.svg (992 to a page)' said
test "$(grep -c '<use' many/picture.svg)" = 1000
test "$(wc -c < many/picture.svg)" -lt 1000000

# The widest overlay, on a card whose one dot of height isn't a round number of millimeters.
echo '<svg viewBox="0 0 9 9"/>' > blank.svg
"$PROGRAM" blank.svg blank.svg --card 1000x0.003 --dpi 9999 --line 0.001 --slide 1000 --pitch 999 --out thin > said
grep -qF 'width="999.99894mm" height="0.00254mm"' thin/picture.svg
grep -qF 'viewBox="0 0 393661 1" preserveAspectRatio="none"' thin/picture.svg
grep -qF 'width="3995.982158mm"' thin/overlay.svg
code=0
"$PROGRAM" blank.svg blank.svg --card 1000x0.003 --dpi 9999 --line 499 --slide 1000 --pitch 999 --page A4 --margin 1000 --out thin 2> said || code=$?
test "$code" = 2
grep -qF 'more than --page takes' said

# A picture of over 64 MiB still waits for the other sheets, the last of which can't be saved here.
slants=$(for at in 0 1 2 3 4 5 6 7; do printf 'M0 %dl99 60v2l-99-60z' $((3 * at)); done)
echo "<svg viewBox='0 0 99 99'><path d='$slants'/></svg>" > slants.svg
mkdir -p full/details.svg
echo old > full/picture.svg
code=0
"$PROGRAM" slants.svg slants.svg --card 1000x1000 --dpi 10000 --line 0.001 --pitch 0.006 --out full 2> said || code=$?
test "$code" = 3
grep -qF details.svg said
test "$(cat full/picture.svg)" = old
test "$(ls -A full | wc -l)" = 2
