#!/bin/sh
# Runs the built program, $PROGRAM, in an empty folder.
set -eu
umask 022

echo '<svg viewBox="0 0 9 9"><circle cx="3" cy="4" r="2"/></svg>' > left.svg
echo '<svg viewBox="0 0 9 9"><circle cx="6" cy="4" r="2"/></svg>' > right.svg
"$PROGRAM" left.svg right.svg --card 90x90 --line 0.2 --out cards/ball > said
grep -q 'Frames:  left.svg, right.svg' said
test -s cards/ball/picture.svg
test -s cards/ball/overlay.svg
ls -l cards/ball/picture.svg | grep -q "^-rw-r--r--"

# A frame is safe even if it's given by another name.
ln -s cards/ball/picture.svg link.svg
cp link.svg before
code=0
"$PROGRAM" left.svg link.svg --card 90x90 --line 0.2 --out cards/ball 2> said || code=$?
test "$code" = 2
grep -q 'would replace' said
cmp before link.svg
