#!/bin/sh
# Runs the built program, $PROGRAM, on real files and pipes. It starts in an empty folder.
set -e

# Any bytes are valid in the nine-byte packing, so a listing has to bring all of them back. The
# size leaves an incomplete final word, which makes the exit code 1.
seq 1 200000 | head -c 1000003 > data
code=0
"$PROGRAM" words data -p nine -o listing 2> err || code=$?
test "$code" = 1
cat listing | "$PROGRAM" repack /dev/stdin -p nine | cmp - data

# The source is safe under any of its names.
cp data original
ln -s data link
for name in link /dev/stdin; do
  code=0
  "$PROGRAM" words $name -p nine -o data < data 2> err || code=$?
  test "$code" = 2
  grep -q overwrite err
  cmp data original
done
