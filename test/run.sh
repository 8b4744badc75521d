#!/bin/sh
# Runs the built program, $PROGRAM, on real files and pipes. It starts in an empty folder.
set -e

# Any bytes are valid in the nine-byte packing, so a listing has to bring all of them back. The
# size leaves an incomplete final word, which makes the exit code 1.
seq 1 200000 | head -c 1000003 > data
code=0
"$PROGRAM" words data -p nine -o listing 2> err || code=$?
test "$code" = 1
cat listing | "$PROGRAM" repack /dev/stdin -p nine | cmp - data

printf 'TAPE0' | "$PROGRAM" words /dev/stdin -p nine > listing
printf '250405202123\n# byte 4 ends with 4 zero bits of padding\n' | cmp - listing

# The source is safe under any of its names.
cp data original
ln -s data link
for name in link /dev/stdin; do
  code=0
  "$PROGRAM" words $name -p nine -o data < data 2> err || code=$?
  test "$code" = 2
  grep -q overwrite err
  cmp data original
done

# Nor is it emptied if the command that should have listed it fails.
for name in data link; do
  code=0
  "$PROGRAM" words data -p fife 2> /dev/null |
    "$PROGRAM" repack /dev/stdin -p nine -o $name 2> err || code=$?
  test "$code" = 2
  grep -q 'no words' err
  cmp data original
done

# The report doesn't replace the records, even through a link to a file that doesn't exist yet.
printf 'bits 6\n41 A\n' > table
printf 'name text 6\n' > layout
printf '!!!!!!' > tape
printf 'record\tbyte\tdoubts\tname\n0\t0\t0\tAAAAAA\n' > rows
ln -s new ahead
for outputs in '-o ahead -r new' '-o new -r ahead'; do
  code=0
  "$PROGRAM" read tape -t table -l layout -p six $outputs 2> err || code=$?
  test "$code" = 2
  grep -q overwrite err
  cmp new rows
  rm new
done

# On one screen, the records come between the report's heading and its totals.
{ echo 'packing: six (it was given)'; cat rows; echo '1 record, 0 doubtful, in 0 stretches'; } > screen
"$PROGRAM" read tape -t table -l layout -p six 2>&1 | cmp - screen

# A report that can't be printed is lost output, even if the records could be saved.
code=0
"$PROGRAM" read tape -t table -l layout -p six -o saved 2> /dev/full || code=$?
test "$code" = 3
test ! -e saved

# The report doesn't replace records that the shell is sending to the same file.
code=0
"$PROGRAM" read tape -t table -l layout -p six -r both > both 2> err || code=$?
test "$code" = 2
grep -q overwrite err
