#!/bin/sh
# Reads from real pipes, and writes to pipes and devices.
. "$(dirname "$0")/common.sh"

# Any bytes are valid in the nine-byte packing, so a listing has to bring all of them back. The
# size leaves an incomplete final word, which makes the exit code 1.
seq 1 200000 | head -c 1000003 > data
exits_with 1 words data -p nine -o listing 2> err
cat listing | pack nine | cmp - data

printf 'TAPE0' | exits_with 0 words /dev/stdin -p nine > listing
printf '250405202123\n# byte 4 ends with 4 zero bits of padding\n' | cmp - listing

# A file isn't emptied if the command that should have listed it into a pipe fails.
cp data original
ln -s data link
for name in data link; do
  "$PROGRAM" words data -p fife 2> /dev/null |
    exits_with 2 repack /dev/stdin -p nine -o $name 2> err
  grep -q 'no words' err
  cmp data original
done

# On one screen, the records come between the report's heading and its totals.
one_record
{ echo 'packing: six (it was given)'; cat rows; echo '1 record, 0 doubtful, in 0 stretches'; } > screen
read_tape 0 -p six 2>&1 | cmp - screen

# A report that can't be printed is lost output, even if the records could be saved.
read_tape 3 -p six -o saved 2> /dev/full
test ! -e saved
