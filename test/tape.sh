#!/bin/sh
# Recovers a full reel's worth of records, about 150 MB, from each packing.
. "$(dirname "$0")/common.sh"

letters_table '20 0123456789' > table
printf 'name text 12\nyear unsigned 18 1900..1999\nsum signed 18\n' > layout

# These are ADAMS JOHN, 1921, -250 and LI WEI, 1941, 7.
printf '%s\n' 414441556300 525750560000 003601777406 545100674551 000000000000 003625000007 > words
printf 'ADAMS JOHN\t1921\t-250\nLI WEI\t1941\t7\n' > rows

# Makes a file a little over 5 million times as long.
enlarge() {
  cat "$1" "$1" "$1" "$1" "$1" > longer
  for _ in 1 2 3 4 5 6 7 8 9 10; do
    cat longer longer longer longer > "$1"
    mv "$1" longer
  done
  mv longer "$1"
}

enlarge rows
for packing in nine five five-left five-right six; do
  "$PROGRAM" repack words -p $packing -o tape
  enlarge tape
  read_tape 0 -r report | tail -n +2 | cut -f 4- | cmp - rows
  check_chosen $packing report
  grep -qx '10,485,760 records, 0 doubtful, in 0 stretches' report
done

# Plain files are written by every core at once, in the pass that scores the packings. They have
# to match what a pipe gets.
read_tape 0 -o saved -r saved-report
tail -n +2 saved | cut -f 4- | cmp - rows
cmp saved-report report
"$PROGRAM" words tape -p six -o listing
"$PROGRAM" repack listing -p six -o saved
cmp saved tape

# The longest record that a layout allows, with every one of its characters unknown.
printf 'all text 1572864\n' > layout
head -c 3145728 /dev/zero | tr '\0' '\077' > tape
count=$(read_tape 1 -p six 2>&1 > rows | grep -c 'unknown character 77')
test "$count" = 3145728
