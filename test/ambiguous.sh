#!/bin/sh
# Reads 61 MB of weather readings in `five`, which is enough for the one pass. `nine` scores best.
. "$(dirname "$0")/common.sh"

cp "$examples/sixbit.table" table
printf 'station text 12\ndegrees text 6\n' > layout

# These are 50494, +17.9 and 55125, -18.0.
awk 'BEGIN {
  for (n = 0; n < 1020000; n++) {
    print "252024312400\n000000000000\n132127163100\n252521222500\n000000000000\n152130162000"
  }
}' | "$PROGRAM" repack /dev/stdin -p five -o half

cat half half > tape
check_undecided 'sound under nine, five, five-left'

# One doubt is enough to rule a packing out, even where no sample is taken. The argument is the
# last byte of a word in a record that's otherwise blank.
add_record() { printf "\\0\\0\\0\\0$1\\0\\0\\0\\0\\0\\0\\0\\0\\0\\0" >> tape; }

add_record '\001'
check_undecided 'sound under nine, five'

add_record '\020'
read_tape 1 -o out/rows -r out/report
check_chosen nine out/report
