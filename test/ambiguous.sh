#!/bin/sh
# Reads 61 MB of weather readings in `five`, which is enough for the one pass. `nine` scores best.
set -e

cat > table << 'END'
bits 6
00 space
01 !"#$%&'()*+,-./0123456789:;<=>?@ABCDEFGHIJKLMNOPQRSTUVWXYZ[\]^_
END
printf 'station text 12\ndegrees text 6\n' > layout

# These are 50494, +17.9 and 55125, -18.0.
awk 'BEGIN {
  for (n = 0; n < 1020000; n++) {
    print "252024312400\n000000000000\n132127163100\n252521222500\n000000000000\n152130162000"
  }
}' | "$PROGRAM" repack /dev/stdin -p five -o half

exits_with() {
  expected=$1 code=0
  shift
  "$PROGRAM" "$@" -t table -l layout || code=$?
  test "$code" = "$expected"
}

# Wherever the output goes, there are no records, the old files stay, and no draft is left.
check_undecided() {
  exits_with 4 detect tape > scores
  grep -qx "packing: undecided (sound under $1)" scores
  cat tape | exits_with 4 detect /dev/stdin > piped
  cmp piped scores
  for outputs in '' '-o out/rows' '-r out/report' '-o out/rows -r out/report'; do
    exits_with 4 read tape $outputs > printed 2> err
    echo 'recover36: check the table and the layout, or give --packing' | cat scores - | cmp - err
    test ! -s printed
    cmp out/rows old
    cmp out/report old
    test "$(ls -A out | tr '\n' ' ')" = 'report rows '
  done
}

mkdir out
echo old | tee old out/rows > out/report
cat half half > tape
check_undecided 'nine, five, five-left'

# One doubt is enough to rule a packing out, even where no sample is taken. The argument is the
# last byte of a word in a record that's otherwise blank.
add_record() { printf "\\0\\0\\0\\0$1\\0\\0\\0\\0\\0\\0\\0\\0\\0\\0" >> tape; }

add_record '\001'
check_undecided 'nine, five'

add_record '\020'
exits_with 1 read tape -o out/rows -r out/report
grep -qx 'packing: nine (it clearly outscores the others)' out/report
