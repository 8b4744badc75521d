#!/bin/sh
# Reads files of 63 MB whose samples say one thing, and whose other bytes say another. A sample is
# the first 16,384 of every 245,760 bytes, as a test in src/detection.stet checks.
set -e

printf 'bits 6\n0 space\n41 ABCDEFGHIJKLMNOPQRSTUVWXYZ\n' > table
printf 'name text 6\nyear unsigned 18 1900..1999\nsum signed 18\n' > layout

# Prints this many copies of ADAMS, 1921, -250 in a packing.
records() {
  awk -v count="$1" 'BEGIN { while (count--) print "414441556300\n003601777406" }' > words
  "$PROGRAM" repack words -p "$2"
}

# Makes a tape of 16,440 bytes that are sampled and 229,320 that aren't, over and over.
make_tape() {
  for _ in $(seq 256); do cat sampled rest; done > tape
  test "$(wc -c < tape)" = $((256 * 245760))
}

exits_with() {
  expected=$1 code=0
  shift
  "$PROGRAM" "$@" -t table -l layout || code=$?
  test "$code" = "$expected"
}

# The outputs have to be those of `-p five`, with the whole file's scores as the report's heading.
check_five() {
  exits_with 1 read tape -o out/rows -r out/report
  exits_with 1 read tape -p five > rows 2> report
  exits_with 0 detect tape > scores
  grep -qx 'packing: five (it clearly outscores the others)' scores
  cmp out/rows rows
  tail -n +2 report | cat scores - | cmp - out/report
  test "$(grep -c "$(printf '\t0\tADAMS\t1921\t-250$')" out/rows)" = $((256 * 22932))
  test "$(ls -A out | tr '\n' ' ')" = 'report rows '
}

mkdir out

# The samples suggest `six`.
records 1370 six > sampled
records 22932 five > rest
make_tape
check_five

# A printed report can't be taken back, so it mustn't be begun under the samples' packing.
exits_with 1 read tape -o saved 2> printed
cmp saved out/rows
cmp printed out/report

# They suggest nothing.
head -c 16440 /dev/zero > sampled
make_tape
check_five

# They suggest `six`, but no packing fits the rest. The old outputs stay, and no draft is left.
records 1370 six > sampled
head -c 229320 /dev/zero | tr '\0' '\377' > rest
make_tape
echo old | tee old out/rows > out/report
exits_with 4 read tape -o out/rows -r out/report 2> err
exits_with 4 detect tape > scores
echo 'recover36: check the table and the layout, or give --packing' | cat scores - | cmp - err
cmp out/rows old
cmp out/report old
test "$(ls -A out | tr '\n' ' ')" = 'report rows '
