#!/bin/sh
# Reads files of 63 MB whose samples say one thing, and whose other bytes say another. A sample is
# the first 16,384 of every 245,760 bytes, as a test in src/scoring.stet checks.
. "$(dirname "$0")/common.sh"

letters_table > table
adams_layout > layout

# Makes a tape of 16,440 bytes that are sampled and 229,320 that aren't, over and over.
make_tape() {
  copies 256 sampled rest > tape
  test "$(wc -c < tape)" = $((256 * 245760))
}

# The outputs have to be those of `-p five`, with the whole file's scores as the report's heading.
check_five() {
  read_tape 1 -o out/rows -r out/report
  read_tape 1 -p five > rows 2> report
  detect_tape 0 > scores
  check_chosen five scores
  cmp out/rows rows
  tail -n +2 report | cat scores - | cmp - out/report
  test "$(grep -c "$(printf '\t0\tADAMS\t1921\t-250$')" out/rows)" = $((256 * 22932))
  check_no_drafts
}

mkdir out

# The samples suggest `six`.
adams_records 1370 six > sampled
adams_records 22932 five > rest
make_tape
check_five

# A printed report can't be taken back, so it mustn't be begun under the samples' packing.
read_tape 1 -o saved 2> printed
cmp saved out/rows
cmp printed out/report

# They suggest nothing.
head -c 16440 /dev/zero > sampled
make_tape
check_five

# They suggest `six`, but no packing fits the rest.
adams_records 1370 six > sampled
head -c 229320 /dev/zero | tr '\0' '\377' > rest
make_tape
check_undecided 'none clearly outscores the others'
