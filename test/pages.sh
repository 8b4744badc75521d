#!/bin/sh
# Searches undamaged files of about 150 MB, whose records are pages of 512 words. Nearly all of the
# work is under the four wrong packings.
. "$(dirname "$0")/common.sh"

cp "$examples/sixbit.table" full
letters_table '16 .' '20 0123456789' > short
echo 'page text 3072' > layout

# Its arguments are a packing, a number of pages, and how many characters of each are written on.
pages() {
  awk -v count="$2" -v used="$3" 'BEGIN {
    line = "THE OFFICE PAID THE TOTAL FOR FISCAL YEAR 1974. "
    for (c = 32; c < 96; c++) code[sprintf("%c", c)] = c - 32
    for (at = 0; at < 3072; at++) {
      page = page sprintf("%02o", at < used ? code[substr(line, at % 48 + 1, 1)] : 0)
      if (at % 6 == 5) page = page "\n"
    }
    while (count--) printf "%s", page
  }' | pack "$1"
}

# Its arguments are a packing and a table. It reads 600 copies of its standard input. The limit is
# on processor time, so that a busy machine doesn't matter.
check() {
  cat > part
  copies 600 part > tape
  (ulimit -t 60; "$PROGRAM" read tape -t "$2" -l layout --resync -o rows -r report)
  check_chosen "$1" report
  "$PROGRAM" read tape -t "$2" -l layout -p "$1" 2> /dev/null | cmp - rows
}

# Under a wrong packing, the doubts may be everywhere, in a few words of each page, or pages apart.
# Twelve blank pages also give it thousands of fits, one of which is in step.
pages five 100 3072 | check five full
pages five 100 3072 | check five short
pages six 100 48 | check six full
pages five-left 100 48 | check five-left short
for _ in $(seq 10); do pages nine 4 3072; pages nine 6 0; done | check nine short
for _ in $(seq 6); do pages five-right 4 3072; pages five-right 12 0; done | check five-right short

# The longest record that a layout allows has half a million fits under `five-right`.
echo 'volume text 1572864' > layout
pages five 128 3072 | check five full
