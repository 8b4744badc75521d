#!/bin/sh
# Reads a ledger of 42 MB, which is large enough for the one pass. Its notes are all blank.
set -e

printf 'bits 6\n0 space\n41 ABCDEFGHIJKLMNOPQRSTUVWXYZ\n' > table
printf 'account unsigned 36\nnote text 6\n' > layout
awk 'BEGIN { for (n = 0; n < 4096; n++) printf "%012o\n000000000000\n", 257 + 3 * n }' > words
"$PROGRAM" repack words -p five-right -o part
for _ in $(seq 1024); do cat part; done > tape

exits_with() {
  expected=$1 code=0
  shift
  "$PROGRAM" "$@" -t table -l layout || code=$?
  test "$code" = "$expected"
}

# Wherever the output goes, there are no records, the old files stay, and no draft is left.
check_undecided() {
  exits_with 4 detect tape > scores
  grep -qx 'packing: undecided (the file has no text)' scores
  for outputs in '' '-o out/rows' '-r out/report' '-o out/rows -r out/report' '-o /dev/stdout'; do
    exits_with 4 read tape $outputs > printed 2> err
    echo 'recover36: check the table and the layout, or give --packing' | cat scores - | cmp - err
    test ! -s printed
    cmp out/rows old
    cmp out/report old
    test "$(ls -A out | tr '\n' ' ')" = 'report rows '
  done
}

mkdir out
echo old | tee old out/rows > out/report
check_undecided
cat tape | exits_with 4 detect /dev/stdin > piped
cmp piped scores

# One more record has an A for its note, which doesn't count until its word is whole.
printf '\0\0\0\1\1\10\100\0\0' >> tape
check_undecided

printf '\0' >> tape
exits_with 0 read tape -o out/rows -r out/report
grep -qx 'packing: five-right (it clearly outscores the others)' out/report
test "$(tail -n 1 out/rows)" = "$(printf '4194304\t41943040\t0\t257\tA')"
