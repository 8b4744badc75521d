#!/bin/sh
# Reads a ledger of 42 MB, which is large enough for the one pass. Its notes are all blank.
. "$(dirname "$0")/common.sh"

letters_table > table
printf 'account unsigned 36\nnote text 6\n' > layout
awk 'BEGIN { for (n = 0; n < 4096; n++) printf "%012o\n000000000000\n", 257 + 3 * n }' > words
"$PROGRAM" repack words -p five-right -o part
copies 1024 part > tape

check_undecided 'the file has no text'

# One more record has an A for its note, which doesn't count until its word is whole.
printf '\0\0\0\1\1\10\100\0\0' >> tape
check_undecided 'the file has no text'

printf '\0' >> tape
read_tape 0 -o out/rows -r out/report
check_chosen five-right out/report
test "$(tail -n 1 out/rows)" = "$(printf '4194304\t41943040\t0\t257\tA')"
