#!/bin/sh
# Shortens the reports of large files, by each way that `read` has of writing them.
set -e

printf 'bits 6\n0 space\n41 ABCDEFGHIJKLMNOPQRSTUVWXYZ\n' > table
printf 'name text 6\nyear unsigned 18 1900..1999\nsum signed 18\n' > layout

# Prints this many records of ADAMS in `six`, with this year in octal.
records() {
  awk -v count="$1" -v year="$2" 'BEGIN { while (count--) print "414441556300\n" year "777406" }' |
    "$PROGRAM" repack /dev/stdin -p six
}

# Runs the program, which has to find doubts.
recover() {
  code=0
  "$PROGRAM" read tape -t table -l layout "$@" || code=$?
  test "$code" = 1
}

# The one pass needs a file of 32 MB. A piece has about 22,000 records, so the limit is reached in
# the second piece of each long stretch.
records 1000000 003601 > sound
records 100000 000001 > wrong
{ cat wrong sound; head -c 24 wrong; cat sound sound wrong; } > tape
recover -o rows -r full
awk '
  /^stretch/ { if (seen > 30000) print "  70,000 more doubts not listed"; seen = 0 }
  !/^  record/ || ++seen <= 30000
' full > expected
test "$(grep -c 'not listed' expected)" = 2

# Takes the names of the records and the report.
check() {
  cmp "$1" rows
  cmp "$2" expected
  rm "$1" "$2"
}

recover --brief 30000 -o saved -r report
check saved report
recover --brief 30000 -o saved 2> printed
check saved printed
recover --brief 30000 --resync -r report > printed
check printed report

# A full reel with parity, at the largest limit.
printf 'name text 48\n' > layout
head -c 150000000 /dev/zero | tr '\0' '\141' > tape
recover -p six --brief 1000000 -o saved -r report
test "$(grep -c '^  record' report)" = 1000000
cat > expected << END
  24,000,000 more doubts not listed
stretch 1 has 25,000,000 doubts in records 0 to 3124999, bytes 0 to 149999999
3,125,000 records, 3,125,000 doubtful, in 1 stretch
END
tail -n 3 report | cmp - expected
