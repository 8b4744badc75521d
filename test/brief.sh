#!/bin/sh
# Shortens the reports of large files, by each way that `read` has of writing them.
. "$(dirname "$0")/common.sh"

letters_table > table
adams_layout > layout

# The one pass needs a file of 32 MB. A piece has about 22,000 records, so the limit is reached in
# the second piece of each long stretch.
adams_records 1000000 six > sound
adams_records 100000 six 000001 > wrong
{ cat wrong sound; head -c 24 wrong; cat sound sound wrong; } > tape
read_tape 1 -o rows -r full
awk '
  /^stretch/ { if (seen > 30000) print "  70,000 more doubts not listed"; seen = 0 }
  !/^  record/ || ++seen <= 30000
' full > expected
test "$(grep -c 'not listed' expected)" = 2

# Takes the names of the records and the report.
check() {
  cmp "$1" rows
  cmp "$2" expected
  rm "$1" "$2"
}

read_tape 1 --brief 30000 -o saved -r report
check saved report
read_tape 1 --brief 30000 -o saved 2> printed
check saved printed
read_tape 1 --brief 30000 --resync -r report > printed
check printed report

# A full reel with parity, at the largest limit.
printf 'name text 48\n' > layout
head -c 150000000 /dev/zero | tr '\0' '\141' > tape
read_tape 1 -p six --brief 1000000 -o saved -r report
test "$(grep -c '^  record' report)" = 1000000
cat > expected << END
  24,000,000 more doubts not listed
stretch 1 has 25,000,000 doubts in records 0 to 3124999, bytes 0 to 149999999
3,125,000 records, 3,125,000 doubtful, in 1 stretch
END
tail -n 3 report | cmp - expected
