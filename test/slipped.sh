#!/bin/sh
# Gets back in step after a label and 1,024 lost bytes, in 150 MB or more of staff records.
. "$(dirname "$0")/common.sh"

letters_table '20 0123456789' > table
printf '%s\n' 'name text 18' 'office text 12' 'born unsigned 18 1850..1990' 'grade unsigned 6' \
  '- unused 12' 'balance signed 36' 'flags octal 9' > layout

awk 'BEGIN {
  for (n = 0; n < 4096; n++) {
    print "414441556300\n525750560000\n000000000000\n434556636563\n000000000000"
    print "003601070000\n777777777406\n644000000000"
  }
}' > words

# Its arguments are a packing and the bytes in a record.
check() {
  # Each block of 4,096 records loses the third byte of its 101st.
  "$PROGRAM" repack words -p "$1" -o whole
  { head -c $((100 * $2 + 2)) whole; tail -c +$((100 * $2 + 4)) whole; } > blocks
  for _ in 1 2 3 4 5; do
    cat blocks blocks blocks blocks > longer
    mv longer blocks
  done
  { printf 'VOL1 STAFF '; cat blocks; } > tape

  expected=$(awk -v size="$2" 'BEGIN {
    printf "11"
    for (n = 0; n < 1024; n++) printf ",%d", 11 + n * (4096 * size - 1) + 101 * size - 1
  }')

  read_tape 1 --resync -p "$1" -o rows -r report
  found=$(sed -n 's/.*byte \([0-9]*\): reading restarts here$/\1/p' report | paste -sd ,)
  test "$found" = "$expected"
  grep -qx '4,194,305 records, 2,050 doubtful, in 1,025 stretches' report
  count=$(cut -f 4- rows | grep -cx "$(printf 'ADAMS JOHN\tCENSUS\t1921\t7\t-250\t644')")
  test "$count" = $((1024 * 4095))

  # The restarts can be given instead, and the one pass scores their parts as `detect` does.
  read_tape 1 --restart "$found" -o again -r again-report
  cmp again rows
  { detect_tape 0 --restart "$found"; tail -n +2 report; } |
    cmp - again-report

  read_tape 1 --resync 2> again-report | cmp - rows
  check_chosen "$1" again-report
}

check nine 36
check five 40
check six 48

# The longest record that a layout allows, with a byte lost from the second of twelve.
printf 'all text 1572861\nborn unsigned 18 1850..1990\n' > layout
{ head -c 1572861 /dev/zero | tr '\0' '\041'; printf '\000\036\001'; } > whole
{ cat whole; tail -c +2 whole; for _ in 1 2 3 4 5 6 7 8 9 10; do cat whole; done; } > tape
read_tape 1 --resync -p six -o rows -r report
grep -qx '  record 2, word 524288, bit 0, byte 3145727: reading restarts here' report
grep -qx '12 records, 2 doubtful, in 1 stretch' report
