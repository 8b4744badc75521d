#!/bin/sh
# Takes damage and a cut last word through the one pass, which needs a file of 32 MB, in each
# packing. The expected outputs are worked out here, from README.md.
. "$(dirname "$0")/common.sh"

letters_table > table
printf 'name text 12\nyear unsigned 18 1900..1999\nsum signed 18\n- unused 360\n' > layout

# A record has 13 words. The first has an unknown character, and so has a stretch that's longer than
# a piece. The last whole one has a year out of range, and the file ends a word and a bit later.
last=600000
damage='function is_unknown(n) { return n == 0 || (n >= 300001 && n <= 310000) }'
awk -v last=$last "$damage"' BEGIN {
  for (i = 0; i < 10; i++) zeros = zeros "\n000000000000"
  for (n = 0; n <= last; n++) {
    print "414441556300"
    print is_unknown(n) ? "525750770000" : "525750560000"
    print (n == last ? "000001777406" : "003601777406") zeros
  }
  print "414441556300"
}' > words

# Its arguments are a packing, the bytes in two words, which of a word's bytes has its bit 18, the
# bits of the cut word, and what's left of the cut name.
check() {
  { cat words; echo "bits $4"; } > listing
  "$PROGRAM" repack listing -p "$1" -o tape
  size=$(wc -c < tape)
  test "$size" -ge $((1 << 25))

  detect_tape 0 > report
  check_chosen "$1" report
  awk -v last=$last -v pair="$2" -v within="$3" -v bits="$4" -v name="$5" -v size="$size" "$damage"'
    function byte(word) { return int(word * pair / 2) }
    function doubt(n, offset, bit, later, text) {
      word = 13 * n + offset
      printf "  record %d, word %d, bit %d, byte %d: %s\n", n, word, bit, byte(word) + later, text
    }
    function begin(n) { printf "stretch %d begins at record %d\n", ++stretch, first = n }
    function end(n, doubts, to) {
      printf "stretch %d has %s in records %d to %d, ", stretch, doubts, first, n
      printf "bytes %d to %d\n", byte(13 * first), to
    }
    function row(n, cells) { printf "%d\t%d\t%s\n", n, byte(13 * n), cells > "rows" }
    BEGIN {
      print "record\tbyte\tdoubts\tname\tyear\tsum" > "rows"
      for (n = 0; n < last; n++) {
        if (!is_unknown(n)) { row(n, "0\tADAMS JOHN\t1921\t-250"); continue }
        row(n, "1\tADAMS JOH{77}\t1921\t-250")
        if (!is_unknown(n - 1)) begin(n)
        doubt(n, 1, 18, within, "unknown character 77 in name")
        if (is_unknown(n + 1)) continue
        end(n, n ? "10,000 doubts" : "1 doubt", int((13 * (n + 1) * pair - 1) / 2))
      }
      row(last, "1\tADAMS JOHN\t1\t-250")
      row(last + 1, "1\t" name "{cut}\t{cut}\t{cut}")
      begin(last)
      doubt(last, 2, 0, 0, "year is 1, outside 1900..1999")
      cut = "the final word is incomplete, with " length(bits) " of its 36 bits: " bits
      doubt(last + 1, 1, 0, 0, cut)
      end(last + 1, "2 doubts", size - 1)
      print "600,002 records, 10,003 doubtful, in 3 stretches"
    }' >> report

  read_tape 1 -o saved -r saved-report
  cmp saved rows
  cmp saved-report report
}

check nine 9 2 10101010 'ADAMS J'
check five 10 2 1010101011111010 'ADAMS JO'
check five-left 10 2 10101010111110100010111000000000 'ADAMS JOHN '
check five-right 10 2 1010 'ADAMS '
check six 12 3 101010101111101000 'ADAMS JOH'
