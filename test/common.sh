# What the scripts share. Each starts in an empty folder, with the built program in $PROGRAM. This
# file has no #! line, so it isn't run as a test.
set -e

examples=$(dirname "$0")/../examples

# Its arguments are an exit code, and then the program's.
exits_with() {
  expected_code=$1 code=0
  shift
  "$PROGRAM" "$@" || code=$?
  test "$code" = "$expected_code" || { echo "$*: exited with $code" >&2; return 1; }
}

# These two take an exit code and any more options. They use the files tape, table and layout.
read_tape() { on_tape read "$@"; }
detect_tape() { on_tape detect "$@"; }

on_tape() {
  subcommand=$1 expected_code=$2
  shift 2
  exits_with "$expected_code" "$subcommand" tape -t table -l layout "$@"
}

# Its arguments are a packing, and a file that has to say that it was chosen.
check_chosen() { grep -qx "packing: $1 (it clearly outscores the others)" "$2"; }

check_no_drafts() { test "$(ls -A out | tr '\n' ' ')" = 'report rows '; }

# Its argument is the reason that the tape has to be undecided for, whether it's a file or a pipe.
# Wherever the output goes, there are no records, the old files stay, and no draft is left.
check_undecided() {
  detect_tape 4 > scores
  grep -qx "packing: undecided ($1)" scores
  cat tape | exits_with 4 detect /dev/stdin -t table -l layout > piped
  cmp piped scores

  mkdir -p out
  echo old | tee old out/rows > out/report
  for outputs in '' '-o out/rows' '-r out/report' '-o out/rows -r out/report' '-o /dev/stdout'; do
    read_tape 4 $outputs > printed 2> err
    echo 'recover36: check the table and the layout, or give --packing' | cat scores - | cmp - err
    test ! -s printed
    cmp out/rows old
    cmp out/report old
    check_no_drafts
  done
}

# Packs the listing on standard input in this packing.
pack() { "$PROGRAM" repack /dev/stdin -p "$1"; }

# Its arguments are a number and some files, which it prints that many times.
copies() {
  copy_count=$1
  shift
  for _ in $(seq "$copy_count"); do cat "$@"; done
}

# Prints a table of SIXBIT's space and letters, and then any more lines that it's given.
letters_table() { printf '%s\n' 'bits 6' '0 space' '41 ABCDEFGHIJKLMNOPQRSTUVWXYZ' "$@"; }

adams_layout() { printf 'name text 6\nyear unsigned 18 1900..1999\nsum signed 18\n'; }

# Prints records of ADAMS, 1921, -250 in that layout. Its arguments are how many, a packing, and
# optionally another year, in octal.
adams_records() {
  awk -v count="$1" -v year="${3:-003601}" \
    'BEGIN { while (count--) print "414441556300\n" year "777406" }' | pack "$2"
}

# Makes a tape of one record in `six`, its table and layout, and the rows that they give.
one_record() {
  printf 'bits 6\n41 A\n' > table
  printf 'name text 6\n' > layout
  printf '!!!!!!' > tape
  printf 'record\tbyte\tdoubts\tname\n0\t0\t0\tAAAAAA\n' > rows
}
