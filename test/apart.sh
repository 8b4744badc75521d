#!/bin/sh
# Sends each command's output to each of its other files, by every route.
. "$(dirname "$0")/common.sh"

one_record
echo 414141414141 > listing
cat table layout tape listing > originals
recover='read tape -t table -l layout -p six'

# Its arguments are an exit code and a command line, with any redirections. No input may change.
check_line() {
  eval "exits_with $1 $2" > stdout 2> stderr || { echo "$2: didn't exit with $1"; exit 1; }
  cat table layout tape listing | cmp -s - originals || { echo "$2: changed an input"; exit 1; }
}

# The same, for a line that has to be refused with a message, which it doesn't redirect.
check_refused() {
  check_line 2 "$1"
  grep -q overwrite stderr
}

# Its arguments are a command, the options that name its outputs, and its inputs.
check_inputs() {
  for input in $3; do
    for route in '>>' '1<>' $2; do check_refused "$1 $route $input"; done
    for route in '2>>' '2<>'; do check_line 2 "$1 $route $input"; done
    for other in $3; do check_line 2 "$1 >> $other 2>> $input"; done
    for option in $2; do
      check_refused "$1 $option /dev/stdout >> $input"
      check_line 2 "$1 $option out 2>> $input"
    done
  done
}

check_inputs "$recover" '-o -r' 'tape table layout'
check_inputs 'detect tape -t table -l layout' '' 'tape table layout'
check_inputs 'words tape -p six' -o tape
check_inputs 'repack listing -p six' -o listing

# The source is safe under any of its names.
ln -s tape alias
for name in alias /dev/stdin; do check_refused "words $name -p nine -o tape < tape"; done

# Saving the records or the report would throw away the other.
ln -s out link
for name in out link; do
  check_refused "$recover -r $name > out"
  check_line 2 "$recover -o $name 2> out"
  check_refused "$recover -r $name -o /dev/stdout > out"
  check_line 2 "$recover -o $name -r /dev/stderr 2> out"
done

# The report doesn't replace the records, even through a link to a file that doesn't exist yet.
ln -s new ahead
for outputs in '-o ahead -r new' '-o new -r ahead'; do
  check_refused "$recover $outputs"
  cmp new rows
  rm new
done

# They can share a file if both are printed.
"$PROGRAM" $recover 2>&1 | sort > lines
for outputs in '' '-o /dev/stdout' '-r /dev/stdout' '-r /dev/stderr' '-o /dev/fd/1 -r /dev/fd/2'; do
  check_line 0 "$recover $outputs > out 2>&1"
  sort out | cmp - lines
done
