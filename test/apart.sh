#!/bin/sh
# Sends each command's output to each of its other files, by every route.
set -e

printf 'bits 6\n41 A\n' > table
printf 'name text 6\n' > layout
printf '!!!!!!' > tape
echo 414141414141 > listing
cat table layout tape listing > originals
recover='read tape -t table -l layout -p six'

# Its second argument is a command line, with any redirections. No input may change.
exits_with() {
  code=0
  eval "\"\$PROGRAM\" $2" > stdout 2> stderr || code=$?
  test "$code" = "$1" || { echo "$2: exited with $code"; exit 1; }
  cat table layout tape listing | cmp -s - originals || { echo "$2: changed an input"; exit 1; }
}

# Its arguments are a command, the options that name its outputs, and its inputs.
check_inputs() {
  for input in $3; do
    for route in '>>' '1<>' '2>>' '2<>' $2; do exits_with 2 "$1 $route $input"; done
    for other in $3; do exits_with 2 "$1 >> $other 2>> $input"; done
    for option in $2; do
      exits_with 2 "$1 $option /dev/stdout >> $input"
      exits_with 2 "$1 $option out 2>> $input"
    done
  done
}

check_inputs "$recover" '-o -r' 'tape table layout'
check_inputs 'detect tape -t table -l layout' '' 'tape table layout'
check_inputs 'words tape -p six' -o tape
check_inputs 'repack listing -p six' -o listing

# Saving the records or the report would throw away the other.
ln -s out link
for name in out link; do
  exits_with 2 "$recover -r $name > out"
  exits_with 2 "$recover -o $name 2> out"
  exits_with 2 "$recover -r $name -o /dev/stdout > out"
  exits_with 2 "$recover -o $name -r /dev/stderr 2> out"
done

# They can share a file if both are printed.
"$PROGRAM" $recover 2>&1 | sort > lines
for outputs in '' '-o /dev/stdout' '-r /dev/stdout' '-r /dev/stderr' '-o /dev/fd/1 -r /dev/fd/2'; do
  exits_with 0 "$recover $outputs > out 2>&1"
  sort out | cmp - lines
done
