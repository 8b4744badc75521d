# recover36

recover36 gets text and numbers out of data files from computers whose words had 36 bits. When such
a file was copied to a modern machine, its words were packed into bytes in one of several ways, and
often nobody remembers which.

You give it the file, a *table* that says which code stands for which character, and a *layout* that
lists the fields of a record. It works out the *packing*, or asks you if that isn't clear. It then
writes the records as tab-separated text, and a report of each *doubt*, which is a place where the
data may be damaged. "What's proved and what's tested", at the end, says how far you can rely on it.

## Try it

From the top of the project, these build the program, make a small damaged file and read it.

    stet build -o tmp/recover36
    tmp/recover36 repack examples/staff.words --packing nine --out tmp/staff.dat
    tmp/recover36 read tmp/staff.dat --table examples/sixbit.table --layout examples/staff.layout

The last command prints these records, with tabs where the columns are lined up here:

    record  byte  doubts  name               office    born   grade  balance  flags
    0       0     0       ADAMS, JOHN        TREASURY  1921   7      125000   644
    1       36    0       O'NEIL, MARY       PATENTS   1934   12     -250     644
    2       72    0       WASHINGTON, GRACE  CENSUS    1928   9      0        600
    3       108   1       LI, WEI            WEATHER   6037   5      98765    644
    4       144   1       HERNANDEZ{cut}     {cut}     {cut}  {cut}  {cut}    {cut}

It prints this report on standard error, and exits with 1 because it has doubts:

    packing            score          text   unused bits       numbers        strays
    nine                 400           240             0           160             0
    five-right        -1,624          -280        -1,248           -96            20
    five-left         -1,984          -312        -1,472          -200            24
    five              -2,000          -296        -1,504          -200            24
    six               -4,636          -252        -4,192          -192            70
    packing: nine (it clearly outscores the others)
    stretch 1 begins at record 3
      record 3, word 29, bit 0, byte 130: born is 6037, outside 1850..1990
      record 4, word 33, bit 0, byte 148: the final word is incomplete, with 20 of its 36 bits: 10010010010111101000
    stretch 1 has 2 doubts in records 3 to 4, bytes 108 to 150
    5 records, 2 doubtful, in 1 stretch

The report scores each packing, names the one that was chosen, and lists the doubts. A *stretch* is
a run of doubtful records. Records, words and bytes are counted from 0 at the start of the file, and
bit 0 is a word's most significant. To read a file of your own, write a table and a layout for it,
as the next two sections describe. Add `-o rows.tsv -r report.txt` to save the records and the
report.

## The character table

A table's first line gives the bits in a character: 6, 7, 8 or 9. Each other line has an octal code,
and then the characters of that code and the ones after it. examples/ has tables for SIXBIT and
ASCII.

    bits 6
    00 space
    20 0123456789   # a comment
    77 U+000A

For one character, you can also write a code point or `space`. That must be in lower case, since
`SPACE` is taken as five characters, for five codes. A code that isn't listed is unknown, so the
fewer you list, the more damage is found.

## The record layout

Each line of a layout has a name, a kind and a size, in the order of the record, as in
`name text 18`. examples/staff.layout is a whole one.

| Kind | Size | Meaning |
|-|-|-|
| `text` | characters | text, written without its trailing spaces |
| `unsigned`, `octal` | 1 to 36 bits | a number with no sign, written in decimal or octal |
| `signed`, `ones`, `magnitude` | 1 to 36 bits | two's complement, ones' complement, or a sign and a magnitude |
| `unused` | bits | bits that should be zero; the name is ignored |

A number may be followed by its range in decimal, as in `month unsigned 6 1..12`. A character or a
number that doesn't fit in the rest of a word starts the next, and a record ends at the end of a
word. The bits that this skips count as unused.

## Packings

These are the five packings, by the names that `--packing` takes.

| Name | Bytes | Unused bits |
|-|-|-|
| `nine` | two words in nine | none |
| `five` | a word in five, as in a DEC core dump | the top four of the last byte |
| `five-left` | a word in five | the bottom four of the last byte |
| `five-right` | a word in five | the top four of the first byte |
| `six` | a word in six | the top two of every byte |

## Commands

| Command | What it does |
|-|-|
| `read FILE -t TABLE -l LAYOUT [-p PACKING] [-o OUT] [-r REPORT]` | Writes the records and the report. `-p` skips detection. |
| `detect FILE -t TABLE -l LAYOUT` | Prints just the scores and the decision. |
| `words FILE -p PACKING [-o OUT]` | Lists the words in octal, and an incomplete final one in binary. |
| `repack LISTING -p PACKING [-o OUT]` | Packs such a listing into bytes, with unused bits as zeros. |

`read` and `detect` also take `--restart BYTES` and `--resync`, for a file that has lost or gained
bytes. They make reading *restart* at certain bytes, which cuts the file into *parts*. Only `read`
takes `--brief N`, which shortens its report. Each is described below.

`repack` refuses a listing that has neither a word nor an incomplete one, even an empty file's. It
says `no words`, exits with 2, and creates or replaces nothing. Use `-o` for that protection, since
the shell's `>` empties a file before the command starts.

The exit code is 0 if nothing is doubtful, 1 if the output is complete but has doubts, 2 for a wrong
option or unusable input, 3 if output couldn't be written, and 4 if the packing is undecided. If the
reader of standard output stops early, as `head` does, it's 141. To keep the records and the report
in one file, write `>all 2>&1`. With `>all 2>all`, each overwrites the other, and output is lost.

## Doubts

The report has a line, with its position, for each of these:

- An unknown character. The record shows its octal code, as in `{77}`.
- Unused bits that are set, whether the packing's or the layout's.
- A number outside its range.
- An incomplete final word or record, in the file or in a part. Its fields show what's there, and
  then `{cut}`.
- A restart, as `reading restarts here`, at the first bit of the record that begins there.
- Text that looks scrambled, as it does after a lost byte: symbols of five kinds or more make up
  over a third of a record's known characters, apart from spaces.

A known control character or `{` is no doubt, but is written as in `{U+0009}`. Likewise, a `"`
that's the first character of a field, or of its name in the first line, is written as `{U+0022}`.
So a CSV reader that's set to tabs finds a row for each record and a column for each field. Any
other `"` stays as it is, even after a leading space.

Text that starts with `=`, `+`, `-` or `@` stays as it is too. A spreadsheet may take it for a
formula, so import such columns as text.

## How a packing is chosen

The whole file is scored under each packing. Eight points are one bit of evidence that the bytes
aren't random, and zeros score nothing, since they fit every packing. With `--restart` or
`--resync`, each packing is scored on the parts that it would be read in, each as a file of its own.
Their scores are added up, and it finds text if any of them has some.

- A known character earns more the fewer the table has, and a symbol 16 less than a letter, a digit
  or a space. In a full six-bit table like the example, a letter earns 4 and a symbol -12.
- Each of the packing's unused bits earns 8 if it's clear, unless its byte or the one before is 0.
- A decimal number earns from -8, if it nearly fills its field, to 64, if it's far smaller.
- An unknown character, a number out of range or a *stray* costs 64. A stray is a byte with the
  packing's unused bits set, or a word with the layout's.

To be the *leader*, a packing needs 200 points, and 200 more than each rival. Each rival must also
have at most 75% of the leader's score, or else at least 8 more than twice its strays. A rival that
takes more bytes than the leader has more unused bits to get wrong, so only the 75% will do for it,
and its text mustn't earn more for each word than the leader's. If there's no leader, `read` writes
no records, and asks for `--packing`.

A file with no text always needs `--packing`, whatever its scores. It has none if, under at least
one of the five packings, every character of its text fields is a space or has code 0. So an empty
file has none, and nor has one whose layout has no text field. All of the file's whole words count,
even in a record that's cut short, but an incomplete final word doesn't. Any other character is
text, even an unknown one, and one is enough.

Even if the file has text and the scores have a leader, two rules can leave it undecided.

1. A file is *sound under* a packing if, in the parts that it would be read in, it has at least one
   whole record, and no whole record has any doubt but a restart's own. Scrambled text is a doubt
   here, and records that are cut short are left out. If it's sound under any packing but the
   leader, the line is like `packing: undecided (sound under nine, five, five-left)`.
2. Otherwise, if `--resync` found a restart under the leader, and said `no clear restart` under any
   other packing, the line is like `packing: undecided (no clear restart under five)`. Restarts that
   you gave don't count as found.

The line names every packing of which it's true, the leader included, in the order of the table in
"Packings". The scores are still printed, the exit code is 4, and `read` writes no records. Try each
with `--packing`, which neither rule affects, and see whose records make sense. You'll sometimes be
asked though the leader was right.

## Getting back in step

A lost byte or a tape label shifts every later record. After "Try it", this makes twelve sound
records, loses a byte from the second, and reads them:

    for n in 1 2 3 4; do head -c 108 tmp/staff.dat; done > tmp/whole.dat
    { head -c 50 tmp/whole.dat; tail -c +52 tmp/whole.dat; } > tmp/slipped.dat
    tmp/recover36 read tmp/slipped.dat -t examples/sixbit.table -l examples/staff.layout --resync

Without `--resync`, no packing is chosen, and with `-p nine` only the first record is right. With
it, only the second is lost:

    record  byte  doubts  name               office        born    grade  balance  flags
    0       0     0       ADAMS, JOHN        TREASURY      1921    7      125000   644
    1       36    3       O'NEIL, MARY       S26[3,     !  233008  0      -63790   000
    2       71    1       WASHINGTON, GRACE  CENSUS        1928    9      0        600
    3       107   0       ADAMS, JOHN        TREASURY      1921    7      125000   644
    ...

The report has the line `record 2, word 16, bit 0, byte 71: reading restarts here`, and
`--restart 71` gives the same records.

**`--restart 80,5231`** cuts the file into parts, just before those bytes. They're decimal, strictly
rising, and from 1 to the file's last byte. Each part is read like a file of its own, so it can end
in padding or a cut record. Nothing is skipped, so a label comes out as rows too. Records and words
are numbered on through the parts, and a cut one counts as one. Bytes are still the file's.

A list of restarts can be too long for one argument, which Linux limits to 128 KB. It can't be
split, since a second `--restart` replaces the first.

**`--resync`** finds restarts, within each given part or else in the whole file. It goes by
*faults*, which are unknown characters, unused bits that are set and numbers out of range. A *fit*
is a byte that begins eight whole records with no faults, inside that part. Two bytes are *in step*
if they're a whole number of records apart. When four records in a row have faults, it takes the
first fit after the byte where they begin, and every fit less than two records later.

1. If one of these is in step with the latest restart, or with byte 0 before any, the damage was
   local. It carries on from there, with no restart.
2. Otherwise, if they're all in step with each other, it restarts at the first.
3. Otherwise the report says `no clear restart`, and lists them. That's no doubt. It searches no
   further before the next given restart, so pick one, add it to `--restart` and run it again.

If there's no fit, the records are read as they fall. Scrambled text isn't a fault, so it neither
starts a search nor spoils a fit, but it's still reported and counted.

## A shorter report

**`--brief N`** lists the first N doubts of each stretch, and says how many it left out. N is
decimal, from 0 to 1000000. The records, the packing, the exit code and the report's other lines
stay the same, and the totals still count every doubt. With the last section's slipped file,

    tmp/recover36 read tmp/slipped.dat -t examples/sixbit.table -l examples/staff.layout \
      -p nine --brief 2

reports this:

    packing: nine (it was given)
    stretch 1 begins at record 1
      record 1, word 13, bit 0, byte 58: born is 233008, outside 1850..1990
      record 1, word 13, bit 28, byte 62: the layout's unused bits are set: 000000000377
      record 11, word 95, bit 0, byte 427: the final word is incomplete, with 28 of its 36 bits: 0000000000000000000000000000
      33 more doubts not listed
    stretch 1 has 36 doubts in records 1 to 11, bytes 36 to 430
    12 records, 11 doubtful, in 1 stretch

Three kinds of doubt are listed even after the first N. Unknown characters and incomplete words or
records are always shown with their positions, and so are restarts, which you may need for
`--restart`. So a stretch that's full of unknown characters still has a long report.

## Limits

If a file is sound under its true packing, no other is chosen. But a damaged file can still be
misjudged, and so can one whose own text looks scrambled, so look over some of the records.

- That's likelier if the file has very little text, since its numbers then decide.
- A label or an extra byte can make any wrong packing win, with or without `--resync`.
- There are only the five packings, which all put the most significant bits first. Seven bits to a
  byte and reversed bytes aren't supported, and may be mistaken for one of the five.
- Parity bits in a six-bit file count as strays. Such a file needs `--packing six`, and nearly all
  of its records are then reported. Without that option, it may be given a wrong packing. `--brief`
  keeps its report short.
- Without `--restart` or `--resync`, the records after a lost byte are read as they fall. An early
  loss can make another five-byte packing win. The report may then doubt the sound start, and pass
  the wrong records after it.
- `--resync` goes by faults alone, so a loose table and layout can hide a slip or mislead it. Give
  numbers their ranges, and list only the characters that you expect.
- It needs a fit. So it doesn't recover fewer than eight records between two slips or at the end of
  a part, or a file whose records are nearly all faulty.
- It doesn't notice a slip that only scrambles the text, as in `nine` with a full table, no range
  and no unused bits. Use `--restart` there.
- The records beside a restart may be damaged without showing it.
- A restart at the wrong byte can give a blank file some text, by shifting its numbers into its text
  fields. A packing may then be chosen, and it can be the wrong one.
- A restart is always at a byte. So in `nine`, a sound record that starts mid-byte can be missed.
- Sound text with many symbols, such as FORTRAN cards in SIXBIT, can need `--packing`.
- A source that's rewritten during a run may go unnoticed, unless it gets shorter.
- So may a block of zeros, unless a range or the table rules out 0.
- Floating point and numbers of several words have no kind of their own, and can be read as `octal`.

## Speed and memory

Four cores read a file at over a gigabyte a second. They take a piece at a time, so memory
doesn't grow with its size. Only input from a pipe is held whole. It's quickest if `-o` and `-r`
name plain files. `--brief` still works out every doubt, so a badly damaged file takes longer.
`--resync` takes a few seconds for 150 MB, and needs more time and memory if there are very many
restarts. Its `no clear restart` line takes 3 seconds or more to make if records of 4,096 words fit
at every word, and four times as long for twice as many. [SPEED.md](SPEED.md) has the measurements.

## What's proved and what's tested

### The main promises

- **Repacking gives back every data bit.** It's proved that `words` and then `repack` give back any
  file that isn't empty, with its unused bits clear, when the work is done in one piece. For a file
  of much over 128 KB, which takes several, that round trip is only tested.
- **A packing is chosen only when it clearly outscores the others.** That's proved, given the
  scores. The scores are estimates, which are only tested, and nothing proves that the chosen
  packing is the true one. It's only tested that a file which is sound under its true packing never
  gets another.
- **Unknown characters and incomplete words are shown with their positions.** It's proved that each
  gets a line for the report, and that `--brief` keeps it. Their marks in a row are only tested.
- **Every record comes out once, in order, with the values that its bits hold.** That's proved of
  the records in each piece and of their numbers. Text, and joining the pieces, are only tested.
- **Your inputs are never overwritten.** It's proved that a check for this comes first. That the
  check recognizes a file under any name is only tested.

Most proofs are about one step, and stop once a row or a report line is made. That it then reaches
the output unchanged is only tested. They hold for every packing, table and layout, but only for
runs that don't panic. Indexes and arithmetic that the compiler couldn't prove safe are checked at
run time.

The tests compare scores, records, reports, restarts, listings and repacked bytes with a bit-by-bit
model and with plain versions, on random tables, layouts and piece sizes. The scripts in test/ run
the built program on sound, damaged, slipped, ambiguous and misleading files of up to 201 MB.

### In detail

`stet prove --list-claims` lists the claims. They go by src/meaning.stet, which restates the table
of packings without the program's code. What's said here of a file's words and its end holds for
each of its parts. A part is worked on in *pieces* of up to a few hundred KB, or more if its records
are very long. A *quick writer* makes the rows of ordinary records, and hands the rest to a *slow
writer*, which also makes the report's lines.

**Words and repacking.** It's proved that the words which `read`, `detect` and `words` unpack are
the data bits in order, 36 at a time, and that a word is flagged exactly when one of its packing's
unused bits is set. A piece's listing is proved to have each word once, in order, with any
incomplete one and its position. `repack` is proved to give each line to exactly one piece, and to
pack that piece's words in order, after any that the piece before left over. Taken as one piece, no
listing that it accepts makes an empty file. Refusing several pieces with no words, saving nothing
after a refusal, and which mistake is reported are only tested.

**The end of a file.** It's proved that every data bit after the last whole word is in an incomplete
word, or is one of the four zeros that pad `nine`, and that cutting a file into pieces changes no
word and makes none look incomplete. A cut record is proved to get a line for the report, with the
position and the bits of any incomplete word. The line about padding, and the `{cut}` that ends a
text, are only tested.

**Records.** It's proved that each of a piece's records goes to one of the two writers, once, in
order and with its own words, and that the next piece of its part starts with the next record. Each
number and character is proved to get the place that "The record layout" describes. A number is
proved to have the value that its bits hold, to be negative exactly when its kind has a sign bit
that's set, and to get exactly its digits from both writers. The quick writer is proved to hand on
every record with a field that starts with `"`. The slow writer's mark for that `"` is only tested,
and so is that a CSV reader finds every row and column. Splitting a layout into lines and words,
reading its ranges, listing its unused bits, the text of a text field, the first three columns and
joining the fields into a row are only tested too.

**Doubts.** It's proved that the quick writer hands on every record that's cut short, or has a fault
or text that's over a third symbols. The slow writer is proved to give each unknown character and
each number out of range a line, with its record, word and bit, and the byte that holds that bit.
Where the writers look up a code as plain ASCII, they're proved to get the table's own character,
and none for an unknown code. Reading the table, characters beyond ASCII, what counts as a symbol,
marks such as `{77}`, the lines for unused bits and scrambled text, grouping the lines into
stretches, and the exit codes are only tested.

**A shorter report.** It's proved that, within a piece, a stretch's first lines are listed
unchanged, up to what's left of the N, and that every line is either listed or counted. The line for
an unknown character, an incomplete word or record, or a restart is proved never to be dropped. It's
only tested that no other kind is listed after the first N, that each doubt has one line, and that
the records, the packing and the exit code don't change. So are finding a stretch's lines, carrying
its counts from piece to piece, printing the count, and parsing N.

**Restarts.** It's proved that the parts begin at byte 0 and at just the restarts, and that each
byte of the file is in exactly one part and one piece, in order. Each part's numbering is proved to
go on from the one before, by just enough words and records for its data bits, and a restart's
record is proved to get a line with its position. Whether four last bits of `nine` count there as a
word is only tested. So are parsing `--restart`, that the rows show every data bit once, and that a
report's restarts give the same records again.

**The search.** Its choice among the first fit and those less than two records later is proved. It
restarts only if they're all in step with each other, and none is in step with the latest restart.
It says `no clear restart` only if some are out of step, and the list that's made from the same
bytes has just those fits. That the first really is a fit is checked on every call. A fit's records
are proved to have no number out of range, and none of the layout's unused bits set. It's only
tested that they have no other fault, and that eight records with no fault always count as a fit.
The choice relies on that, or it could miss a rival fit. Finding four faulty records and the first
fit after them, giving the choice the right bytes and the latest restart, and acting on it are only
tested. So is that scrambled text alone never causes a restart. Nothing proves that records really
begin at a fit.

**Choosing a packing.** It's proved that a packing leads exactly when all five found text and its
score meets the rule in "How a packing is chosen". So it never leads on a tie, or over a packing
that takes more bytes and has over 75% of its score or more points for each word's text. Only the
leader is ever chosen, and it's proved to be passed over exactly when the check of soundness says
yes for another packing, or it's marked as having a found restart while another has no clear one.
That check, those marks, and which reason and packings the line names are only tested. It's proved
that a packing finds text in a run of records exactly when one of their whole words has some, and
that the sum of two pieces' scores has text exactly when either did. When the packing is detected,
records are proved to be saved under the one that's finally chosen, even if a large file's sample
suggested another. That the scores and the search for text cover the whole file and each of its
parts is only tested, on damaged, short, blank and random files, and on files that are built to
mislead the sample.

**Files.** It's proved that, once a file is open, a piece has the file's own bytes, if nothing
changes them meanwhile. That all of them were read is checked at run time. The check against
overwriting is proved to pass before any input is read or any output is saved, and to compare each
output with each input, and the two outputs unless both are printed. It's only tested that it
recognizes the same file by the same name, by another or behind a standard stream. Finding a file's
size is only tested, and so is reading a pipe or a file of under 64 KB, which is read whole when
it's opened. So are that the cores take every piece and keep their outputs in order, and that a file
is saved whole or not at all.
