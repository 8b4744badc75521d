# recover36

Recovers text and numbers from 36-bit words that were copied into bytes. Given a character table and
a record layout, it works out how a file was packed, writes the records as tab-separated text, and
reports the stretches that are doubtful.

## Try it

    stet build -o tmp/recover36
    tmp/recover36 repack examples/staff.words --packing nine --out tmp/staff.dat
    tmp/recover36 read tmp/staff.dat --table examples/sixbit.table --layout examples/staff.layout

The second line makes a damaged sample file. The third prints its records,

    record  byte  doubts  name               office    born   grade  balance  flags
    0       0     0       ADAMS, JOHN        TREASURY  1921   7      125000   644
    1       36    0       O'NEIL, MARY       PATENTS   1934   12     -250     644
    2       72    0       WASHINGTON, GRACE  CENSUS    1928   9      0        600
    3       108   1       LI, WEI            WEATHER   6037   5      98765    644
    4       144   1       HERNANDEZ{cut}     {cut}     {cut}  {cut}  {cut}    {cut}

and this report on standard error:

    packing            score          text   unused bits       numbers        strays
    nine                 400           240             0           160             0
    five-right        -1,624          -280        -1,248           -96            20
    five-left         -1,984          -312        -1,472          -200            24
    five              -2,000          -296        -1,504          -200            24
    six               -4,636          -252        -4,192          -192            70
    packing: nine (it clearly outscores the others)
    stretch 1 begins at record 3
      record 3, word 29, bit 0, byte 130: born is 6037, outside 1850..1990
      record 4, word 33, bit 0, byte 148: the final word is incomplete, with 20 of its 36 bits: 10010010010111101000
    stretch 1 has 2 doubts in records 3 to 4, bytes 108 to 150
    5 records, 2 doubtful, in 1 stretch

Records, words and bytes are counted from 0 at the start of the file. Bit 0 is a word's most
significant.

## Commands

| Command | What it does |
|-|-|
| `read FILE -t TABLE -l LAYOUT [-p PACKING] [-o OUT] [-r REPORT]` | Writes the records and the report. `-p` skips detection. |
| `detect FILE -t TABLE -l LAYOUT` | Prints just the scores and the decision. |
| `words FILE -p PACKING [-o OUT]` | Lists the words in octal, and an incomplete final one in binary. |
| `repack LISTING -p PACKING [-o OUT]` | Packs such a listing into bytes, with unused bits as zeros. |

`read` and `detect` also take `--restart BYTES` and `--resync`. See "Getting back in step".
Only `read` takes `--brief N`. See "A shorter report".

`repack` refuses a listing that has neither a word nor an incomplete one, even an empty file's. It
says `no words`, exits with 2, and creates or replaces nothing. Use `-o` for that protection, since
the shell's `>` empties a file before the command starts.

The exit code is 0 if nothing is doubtful, 1 if the output is complete but has doubts, 2 for a wrong
option or unusable input, 3 if output couldn't be written, and 4 if the packing is undecided.
If the reader of standard output stops early, as `head` does, it's 141.

To keep the records and the report in one file, write `>all 2>&1`. With `>all 2>all`, each overwrites
the other, and output is lost.

## Speed and memory

A file is read in pieces of about 256 KB, on every core, so memory doesn't grow with its size. Only
input from a pipe is held whole. These times are for cached files of 1.4 to 1.9 GB, with a byte in
10,000 damaged, on four cores with AVX-512. They include detecting the packing and syncing the
outputs, so they vary with the disk. With only AVX2, `read` takes about twice as long. If every
record has a field that starts with `"`, it takes two or three times as long.

| Job | Seconds | Memory |
|-|-|-|
| `read` 40 million staff records in `five` or `six` | 0.7 to 0.8 | 7 MB |
| the same in `nine`, with a lost byte that leaves 2 million doubtful | 0.9 | 22 MB |
| `read` 20 million card images in `five` | 0.7 | 7 MB |
| `words` | 0.8 | 5 MB |
| `repack` | 0.4 | 9 MB |

It's quickest if `-o` and `-r` name plain files, and not pipes, devices or links. A large file is
then scored and written in one pass, under the packing that a sample suggests. That work is thrown
away unless the same packing is chosen for the whole file. If the sample suggests none, or has no
text, the file is scored first, and then read again to be written.

Each packing that loses is then read until it shows a doubt, which is usually at once. If all four
are sound until the end of the file, `detect` takes two or three times as long.

`--resync` first searches the file, on one core for each packing. Memory grows by about 70 bytes for
each restart, and by ten records for each `no clear restart`. These files have 150 MB.

| With `--resync` | Seconds | Memory |
|-|-|-|
| `read` staff records with 1,000 lost bytes, given `--packing` | 1 | under 15 MB |
| the same, detecting the packing | 2.3 | under 15 MB |
| `read` one-word records with 1.9 million slips, given `--packing` | 16 | 136 MB |
| `detect` noise as staff records | 2 | under 15 MB |
| `detect` noise as 84-character cards, with a full six-bit table | 1.6 | under 15 MB |
| `read` undamaged pages of 3,072 characters, detecting the packing | 1.5 | under 15 MB |
| the same, with runs of blank pages and a shorter table | 3 to 7 | under 15 MB |

A `no clear restart` line can be slow to make if the records are very long and fit at every word. It
takes 3 seconds or more for records of 4,096 words, and four times as long for twice as many. It's
only made for the packing that's read.

`--brief` needs no more memory for a longer stretch, but every doubt is still worked out. With parity
set in each word, 150 MB takes 1.7 seconds with `--brief 3`, and 1.5 GB takes 18, both in 28 MB.

## Packings

| Name | Bytes | Unused bits |
|-|-|-|
| `nine` | two words in nine | none |
| `five` | a word in five, as in a DEC core dump | the top four of the last byte |
| `five-left` | a word in five | the bottom four of the last byte |
| `five-right` | a word in five | the top four of the first byte |
| `six` | a word in six | the top two of every byte |

## The character table

The first line gives the bits in a character: 6, 7, 8 or 9. Each other line has an octal code and
the characters of that code and the ones after it. For one character, you can also write `space` or
a code point. A code that isn't listed is unknown, so the fewer you list, the more damage is found.

`space` must be in lower case. `SPACE` is taken as five characters, for five codes.

    bits 6
    00 space
    20 0123456789   # a comment
    77 U+000A

## The record layout

Each line has a name, a kind and a size, in the order of the record. See examples/staff.layout.

| Kind | Size | Meaning |
|-|-|-|
| `text` | characters | text, written without its trailing spaces |
| `unsigned`, `octal` | 1 to 36 bits | a number with no sign, written in decimal or octal |
| `signed`, `ones`, `magnitude` | 1 to 36 bits | two's complement, ones' complement, or a sign and a magnitude |
| `unused` | bits | bits that should be zero; the name is ignored |

A number may be followed by its range in decimal, as in `month unsigned 6 1..12`. A character or a
number that doesn't fit in the rest of a word starts the next, and a record ends at the end of a
word. The bits that this skips count as unused.

## Doubts

The report has a line, with its position, for each of these:

- An unknown character. The record shows its octal code, as in `{77}`.
- Unused bits that are set, whether the packing's or the layout's.
- A number outside its range.
- An incomplete final word or record, in the file or in a part. Its fields show what's there, and
  then `{cut}`.
- A restart, as `reading restarts here`, at the first bit of the record that begins there.
- Text that looks scrambled, as it does after a lost byte: symbols of five kinds or more make up
  over a third of a record's known characters, apart from spaces.

A known control character or `{` is no doubt, but is written as in `{U+0009}`. Likewise, a `"` that's
the first character of a field, or of its name in the first line, is written as `{U+0022}`. So a CSV
reader that's set to tabs finds a row for each record and a column for each field. Any other `"`
stays as it is, even after a leading space.

Text that starts with `=`, `+`, `-` or `@` stays as it is too. A spreadsheet may take it for a
formula, so import such columns as text.

## A shorter report

**`--brief N`** lists the first N doubts of each stretch, and says how many it left out. N is decimal,
from 0 to 1000000. The records, the packing, the exit code and the report's other lines stay the
same, and the totals still count every doubt. With the slipped file that the next section makes,

    tmp/recover36 read tmp/slipped.dat -t examples/sixbit.table -l examples/staff.layout \
      -p nine --brief 2

reports this:

    packing: nine (it was given)
    stretch 1 begins at record 1
      record 1, word 13, bit 0, byte 58: born is 233008, outside 1850..1990
      record 1, word 13, bit 28, byte 62: the layout's unused bits are set: 000000000377
      record 11, word 95, bit 0, byte 427: the final word is incomplete, with 28 of its 36 bits: 0000000000000000000000000000
      33 more doubts not listed
    stretch 1 has 36 doubts in records 1 to 11, bytes 36 to 430
    12 records, 11 doubtful, in 1 stretch

Three kinds of doubt are listed even after the first N. Unknown characters and incomplete words or
records are always shown with their positions, and so are restarts, which you may need for
`--restart`. So a stretch that's full of unknown characters still has a long report.

## Getting back in step

A lost byte or a tape label shifts every later record. After "Try it", this makes twelve sound
records, loses a byte from the second, and reads them:

    for n in 1 2 3 4; do head -c 108 tmp/staff.dat; done > tmp/whole.dat
    { head -c 50 tmp/whole.dat; tail -c +52 tmp/whole.dat; } > tmp/slipped.dat
    tmp/recover36 read tmp/slipped.dat -t examples/sixbit.table -l examples/staff.layout --resync

Without `--resync`, no packing is chosen, and with `-p nine` only the first record is right. With it,
only the second is lost:

    record  byte  doubts  name               office        born    grade  balance  flags
    0       0     0       ADAMS, JOHN        TREASURY      1921    7      125000   644
    1       36    3       O'NEIL, MARY       S26[3,     !  233008  0      -63790   000
    2       71    1       WASHINGTON, GRACE  CENSUS        1928    9      0        600
    3       107   0       ADAMS, JOHN        TREASURY      1921    7      125000   644
    ...

The report has the line `record 2, word 16, bit 0, byte 71: reading restarts here`, and
`--restart 71` gives the same records.

**`--restart 80,5231`** cuts the file into parts, just before those bytes. They're decimal, strictly
rising, and from 1 to the file's last byte. Each part is read like a file of its own, so it can end
in padding or a cut record. Nothing is skipped, so a label comes out as rows too. Records and words
are numbered on through the parts, and a cut one counts as one. Bytes are still the file's.

A list of restarts can be too long for one argument, which Linux limits to 128 KB. It can't be split,
since a second `--restart` replaces the first.

**`--resync`** finds restarts, within each given part or else in the whole file. A *fit* is a byte
that begins eight whole records with no doubts, inside that part. Two bytes are *in step* if they're
a whole number of records apart. When four records in a row have doubts, apart from a restart's own,
it takes the first fit after the byte where they begin, and every fit less than two records later.

1. If one of these is in step with the latest restart, or with byte 0 before any, the damage was
   local. It carries on from there, with no restart.
2. Otherwise, if they're all in step with each other, it restarts at the first.
3. Otherwise the report says `no clear restart`, and lists them. That's no doubt. It searches no
   further before the next given restart, so pick one, add it to `--restart` and run it again.

If there's no fit, the records are read as they fall. Scrambled text is no doubt to the search,
either for the four records in a row or for a fit. It's still reported and counted.

## How a packing is chosen

The whole file is scored under each packing. Eight points are one bit of evidence that the bytes
aren't random, and zeros score nothing, since they fit every packing. With `--restart` or `--resync`,
each packing is scored on the parts that it would be read in, each as a file of its own. Their scores
are added up, and it finds text if any of them has some.

- A known character earns more the fewer the table has, and a symbol 16 less than a letter, a digit
  or a space. In a full six-bit table such as the example, that's 4 for a letter and -12 for a symbol.
- Each of the packing's unused bits earns 8 if it's clear, unless its byte or the one before is zero.
- A decimal number earns from -8, if it nearly fills its field, to 64, if it's far smaller.
- An unknown character, a number out of range or a *stray* costs 64. A stray is a byte with the
  packing's unused bits set, or a word with the layout's.

The winner needs 200 points, and 200 more than each rival. Each rival must also have at most 75% of
the winner's score, or else at least 8 more than twice its strays. A rival that takes more bytes
than the winner has more unused bits to get wrong, so only the 75% will do for it, and its text
mustn't earn more for each word than the winner's. If there's no winner, `read` writes no records,
and asks for `--packing`.

A file with no text always needs `--packing`, whatever its scores. It has none if, under at least one
of the five packings, every character of its text fields is a space or has code 0. So an empty file
has none, and nor has one whose layout has no text field. All of the file's whole words count, even
in a record that's cut short, but an incomplete final word doesn't. Any other character is text,
even an unknown one, and one is enough.

Even if the file has text and the scores have a winner, two rules can leave it undecided.

1. A file is *sound under* a packing if, in the parts that it would be read in, it has at least one
   whole record, and no whole record has any doubt but a restart's own. Scrambled text is a doubt
   here, and records that are cut short are left out. If it's sound under any packing but the
   winner, the line is like `packing: undecided (sound under nine, five, five-left)`.
2. Otherwise, if `--resync` found a restart under the winner, and said `no clear restart` under any
   other packing, the line is like `packing: undecided (no clear restart under five)`. Restarts that
   you gave don't count as found.

The line names every packing of which it's true, the winner included, in the order of the table in
"Packings". The scores are still printed, the exit code is 4, and `read` writes no records. Try each
with `--packing`, which neither rule affects, and see whose records make sense. You'll sometimes be
asked though the winner was right.

## Limits

If a file is sound under its true packing, no other is chosen. But a damaged file can still be
misjudged, and so can one whose own text looks scrambled, so look over some of the records.

- That's likelier if the file has very little text, since its numbers then decide.
- A label or an extra byte can make any wrong packing win, with or without `--resync`.
- There are only the five packings, which all put the most significant bits first. Seven bits to a
  byte and reversed bytes aren't supported, and may be mistaken for one of the five.
- Parity bits in a six-bit file count as strays. Such a file needs `--packing six`, and nearly all of
  its records are then reported. Without that option, it may be given a wrong packing. `--brief`
  keeps its report short.
- Without `--restart` or `--resync`, the records after a lost byte are read as they fall. An early
  loss can make another five-byte packing win. The report may then doubt the sound start, and pass
  the wrong records after it.
- `--resync` goes by doubts alone, so a loose table and layout can hide a slip or mislead it. Give
  numbers their ranges, and list only the characters that you expect.
- It needs a fit. So it doesn't recover fewer than eight records between two slips or at the end of
  a part, or a file whose records are nearly all doubtful.
- It doesn't notice a slip that only scrambles the text, as in `nine` with a full table, no range and
  no unused bits. Use `--restart` there.
- The records beside a restart may be damaged without showing it.
- A restart at the wrong byte can give a blank file some text, by shifting its numbers into its text
  fields. A packing may then be chosen, and it can be the wrong one.
- A restart is always at a byte. So in `nine`, a sound record that starts mid-byte can be missed.
- Sound text with many symbols, such as FORTRAN cards in SIXBIT, can need `--packing`.
- A source that's rewritten during a run may go unnoticed, unless it gets shorter.
- So may a block of zeros, unless a range or the table rules out 0.
- Floating point and numbers of several words have no kind of their own, and can be read as `octal`.

## What's proved and what's tested

The proofs are for every packing, table and layout. They go by src/meaning.stet, which restates the
table of packings without the program's code. `stet prove --list-claims` lists them.

Restarts cut a file into *parts*, and what's said here of a file's words and its end holds for each
part. Each part is worked on in *pieces* of up to a few hundred KB, or more if its records are very
long. A *quick writer* makes the rows of ordinary records, and hands the rest to a *slow writer*,
which also makes the report's lines.

Most proofs are about one step, on one piece or one record. They stop once a row or a report line is
made. That it then reaches the output unchanged is only tested.

**Words and repacking**
- Proved: whatever bytes `read`, `detect` and `words` unpack, the words are their data bits in
  order, 36 at a time. A word is flagged exactly when one of its packing's unused bits is set.
- Proved: a piece's listing has each word once, in order, with any incomplete one and its position.
  Taken as one piece, the listing of a file that isn't empty is accepted by `repack`, and gives back
  the file with its unused bits clear.
- Proved: taken as one piece, no listing that `repack` accepts makes an empty file.
- Proved: `repack` gives each line to exactly one piece, and packs that piece's words in order,
  after any that the piece before left over.
- Only tested: that round trip over several pieces, as for any file of much over 128 KB, refusing
  several pieces with no words, saving nothing after a refusal, and which mistake is reported.

**The end of a file**
- Proved: every data bit after the last whole word is in an incomplete word, or is one of the four
  zeros that pad `nine`. Cutting a file into pieces changes no word, and makes none look incomplete.
- Proved: a record that's cut short gets a line for the report, with the position and the bits of
  any incomplete word.
- Only tested: the line about padding, and the `{cut}` that ends a text.

**Records**
- Proved: each of a piece's records goes to one of the two writers, once, in order and with its own
  words, and the next piece of its part starts with the next record.
- Proved: each number and each character is given the place in its record that "The record layout"
  describes.
- Proved: a number has the value that its bits hold in its kind, and one of a signed kind is negative
  exactly when its sign bit is set. Both writers make exactly its digits.
- Proved: the quick writer hands on every record that has a field that starts with `"`.
- Only tested: the slow writer's mark for that `"`, and that a CSV reader finds every row and column.
- Only tested: splitting a layout into lines and words, reading its ranges, and the list of its
  unused bits. So are the text of a text field, the first three columns, and joining the fields
  into a row.

**Doubts**
- Proved: the quick writer hands on every record that's cut short, or has an unknown character, a
  number out of range, an unused bit set, or text that's over a third symbols.
- Proved: the slow writer gives each unknown character and each number out of range a line for the
  report, with its record, word and bit, and the byte that holds that bit.
- Proved: where the writers look up a code as plain ASCII, they get the table's own character, and
  never get one for an unknown code.
- Only tested: reading the table, characters beyond ASCII, what counts as a symbol, marks such as
  `{77}` in a row, the lines for unused bits and scrambled text, grouping the lines into stretches,
  and the exit codes.

**A shorter report**
- Proved: within a piece, a stretch's first lines are listed unchanged, up to what's left of the N.
  Every line is either listed or counted as not listed.
- Proved: shortening never drops the line for an unknown character, an incomplete word or record, or
  a restart.
- Only tested: that no other kind is listed after the first N, that each doubt has one line, finding
  a stretch's lines, carrying its counts from piece to piece, printing the count, and parsing N. That
  the records, the packing and the exit code don't change is only tested too.

**Restarts**
- Proved: the parts begin at byte 0 and at just the restarts, and end with the file. Each byte is in
  exactly one part and one piece, in order.
- Proved: each part's numbering goes on from the one before, by just enough words and records for
  its data bits. Whether four last bits of `nine` count there as a word is only tested.
- Proved: the quick writer hands on a restart's record, and the slow one gives it a line for the
  report, with its position.
- Proved: the search's choice among the first fit and those less than two records later. It restarts
  only if they're all in step with each other, and none is in step with the latest restart. It says
  `no clear restart` only if some are out of step, and the list that's made from the same bytes has
  just those fits. That the first really is a fit is checked on every call.
- Proved: a fit's records have no number out of range, and none of the layout's unused bits set.
- Only tested: that they have no other doubts but scrambled text, and that eight such records always
  count as a fit. The choice above relies on that, or it could miss a rival fit.
- Only tested: that a reading whose only doubts are scrambled text is never restarted.
- Only tested: finding four doubtful records and the first fit after them, giving that choice the
  right bytes and the latest restart, acting on it, and parsing `--restart`.
- Only tested: that the rows show every data bit once, and that a report's restarts give the same
  records again.
- Nothing proves that records really begin at a fit.

**Choosing a packing**
- Proved: a packing is the scores' winner exactly when all five found text and its own score
  meets the rule in "How a packing is chosen", and so never on a tie. Nor does it beat one that takes
  more bytes, if that one has over 75% of its score or more points for each word's text.
- Proved: only the scores' winner is ever chosen. It's passed over exactly when the check of
  soundness says yes for another packing, or it's marked as having a found restart while another has
  no clear one.
- Only tested: that check itself, those marks, and which packings the line names. So it isn't proved
  that a file that's sound under its true packing never gets another.
- Proved: a packing finds text in a run of records exactly when one of their whole words has some,
  and adding up two pieces' scores finds text exactly when either did.
- Proved: when the packing is detected, records are saved under the one that's finally chosen,
  even if a large file's sample suggested another.
- Only tested: the scores, which are estimates, and that the final scores and the search for text
  cover the whole file and each of its parts. They're tried on damaged, short, blank and random
  files, and on files that are built to mislead the sample.
- Nothing proves that the winner is the file's true packing. See "Limits".

**Files**
- Proved: once a file is open, a piece has the file's own bytes, if nothing changes them meanwhile.
  That all of a piece's bytes were read is checked at run time.
- Only tested: finding the file's size, and reading a pipe or a file of under 64 KB, which is read
  whole when it's opened.
- Proved: a check against overwriting has to pass before any input is read or any output is saved.
  It compares each output with each input, and the two outputs unless both are printed.
- Only tested: that this check recognizes the same file, whether by the same name, by another or
  behind a standard stream. So it isn't proved that an input is never overwritten.
- Only tested: that the cores take every piece and keep their outputs in order, and that a file is
  saved whole or not at all.

The tests compare scores, records, reports, restarts, listings and repacked bytes with a bit-by-bit
model and with plain versions, on random tables, layouts and piece sizes. The scripts in test/ run
the built program on sound, damaged, slipped, ambiguous and misleading files of up to 201 MB.

The proofs are about runs that don't panic. Indexes and arithmetic that the compiler couldn't prove
safe are checked at run time.
