# Notes

## Open questions
None.

## Rules that must always hold
1. Repacking the recovered words gives back every data bit of my file.
2. A packing is chosen for me only when it clearly outscores every other. Otherwise I'm asked.
   Whatever my file's size, and wherever the output goes, none is chosen if it has no text, and no
   other is chosen if it's sound under its true packing. If there are restarts, a packing finds text
   if any of its parts has some.
3. A character that isn't in my table is shown, with its position, and is never dropped or replaced.
   So is a word or a record that a restart or the end of the file cuts short.
4. Every record comes out once, in order, with the values that its bits hold. Whatever the restarts,
   every data bit of my file, apart from padding, belongs to exactly one record, in order.
5. My source file, table and layout are never overwritten.
6. A CSV reader set to tabs, with its usual quoting, finds one row for each record and one column
   for each field.
7. A restart is made for me only at a fit. It's never made when another fit, less than two records
   after it, is out of step with it, or in a reading whose only doubts are scrambled text.
8. Giving all of a report's restarts to `--restart`, with the same packing, gives the same records.
9. `repack` never leaves me an empty file.

## Other rules

### The source and the options
- A file has one packing and one layout, and each part's first record starts at its first byte.
- Four zero bits after an odd number of `nine` words are padding. They're mentioned, but aren't a
  doubt. If they aren't zero, they're an incomplete word.
- A file that gets shorter while it's being read is unusable input. Bytes added meanwhile are ignored.
- To read from a pipe, name /dev/stdin as the file.
- If `--brief` is given twice, only the last counts. Its number and those of `--restart` may have
  leading zeros, but no signs or spaces.

### The table and the layout
- Several codes may stand for one character, but a code can be given only once.
- A `#` that starts a table line's second word is a character, and doesn't begin a comment.
- A record has at most 262,144 words, which is all that an 18-bit address reaches.
- Field names have to differ from each other, and from `record`, `byte` and `doubts`. That goes by
  the layout's spelling, so `"a` and `{U+0022}a` are both allowed, and get the same heading.
- A minus zero is written as `-0`, and counts as 0 for a range.

### Choosing a packing
- In deciding whether a file has text, a space is U+0020 alone. A tab or a no-break space is text,
  unless its code is 0.
- Two packings that tie are undecided, even if they'd give the same words.

### The report
- A restart is its record's first doubt. A stretch goes on through a restart if the record before it
  is doubtful too.
- Doubts of every kind count toward the first N of `--brief`, even those that are always listed.
- The line about a part's padding comes after that part's last doubt, and so may be inside a stretch.
- The `no clear restart` lines come just before the report's totals.

### Repacking
- `repack` refuses an incomplete word that wouldn't end on a byte in the packing that's asked for.
- `repack` writes nothing, even to a pipe, if its listing has a mistake. It names a wrong line even if
  no word comes before it, so `no words` is for a listing of only comments and blank lines.

### Outputs
- `--out` and `--report` replace an existing file, but can't name an input or each other. The same
  goes for a file that standard output or standard error is sent to. If standard error is sent to an
  input, the exit code is 2 and there's no message.
- The records and the report can share a file or a pipe if both are printed. If one is named as
  /dev/stderr, the other may then land in the middle of one of its lines.
- The records are saved before the report. A failure or a kill between the two leaves new records
  beside the old report.
- A run that's interrupted, or whose standard output is closed early, leaves a hidden file beside
  each output that it was saving. The next save of that output removes it.
