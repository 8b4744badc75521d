# Notes

## Open questions
None.

## Rules that must always hold
1. Repacking the recovered words gives back every data bit of my file.
2. A packing is chosen for me only when it clearly outscores every other. Otherwise I'm asked.
3. A character that isn't in my table is shown, with its position, and is never dropped or replaced.
4. A word or a record that a restart or the end of the file cuts short is shown, with its position.
5. Every record comes out once, in order, with the values that its bits hold.
6. My source file, table and layout are never overwritten.
7. No packing is ever chosen for me when my file has no text, whatever its size, and wherever the
   output goes. If there are restarts, a packing finds text if any of its parts has some.
8. A CSV reader set to tabs, with its usual quoting, finds one row for each record and one column
   for each field.
9. Whatever the restarts, every data bit of my file, apart from padding, belongs to exactly one
   record, in order.
10. A restart is made for me only at a fit, and never when another fit, less than two records after
    it, is out of step with it.
11. Giving all of a report's restarts to `--restart`, with the same packing, gives the same records.
12. `repack` never leaves me an empty file.
13. If my file is sound under its true packing, no other is ever chosen for me, whatever its size,
    and wherever the output goes.
14. `--resync` never restarts a reading whose only doubts are scrambled text.

## Other rules
- A file has one packing and one layout, and each part's first record starts at its first byte.
- A restart is its record's first doubt. A stretch goes on through a restart if the record before it
  is doubtful too.
- The line about a part's padding comes after that part's last doubt, and so may be inside a stretch.
- The `no clear restart` lines come just before the report's totals.
- `detect` prints neither the restarts that it found nor the bytes of a `no clear restart` line.
- If `--restart` or `--brief` is given twice, only the last counts. Their numbers may have leading
  zeros, but no signs or spaces.
- `--brief N` lists a stretch's first N doubts, of whatever kind. After those it lists only unknown
  characters, cut words and records, and restarts. The rest are counted as not listed, so the two add
  up to the stretch's total. It never changes the records, the packing or the exit code.
- Four zero bits after an odd number of `nine` words are padding. They're mentioned, but aren't a
  doubt. If they aren't zero, they're an incomplete word.
- In deciding whether a file has text, a space is U+0020 alone. A tab or a no-break space is text,
  unless its code is 0.
- Two packings that tie are undecided, even if they'd give the same words.
- Several codes may stand for one character, but a code can be given only once.
- A record has at most 262,144 words, which is all that an 18-bit address reaches.
- Field names have to differ from each other, and from `record`, `byte` and `doubts`. That goes by
  the layout's spelling, so `"a` and `{U+0022}a` are both allowed, and get the same heading.
- A minus zero is written as `-0`, and counts as 0 for a range.
- `repack` refuses an incomplete word that wouldn't end on a byte in the packing that's asked for.
- `--out` and `--report` replace an existing file, but can't name an input or each other.
- The same goes for a file that standard output or standard error is sent to. If standard error is
  sent to an input, the exit code is 2 and there's no message.
- The records and the report can share a file or a pipe if both are printed, as by `>all 2>&1`. If
  one is named as /dev/stderr, the other may then land in the middle of one of its lines.
- The records are saved before the report. A failure or a kill between the two leaves new records
  beside the old report.
- A run that's interrupted, or whose standard output is closed early, leaves a hidden file beside
  each output that it was saving. The next save of that output removes it.
- A `#` that starts a table line's second word is a character, and doesn't begin a comment.
- A file that gets shorter while it's being read is unusable input. Bytes added meanwhile are ignored.
- `repack` writes nothing, even to a pipe, if its listing has a mistake. It names a wrong line even if
  no word comes before it, so `no words` is for a listing of only comments and blank lines.
- To read from a pipe, name /dev/stdin as the file.
