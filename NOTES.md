# Notes

## Open questions
- SPEC.md doesn't say where the four unused bits of "one word in five bytes" are. Three placings
  are tested as separate packings. All packings are taken to put the most significant bits first.
- SPEC.md gives no format for the character table, the layout or the records, and no measure for
  "clearly outscores". README.md gives the ones that were chosen.

## Rules that must always hold
1. Repacking the recovered words gives back every data bit of my file.
2. A packing is chosen for me only when it clearly outscores every other. Otherwise I'm asked.
3. A character that isn't in my table is shown, with its position, and is never dropped or replaced.
4. A word or a record that the end of the file cuts short is shown, with its position.
5. Every record comes out once, in order, with the values that its bits hold.
6. My source file, table and layout are never overwritten.
