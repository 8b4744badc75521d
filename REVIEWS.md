# Reviews

The ticket in 90c5e70 dealt with these bugs, and settled the questions for the owner.

## 2027-01-08, of bcda1b7

I found three bugs, all with `--resync`. In the first two, the program follows its ticket's rules,
and README.md warns that a loose table and layout can mislead the search. I count them because the
option turns right records into wrong ones that show no doubts, with the example tables. A cure may
need the owner to change a rule.

### Bugs, worst first

This Python makes the inputs:

    import random
    def five(words): return b''.join((w >> 4 << 8 | w & 15).to_bytes(5, 'big') for w in words)
    def text(s, size, bits):
        n, codes = 36 // bits, [ord(c) - 32 * (bits == 6) for c in s.ljust(size)[:size]]
        return [sum(c << 36 - bits * (k + 1) for k, c in enumerate(codes[i:i + n]))
                for i in range(0, size, n)]
    def save(name, data, layout):
        open(name + '.dat', 'wb').write(data)
        open(name + '.layout', 'w').write(layout)

    r = random.Random(0)
    names = 'ADAMS BROWN NGUYEN MILLER SMITH KOWALSKI LI GARCIA JONES DAVIS WILSON'.split()
    d = b''.join(five(text(r.choice(names), 12, 6) + [r.randint(1, 99999), r.randint(0, 99999)])
                 for _ in range(1000))
    save('ledger', d[:3232] + d[3233:], 'name text 12\naccount unsigned 36\nbalance signed 36\n')

    lines = ['      X(I)=A(I,J)*B(J)+C/D-1.0', '      Y=(A+B)*(C-D)/E', '   10 CONTINUE',
             'C     COMPUTE THE TOTAL', '      CALL OUTPUT(X,N)']
    cards = random.Random(0).choices(lines, k=1000)
    save('cards', b''.join(five(text(c, 80, 7)) for c in cards), 'card text 80\n')

    page = five(text('THE OFFICE PAID THE TOTAL FOR FISCAL YEAR 1974. ' * 70, 3072, 6))
    save('pages', page * 60000, 'page text 3072\n')

**1. After one lost byte, `--resync` gives up the right packing for a wrong one.**
- Input: `read ledger.dat -t examples/sixbit.table -l ledger.layout --resync`. It's 1,000 `five`
  records, with byte 3232 lost.
- Right answer: `five`, or exit 4 and a request for `--packing` (rules 2 and 5). Without `--resync`,
  it chooses `five`, gets the first 161 records right and doubts the rest.
- What it did: it said `five-right (it clearly outscores the others)`, restarted inside the sound
  first record, and ended with `1,001 records, 5 doubtful`. That looks like a recovery, but no row is
  right.
- On 24 such ledgers in `five` and `five-right`, about 1 lost byte in 20 gave a wrong packing with
  `--resync`. Without it, each of those was right or undecided. I saw none once the numbers had ranges.

**2. `--resync` puts an undamaged file out of step.**
- Input: `read cards.dat -t examples/ascii.table -l cards.layout --resync`. It's 1,000 sound FORTRAN
  cards, some of whose formulas "look scrambled".
- Right answer: the 1,000 cards, as without `--resync`, since nothing has slipped (rule 5).
- What it did: it restarted at byte 15295, in the middle of a card. The last 810 rows are wrong, most
  with the end of one card and the start of the next, and 535 of them show no doubts. The report
  has fewer doubtful records than the right reading's. I saw the same in all five packings.

**3. `--resync` takes minutes on an undamaged file of long text records.**
- Input: `read pages.dat -t examples/sixbit.table -l pages.layout --resync -o rows -r report`. It's
  154 MB of sound 512-word records in `five`.
- Right answer: seconds. It takes under a second without `--resync`, or with `-p five` as well.
- What it did: it gave the same records after 207 seconds, with no sign of progress. README.md warns
  of a slow search "in `nine`", where there's no fit, but this file is in `five` and has no doubts.

### For the owner to decide

README.md or NOTES.md allows each of these, but they could hurt a user.

- **Rule 11 can't be used with many restarts.** An 8 MB staff file, with four bytes of length before
  and after every ten records, gets 20,000. Their list has 157 KB, and Linux refuses an argument of
  over 128 KB. Split over two `--restart` options, the first half is dropped with no warning, and
  122,001 records are doubtful in place of 40,001. Should a repeat add to the list, or be refused?
- **`--brief N` can list far more than the ticket's N.** This is NOTES.md's open question. With
  10,000 parity records and a table that lacks the comma, `--brief 2` gives 10,006 lines.
- **A label or an extra byte can make a wrong packing win,** with or without `--resync`. The limits
  mention only a lost byte, and only another five-byte packing. A `five` ledger behind an 88-byte
  label was read as `nine`. No row was right, and 962 of the 1,116 had no doubts.
- **A source that's overwritten in place during a run isn't noticed,** unless it gets shorter. I
  copied another tape over it, and got one set of rows from the two, with no word of the change.

### What I tried

- About 24,000 random tables, layouts and damaged files, against my own bit-by-bit model, with
  `--restart`, `--resync` and `--brief`, printed and saved. Rows, reports, exit codes and the round
  trip through `words` and `repack` all matched. 51 of the files had several pieces.
- Detection on sound, slipped, labeled, padded and cut staff files, ledgers and cards, in every
  packing. No sound file got a wrong packing. A wrong `--restart` can give a blank file one, which
  the owner has accepted.
- The edges of `--brief`'s value, of ranges and of code points, the longest record, and 24 million
  doubts in one stretch.
- Outputs that reach an input or each other by a link or a descriptor, pipes, a full device, a file
  size limit, an interruption, two runs with the same outputs, and a source that's cut short or
  renamed over during a run. None harmed an input or left half of a saved file.

## 2027-01-08, a second review, of 5a55d73

I looked where the first review didn't, and found one more bug. It needs no damage and no options.

### Bug

**4. A sound file with text in every record gets a wrong packing, with no doubts and exit 0.**

This Python makes the inputs, which have 9,000 records each:

    import random
    def text(s): return sum(ord(c) - 32 << 30 - 6 * k for k, c in enumerate(s))
    def five(w): return (w >> 4 << 8 | w & 15).to_bytes(5, 'big')
    def right(w): return w.to_bytes(5, 'big')
    def save(name, pack, layout, record):
        r = random.Random(0)
        open(name + '.dat', 'wb').write(b''.join(pack(w) for _ in range(9000) for w in record(r)))
        open(name + '.layout', 'w').write(layout)

    save('weather', five, 'station text 12\ndegrees text 6\n',
         lambda r: [text('%05d' % r.randrange(100000)), 0, text('%+.1f' % r.uniform(-20, 30))])
    save('prices', right, 'price text 6\n', lambda r: [text('$%.2f' % r.uniform(0, 9.99))])
    save('journal', right, 'amount signed 18\nnote text 18\n',
         lambda r: [r.randint(-99999, 99999) % 2**18 << 18 | text(r.choice(['DR', 'CR'])) >> 18,
                    0, 0, 0])

- Input: `read NAME.dat -t examples/sixbit.table -l NAME.layout`.
- Right answer: the file's packing, or exit 4 and a request for `--packing` (rule 5). The owner
  called the same result a fault in the ticket on files with no text (9fe115e). That ticket accepts
  that very little text can be misjudged, and that many symbols can leave a file undecided. But
  `weather` and `prices` are all text, and none of the three is left undecided.
- What it did: it said that a wrong packing `clearly outscores the others`, and ended with
  `0 doubtful`. No row is right, and `weather` has 10,000 rows. With `-p`, each is read rightly,
  with no doubts.

| File | Its packing | Chosen | Record 1 holds | Its row says |
|-|-|-|-|-|
| `weather` | `five` | `nine` | `55125`, `-18.0` | `0 55125`, `   #46` |
| `prices` | `five-right` | `five-left` | `$7.57` | ` 1<Y5<` |
| `journal` | `five-right` | `five-left` | -89387, `CR` | 10797, `6/(` |

Of 180,000 sound files made of short codes, signs, prices and numbers, 268 got a wrong packing, some
with doubts and some without. Most were in `five-right`, but every packing had some. Another 51,750,
with more names and prose, had none.

### For the owner to decide

The documents allow each of these, or the user shares the blame. Each exits with 0.

- **`repack` replaces its output with an empty file if it finds no words.** With a slip in the first
  command, `words f -p fife | repack /dev/stdin -p nine -o f` empties `f`, since rule 6's check can't
  see through a pipe. examples/staff.words with CR alone for line endings also gives 0 bytes, as it's
  all one comment. Should a listing with no words replace a file that has some?
- **`read … >all 2>all` loses records.** The report's last line overwrote part of the heading and
  the first row. That's usual for a shell, and `2>&1` works, but NOTES.md says without a warning
  that the two can share a file if both are printed.
- **A misspelled `space` in a table is taken as five characters.** With `00 SPACE`, and no line for
  codes 1 to 4, a name comes out as `ADAMS,SJOHNSSSSSSS`.
- **A block of zeros isn't reported,** unless a range or the table rules out 0. A copy of a tape may
  have one in place of an unreadable block. 4,096 zero bytes changed 103 rows, and none had a doubt.

### What I tried

- Detection on the sound files above, with SIXBIT, Fieldata, two BCDs, EBCDIC, and ASCII in 7, 8 and
  9 bits.
- Two packings in one file, a file inside tar or gzip, a text-mode copy, a layout that's a word short,
  and the program's own listing and rows as a source. With a loose layout, many wrong rows show no
  doubts, as README.md's limits suggest.
- 56 files of 34 to 40 MB, most of them damaged, saved to files on 1, 3 and 16 threads, against the
  printed rows and report, with and without `--restart` and `--brief`. 20 such files went through
  `words` and `repack`, half with added comments, blank lines and CR LF. All matched.
- A 4.4 GB file, by name and from a pipe, and with a restart past 4 GB. Every row's position was right.
- 3,000 tables of control and non-ASCII characters, read back by a CSV reader, and the same files on
  a build with `--no-avx512`. All matched.
- Extreme sizes, codes and ranges, byte-order marks, folders, closed standard streams, long and
  non-UTF-8 file names, and a replaced output's permissions. Nothing panicked.
