# Reviews

## 2027-01-08, of bcda1b7

I found three bugs, all with `--resync`. In the first two, the program follows its ticket's rules,
and README.md warns that a loose table and layout can mislead the search. I count them because the
option turns right records into wrong ones that show no doubts, with the example tables. A cure may
need the owner to change a rule.

### Bugs, worst first

This Python makes the inputs:

    import random
    def five(words): return b''.join((w >> 4 << 8 | w & 15).to_bytes(5, 'big') for w in words)
    def text(s, size, bits):
        n, codes = 36 // bits, [ord(c) - 32 * (bits == 6) for c in s.ljust(size)[:size]]
        return [sum(c << 36 - bits * (k + 1) for k, c in enumerate(codes[i:i + n]))
                for i in range(0, size, n)]
    def save(name, data, layout):
        open(name + '.dat', 'wb').write(data)
        open(name + '.layout', 'w').write(layout)

    r = random.Random(0)
    names = 'ADAMS BROWN NGUYEN MILLER SMITH KOWALSKI LI GARCIA JONES DAVIS WILSON'.split()
    d = b''.join(five(text(r.choice(names), 12, 6) + [r.randint(1, 99999), r.randint(0, 99999)])
                 for _ in range(1000))
    save('ledger', d[:3232] + d[3233:], 'name text 12\naccount unsigned 36\nbalance signed 36\n')

    lines = ['      X(I)=A(I,J)*B(J)+C/D-1.0', '      Y=(A+B)*(C-D)/E', '   10 CONTINUE',
             'C     COMPUTE THE TOTAL', '      CALL OUTPUT(X,N)']
    cards = random.Random(0).choices(lines, k=1000)
    save('cards', b''.join(five(text(c, 80, 7)) for c in cards), 'card text 80\n')

    page = five(text('THE OFFICE PAID THE TOTAL FOR FISCAL YEAR 1974. ' * 70, 3072, 6))
    save('pages', page * 60000, 'page text 3072\n')

**1. After one lost byte, `--resync` gives up the right packing for a wrong one.**
- Input: `read ledger.dat -t examples/sixbit.table -l ledger.layout --resync`. It's 1,000 `five`
  records, with byte 3232 lost.
- Right answer: `five`, or exit 4 and a request for `--packing` (rules 2 and 5). Without `--resync`,
  it chooses `five`, gets the first 161 records right and doubts the rest.
- What it did: it said `five-right (it clearly outscores the others)`, restarted inside the sound
  first record, and ended with `1,001 records, 5 doubtful`. That looks like a recovery, but no row is
  right.
- On 24 such ledgers in `five` and `five-right`, about 1 lost byte in 20 gave a wrong packing with
  `--resync`. Without it, each of those was right or undecided. I saw none once the numbers had ranges.

**2. `--resync` puts an undamaged file out of step.**
- Input: `read cards.dat -t examples/ascii.table -l cards.layout --resync`. It's 1,000 sound FORTRAN
  cards, some of whose formulas "look scrambled".
- Right answer: the 1,000 cards, as without `--resync`, since nothing has slipped (rule 5).
- What it did: it restarted at byte 15295, in the middle of a card. The last 810 rows are wrong, most
  with the end of one card and the start of the next, and 535 of them show no doubts. The report
  has fewer doubtful records than the right reading's. I saw the same in all five packings.

**3. `--resync` takes minutes on an undamaged file of long text records.**
- Input: `read pages.dat -t examples/sixbit.table -l pages.layout --resync -o rows -r report`. It's
  154 MB of sound 512-word records in `five`.
- Right answer: seconds. It takes under a second without `--resync`, or with `-p five` as well.
- What it did: it gave the same records after 207 seconds, with no sign of progress. README.md warns
  of a slow search "in `nine`", where there's no fit, but this file is in `five` and has no doubts.

### For the owner to decide

README.md or NOTES.md allows each of these, but they could hurt a user.

- **Rule 11 can't be used with many restarts.** An 8 MB staff file, with four bytes of length before
  and after every ten records, gets 20,000. Their list has 157 KB, and Linux refuses an argument of
  over 128 KB. Split over two `--restart` options, the first half is dropped with no warning, and
  122,001 records are doubtful in place of 40,001. Should a repeat add to the list, or be refused?
- **`--brief N` can list far more than the ticket's N.** This is NOTES.md's open question. With
  10,000 parity records and a table that lacks the comma, `--brief 2` gives 10,006 lines.
- **A label or an extra byte can make a wrong packing win,** with or without `--resync`. The limits
  mention only a lost byte, and only another five-byte packing. A `five` ledger behind an 88-byte
  label was read as `nine`. No row was right, and 962 of the 1,116 had no doubts.
- **A source that's overwritten in place during a run isn't noticed,** unless it gets shorter. I
  copied another tape over it, and got one set of rows from the two, with no word of the change.

### What I tried

- About 24,000 random tables, layouts and damaged files, against my own bit-by-bit model, with
  `--restart`, `--resync` and `--brief`, printed and saved. Rows, reports, exit codes and the round
  trip through `words` and `repack` all matched. 51 of the files had several pieces.
- Detection on sound, slipped, labeled, padded and cut staff files, ledgers and cards, in every
  packing. No sound file got a wrong packing. A wrong `--restart` can give a blank file one, which
  the owner has accepted.
- The edges of `--brief`'s value, of ranges and of code points, the longest record, and 24 million
  doubts in one stretch.
- Outputs that reach an input or each other by a link or a descriptor, pipes, a full device, a file
  size limit, an interruption, two runs with the same outputs, and a source that's cut short or
  renamed over during a run. None harmed an input or left half of a saved file.
