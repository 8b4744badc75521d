# Speed and memory

A file is read in pieces of about 256 KB, on every core, so memory doesn't grow with its size. Only
input from a pipe is held whole. These times are for cached files of 1.4 to 1.9 GB, with a byte in
10,000 damaged, on four cores with AVX-512. They include detecting the packing and syncing the
outputs, so they vary with the disk. With only AVX2, `read` takes about twice as long. If every
record has a field that starts with `"`, it takes two or three times as long.

| Job | Seconds | Memory |
|-|-|-|
| `read` 40 million staff records in `five` or `six` | 0.7 to 0.8 | 7 MB |
| the same in `nine`, with a lost byte that leaves 2 million doubtful | 0.9 | 22 MB |
| `read` 20 million card images in `five` | 0.7 | 7 MB |
| `words` | 0.8 | 5 MB |
| `repack` | 0.4 | 9 MB |

It's quickest if `-o` and `-r` name plain files, and not pipes, devices or links. A large file is
then scored and written in one pass, under the packing that a sample suggests. That work is thrown
away unless the same packing is chosen for the whole file. If the sample suggests none, or has no
text, the file is scored first, and then read again to be written.

Each packing that loses is then read until it shows a doubt, which is usually at once. If all four
are sound until the end of the file, `detect` takes two or three times as long.

`--resync` first searches the file, on one core for each packing. Memory grows by about 70 bytes for
each restart, and by ten records for each `no clear restart`. These files have 150 MB.

| With `--resync` | Seconds | Memory |
|-|-|-|
| `read` staff records with 1,000 lost bytes, given `--packing` | 1 | under 15 MB |
| the same, detecting the packing | 2.3 | under 15 MB |
| `read` one-word records with 1.9 million slips, given `--packing` | 16 | 136 MB |
| `detect` noise as staff records | 2 | under 15 MB |
| `detect` noise as 84-character cards, with a full six-bit table | 1.6 | under 15 MB |
| `read` undamaged pages of 3,072 characters, detecting the packing | 1.5 | under 15 MB |
| the same, with runs of blank pages and a shorter table | 3 to 7 | under 15 MB |

A `no clear restart` line can be slow to make if the records are very long and fit at every word. It
takes 3 seconds or more for records of 4,096 words, and four times as long for twice as many. It's
only made for the packing that's read.

`--brief` needs no more memory for a longer stretch, but every doubt is still worked out. With parity
set in each word, 150 MB takes 1.7 seconds with `--brief 3`, and 1.5 GB takes 18, both in 28 MB.
