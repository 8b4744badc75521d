# Five staff records. The fourth has a damaged year, and the fifth is cut short.
414441556314
005257505600
000000000000
646245416365
627100000000
003601070000
000000364110
644000000000

570756455154
140055416271
000000000000
604164455664
630000000000
003616140000
777777777406
644000000000

674163505156
476457561400
476241434500
434556636563
000000000000
003610110000
000000000000
600000000000

545114006745
510000000000
000000000000
674541645045
620000000000
013625050000
000000300715
644000000000

504562564156
bits 10010010010111101000
