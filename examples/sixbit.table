# DEC SIXBIT, which is the ASCII characters from the space to the underscore.
bits 6
00 space
01 !"#$%&'()*+,-./
20 0123456789
32 :;<=>?@
41 ABCDEFGHIJKLMNOPQRSTUVWXYZ
73 [\]^_
