# Seven-bit ASCII, five characters to a word. NUL pads a field, so it's read as a space.
bits 7
000 space
011 U+0009
012 U+000A
014 U+000C
015 U+000D
040 space
041 !"#$%&'()*+,-./0123456789:;<=>?@
101 ABCDEFGHIJKLMNOPQRSTUVWXYZ[\]^_`
141 abcdefghijklmnopqrstuvwxyz{|}~
