# A staff record of eight words, for a table of six-bit characters.
name    text 18
office  text 12
born    unsigned 18 1850..1990
grade   unsigned 6
-       unused 12
balance signed 36     # in cents
flags   octal 9
