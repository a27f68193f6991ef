label  length mm  wanted  made  spoiled
LONG        9000       1     0        0
A           2000       6     4        2

wire             counts   meters
good pieces       80000   8.0000
scrap             20000   2.0000
in the machine        0   0.0000
measured in all  100000  10.0000

Pieces spoiled by spool changes: 2
No spool left for LONG: 1 missing
No spool left for A: 2 missing
Made 4 of 7 pieces from 1 spool in 0:00:04 of line time.
