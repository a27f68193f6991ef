label  length mm  wanted  made  spoiled
A           2000       6     4        2

wire             counts   meters
good pieces       80000   8.0000
scrap             20000   2.0000
in the machine        0   0.0000
measured in all  100000  10.0000

Pieces spoiled by spool changes: 2
No spool left for A: 2 missing
Wound back 0.0000 m of wire.
Made 4 of 6 pieces from 1 spool in 0:00:04 of line time.
