    0.4130 m  label   LONG at 0.0000 m
    2.3950 m  label   LONG at 0.0000 m
    2.4130 m  label   LONG at 2.0000 m
    2.6515 m  spoil   LONG at 2.0000 m (splice)
    3.0645 m  label   LONG at 2.6515 m
    3.5000 m  accept  LONG at 0.0000 m
    3.6515 m  spoil   LONG at 2.6515 m (splice)
    4.0585 m  label   B at 3.6515 m
    4.5465 m  label   B at 3.6515 m
    5.1515 m  scrap   1651.5 mm at 2.0000 m
    5.6515 m  accept  B at 3.6515 m

label  length mm  wanted  made  spoiled
LONG        2000       3     1        2
B            500       1     1        0

wire             counts  meters
good pieces       25000  2.5000
scrap             16515  1.6515
in the machine    15000  1.5000
measured in all   56515  5.6515

Pieces spoiled by splices: 2
Gave up on LONG after 2 tries at one piece: 2 missing
Made 2 of 4 pieces from 1 spool in 0:00:02 of line time.
