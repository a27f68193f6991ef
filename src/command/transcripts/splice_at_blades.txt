    0.4070 m  label   A at 0.0000 m
    4.4655 m  spoil   A at 0.0000 m (splice)
    4.5090 m  scrap   3009 mm at 0.0000 m

label  length mm  wanted  made  spoiled
A           5000       1     0        1

wire             counts  meters
good pieces           0  0.0000
scrap             30090  3.0090
in the machine    15000  1.5000
measured in all   45090  4.5090

Pieces spoiled by splices: 1
Gave up on A after 1 try at one piece: 1 missing
Wound back 0.0000 m of wire.
Made 0 of 1 piece from 1 spool in 0:00:01 of line time.
